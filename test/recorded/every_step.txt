# Every kind of step, with its whole timeline.

upload ann/ch1/take1  # at time 0
wait 1s
cut n3
crash n3
restart n3
wait 1s
upload bo/ch2/take1
wait 1s
reconnect n3
wait 1s
wipe n2
wait 1s
add
retire n2
wait 1s
destroy n1
read bo/ch2/take1 by hal
