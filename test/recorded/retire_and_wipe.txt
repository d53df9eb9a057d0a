upload ann/ch1/take1
wait 2s
retire n1
retire n2
wait 2s
destroy n1
wait 2s
read ann/ch1/take1 by bo
wait 2s
add
wait 2s
crash n2
wait 2s
wipe n2
wait 2s
destroy n3
wait 2s
read ann/ch1/take1 by cy
wait 2s
