upload ann/ch1/take1
wait 1s
crash n2
upload ann/ch1/take2
wait 2s
wipe n1
restart n2
retire n2
read ann/ch1/take1 by bo
