# n3 misses a take, catches up, and ends as the only node left.
upload ann/ch1/take1
wait 1s
crash n3
upload ann/ch1/take2
wait 2s
restart n3
wait 1s
destroy n1
destroy n2
upload ann/ch1/take2  # a retry, which makes no second take
read ann/ch1/take2 by bo
read ann/ch1/take3 by bo
