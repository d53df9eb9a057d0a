ann/ch1/take1 is acknowledged
bo gets ann/ch1/take1, 99 bytes
n2 is retired
cy gets ann/ch1/take1, 99 bytes
audit     no rule was broken
