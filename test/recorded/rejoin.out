  0.000s  chain 1 is n1 > n2 > n3
  0.000s  ann uploads ann/ch1/take1
  0.017s  ann/ch1/take1 is acknowledged
  1.000s  n3 crashes
  1.000s  ann uploads ann/ch1/take2
  1.550s  chain 2 is n1 > n2
  2.011s  ann/ch1/take2 is acknowledged
  3.000s  n3 restarts
  3.051s  chain 3 is n3 (catching up) > n1 > n2
  3.120s  chain 4 is n1 > n2 > n3
  4.000s  n1 is destroyed, with its disk
  4.000s  n2 is destroyed, with its disk
  4.000s  ann uploads ann/ch1/take2
  4.000s  bo asks for ann/ch1/take2
  4.000s  bo asks for ann/ch1/take3
  4.006s  bo gets ann/ch1/take2, 132 bytes
  4.008s  bo is told that there's no ann/ch1/take3
  4.550s  chain 5 is n3
  5.008s  ann/ch1/take2 is acknowledged

time      5.050s simulated
messages  515 sent, 0 lost, 0 repeated
faults    1 crashed, 0 cut off, 2 destroyed
uploads   3 made, 3 acknowledged
saves     on 2 copies or more, within 1.011s
reads     2 made, 1 found, 1 not found
retries   4
chain     n3, after 4 changes
disks     n3 has 2 takes
audit     no rule was broken
