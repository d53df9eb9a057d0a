  0.000s  chain 1 is n1 > n2 > n3
  0.000s  ann uploads ann/ch1/take1
  0.015s  ann/ch1/take1 is acknowledged
  1.000s  n3 is cut off from the coordinator
  1.000s  n3 crashes
  1.000s  n3 restarts
  1.550s  chain 2 is n1 > n2
  2.000s  bo uploads bo/ch2/take1
  2.015s  bo/ch2/take1 is acknowledged
  3.000s  n3 is reconnected
  3.053s  chain 3 is n3 (catching up) > n1 > n2
  3.121s  chain 4 is n1 > n2 > n3
  4.000s  n2 gets a blank disk
  4.000s  chain 5 is n1 > n3
  4.051s  chain 6 is n2 (catching up) > n1 > n3
  4.121s  chain 7 is n1 > n3 > n2
  5.000s  n4 starts with a blank disk
  5.000s  n2 is asked to retire
  5.053s  chain 8 is n1 > n3
  5.053s  n2 is retired
  5.055s  chain 9 is n4 (catching up) > n1 > n3
  5.125s  chain 10 is n1 > n3 > n4
  6.000s  n1 is destroyed, with its disk
  6.000s  hal asks for bo/ch2/take1
  6.003s  hal gets bo/ch2/take1, 182 bytes
  6.550s  chain 11 is n3 > n4

time      6.550s simulated
messages  756 sent, 0 lost, 0 repeated
faults    1 crashed, 1 cut off, 2 destroyed
uploads   2 made, 2 acknowledged
saves     on 2 copies or more, within 0.015s
reads     1 made, 1 found, 0 not found
retries   0
chain     n3 > n4, after 10 changes
disks     n3 has 2 takes, n4 has 2 takes
audit     no rule was broken
