  0.000s  chain 1 is n1 > n2
  0.000s  ann uploads ann/ch1/take1
  0.013s  ann/ch1/take1 is acknowledged
  1.000s  n2 crashes
  1.000s  ann uploads ann/ch1/take2
  1.550s  chain 2 is n1
  2.012s  ann/ch1/take2 is acknowledged
  3.000s  n1 gets a blank disk
  3.000s  chain 3 is no nodes
  3.000s  n2 restarts
  3.000s  n2 is asked to retire
  3.000s  bo asks for ann/ch1/take1
  3.051s  chain 4 is n1 (catching up)
  3.052s  chain 5 is n2 (catching up) > n1 (catching up)

time      8.150s simulated
messages  637 sent, 0 lost, 0 repeated
faults    1 crashed, 0 cut off, 1 destroyed
uploads   2 made, 2 acknowledged
saves     on 1 copy or more, within 1.012s
reads     1 made, 0 found, 0 not found
retries   12
chain     n2 (catching up) > n1 (catching up), after 4 changes
disks     n1 has 0 takes, n2 has 1 take
audit     no rule was broken
stranded  ann/ch1/take1
lost      ann/ch1/take2
retiring  n2
waiting   1 request had no answer
