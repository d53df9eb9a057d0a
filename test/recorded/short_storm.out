  0.000s  chain 1 is n1 > n2 > n3
  0.630s  ann asks for bo/ch1/take1
  0.664s  ann is told that there's no bo/ch1/take1
  1.602s  ann asks for ann/ch1/take1
  1.639s  ann is told that there's no ann/ch1/take1
  1.922s  ann uploads ann/ch1/take1
  1.963s  ann/ch1/take1 is acknowledged
  2.040s  n3 is cut off from the coordinator
  2.057s  n3 is asked to retire
  2.057s  n4 starts with a blank disk
  2.072s  bo uploads bo/ch1/take1
  2.120s  chain 2 is n4 (catching up) > n1 > n2 > n3
  2.140s  cy asks for ann/ch1/take1
  2.161s  cy gets ann/ch1/take1, 99 bytes
  2.216s  chain 3 is n4 (catching up) > n1 > n2
  2.216s  n3 is retired
  2.367s  chain 4 is n1 > n2 > n4
  2.471s  bo asks for bo/ch1/take1
  2.500s  bo gets bo/ch1/take1, 160 bytes
  2.692s  bo/ch1/take1 is acknowledged
  2.800s  bo asks n3 for bo/ch1/take1
  2.827s  n1 crashes
  2.827s  cy asks n1 for bo/ch1/take1
  3.000s  n1 restarts
  3.000s  bo asks n1 for bo/ch1/take1
  3.000s  cy asks n1 for bo/ch1/take1
  3.000s  ann asks n3 for bo/ch1/take1
  3.000s  bo asks n3 for bo/ch1/take1
  3.308s  bo gets bo/ch1/take1, 160 bytes
  3.359s  cy gets bo/ch1/take1, 160 bytes
  3.504s  bo gets bo/ch1/take1, 160 bytes
  3.505s  ann gets bo/ch1/take1, 160 bytes
  3.506s  cy gets bo/ch1/take1, 160 bytes
  3.508s  bo gets bo/ch1/take1, 160 bytes
  3.550s  ann asks for ann/ch1/take1
  3.550s  ann asks for bo/ch1/take1
  3.554s  ann gets ann/ch1/take1, 99 bytes
  3.557s  ann gets bo/ch1/take1, 160 bytes

time      3.600s simulated
messages  508 sent, 45 lost, 22 repeated, 2 still on their way
faults    1 crashed, 1 cut off, 0 destroyed
uploads   2 made, 2 acknowledged, 2 during the storm
saves     on 3 copies or more, within 0.620s
reads     12 made, 10 found, 2 not found
retries   7
chain     n1 > n2 > n4, after 3 changes
disks     n1 has 2 takes, n2 has 2 takes, n4 has 2 takes
audit     no rule was broken
