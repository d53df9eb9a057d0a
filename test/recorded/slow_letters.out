time      61.650s simulated
messages  13,765 sent, 0 lost, 592 repeated, 11,949 still on their way
faults    12 crashed, 6 cut off, 1 destroyed
uploads   106 made, 106 acknowledged, 0 during the storm
saves     on 3 copies or more, within 59.562s
reads     300 made, 190 found, 110 not found
retries   11,169
chain     n4 > n1 > n2, after 48 changes
disks     n1 has 100 takes, n2 has 100 takes, n4 has 100 takes
audit     no rule was broken
