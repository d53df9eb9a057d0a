time      61.000s simulated
messages  135,786 sent, 38,113 lost, 4,337 repeated
faults    9 crashed, 8 cut off, 3 destroyed
uploads   3,286 made, 3,286 acknowledged, 3,208 during the storm
saves     on 2 copies or more, within 10.010s
reads     9,060 made, 7,782 found, 1,278 not found
retries   13,346
chain     n7 > n8 > n9 > n10, after 60 changes
disks     n7 has 3,000 takes, n8 has 3,000 takes, n9 has 3,000 takes, n10 has 3,000 takes
audit     no rule was broken
