usage: keeper run [options]
run a random storm of faults, and sum it up
  --seed N         the same seed and options give the same run (1 by default)
  --nodes N        how many nodes the chain starts with (at least 1) (3 by default)
  --copies N       how many copies a take needs before it's acknowledged (at least 1) (1 by default)
  --narrators N    how many narrators there are (at least 1) (3 by default)
  --takes N        how many takes they upload in all (at least 0) (100 by default)
  --duration TIME  how long the storm lasts, in simulated time (60s by default)
  --faults N       how many times a node crashes, is cut off or is destroyed (at least 0) (20 by default)
  --retire N       how many times a node is asked to retire, and a blank one is added (at least 0) (0 by default)
  --loss N         the percentage of messages that are lost (10 by default)
  --repeat N       the percentage that arrive twice (5 by default)
  --late N         the percentage that take 100 times as long (2 by default)
  --delay TIME     the longest that any other message takes (20ms by default)
  -h, --help
