# Reviews

## 2027-01-06, at 1dd746c (after `wipe` was added)

One small bug. No take was lost, denied or given wrong bytes against the rules, and `wipe` did as its ticket says.

### Tried
- The 24 given cases.
- 60,000 random stories of every step, on 1 to 5 nodes with every `--copies`, and waits from 1 ms to 2 s. A separate checker read their output for denied takes, takes lost with too few losses, a name twice in the chain, the order of retiring, the summary's lines, and full disks once all was repaired.
- About 3,700 storms at the edges of the options: one node, as many copies as nodes, every message lost, repeated or late, a storm of 1 ms, and the largest and smallest seeds.
- Odd story files: empty, with a BOM, CR LF or tabs, not UTF-8, a link, a pipe, the program's own output, and numbers at and past their limits.
- Size: a million takes (19 s, 2.5 GB), 100,000 waiting uploads, 5,000 wipes or retirements in a row, 500 nodes, and a wait of a week (15 s).

### Bug: a repeat can wait without end behind new takes that are waiting for copies

    { printf 'wait 1s\nupload ann/ch1/take1\nwait 13ms\ncrash n3\n'
      for i in $(seq 64); do echo "upload cy/ch2/take$i"; done
      printf 'upload ann/ch1/take1\nwait 1m\nread ann/ch1/take1 by bo\n'; } > tmp/story.txt
    tmp/keeper play tmp/story.txt --copies 3 --answers

**Right answer:** "ann/ch1/take1 is acknowledged" twice, and 64 requests waiting. The take gets its first acknowledgment just after the crash, so the second is a repeat, and two copies are running. README.md says that repeated acknowledgments need only one copy, and that "reads and repeats get past any number of waiting uploads". NOTES.md says that a repeat is still acknowledged.

**What it did:** ann's second upload is never answered.

    ann/ch1/take1 is acknowledged
    bo gets ann/ch1/take1, 99 bytes
    audit     no rule was broken
    waiting   65 requests had no answer

Both uploads are acknowledged with 63 of cy's uploads, or with `wait 1s` for `wait 13ms`. It takes a second upload that's made before the first is answered. The take itself is safe and readable.

### For the owner to decide
These are as README.md or NOTES.md says, but could hurt a user. Each story was played with `--nodes 2`, and `;` stands for a new line.

1. **The last good disk can be retired after its successor is destroyed.** `upload ann/ch1/take1; wait 2s; retire n1; wait 50ms; destroy n2` retires n1 2 ms after n2 is gone, and the take is lost, with "no rule was broken". With more copies, a destroyed node can help another to retire for up to half a second. Should a retired disk be kept for a while?
2. **A take can be stranded on a running node that holds every take.** `upload ann/ch1/take1; wait 2s; wipe n2; wait 105ms; wipe n1` ends with "n2 has 1 take", stranded, as n2 had fetched it but hadn't finished catching up. Nothing can bring stranded takes back, or let the chain take uploads again. Should there be a step to accept what a disk holds?
3. **A cut-off node that's wiped stays blank,** though other nodes can reach it, and the ticket says that it gets the takes back "with no further step". `upload ann/ch1/take1; wait 2s; cut n2; wipe n2; wait 1m; destroy n1; reconnect n2` loses the take. Should it refill while it's cut off?
4. **A take that's waiting for copies can be read, and then denied.** With `--copies 2`, `wait 1s; crash n2; wait 1s; upload ann/ch1/take1; wait 1s; read ann/ch1/take1 by bo; wait 1s; crash n1; restart n2; wait 1s; read ann/ch1/take1 by bo` gives bo the take, and then says that there's none. Should reads hold back a take until it's acknowledged?

## 2027-01-06, at 5f19a06 (a second look at the same code)

One small bug, which costs only time. No wrong answer or lost take was found. The bug and the questions above still stand, as the code hasn't changed.

### Tried
- The wipe ticket's promise that nothing else changes: 6,000 storms and about 10,000 stories without a wipe print just what they did at c27a753.
- 20,000 random stories on up to 12 nodes, with bursts of 63 to 129 requests, and waits near a heartbeat, a removal or a retry. In those and in the storms, a separate checker worked out the summary's counts, longest upload, chain and names from the timeline. No read, new take or retirement was left waiting when the chain could serve it.
- Whether a story ends too soon: adding `wait 20s` to each changed no answer, disk or last chain.
- 200,000 short storms on 1 to 3 nodes, with retirements amid faults and late messages. None failed.
- Two sizes at once: many nodes with many takes or heavy loss, hundreds of replaced nodes with 100,000 takes, 100,000 faults, and 800 nodes added at once (1 s, but 3 GB).
- Odd times and names, steps that name a retired node, and a folder or `-` for a story.
- How often README.md says that storms catch the rarest planted bugs, over 1,000 seeds. Those against rules 3 and 4 were caught 845 and 895 times, much as it says. The one against rule 8 was caught 672 times, and by 6,584 of 10,000, so its "about 75 in 100" should be about 65.

### Bug: a story that ends with uploads waiting on a long chain runs on for minutes

    { echo 'crash n1'; seq 50000 | sed 's|^|upload ann/ch1/take|'; } > tmp/story.txt
    tmp/keeper play tmp/story.txt --nodes 50 --copies 50

**Right answer:** "50,000 requests had no answer", within seconds. NOTES.md says that a story ends "once all is quiet, or it's clear that it won't be". With 49 nodes running, 50 copies needed and no step left, that's clear by 0.500s, when n1 is removed.

**What it did:** it gave that answer after 2 minutes 10 seconds, having printed nothing meanwhile. The timeline's last line is at 0.500s, and it simulated seven more hours.

    time      25010.050s simulated
    messages  394,073,044 sent, 0 lost, 0 repeated

With `wait 1m` and `restart n1` added, the same story saves every take in under 4 seconds. 100 nodes with 10,000 waiting uploads took 112 s, and 30 nodes with 100,000 took 88 s. It needs a long chain: three nodes with 200,000 took 1 s.

### For the owner to decide
These break no rule, but could mislead or hurt a user.

1. **A storm can pass though few of its takes were saved in it.** `run --takes 200000` gives 13,582 of its 220,188 acknowledgments during the storm, and the rest on the healed network. `run --loss 80` gives 5 of 106. README.md warns of heavy loss, but not of many takes. Should the summary say how many were saved during the storm?
2. **A storm can end with its late messages undelivered.** `run --delay 1h --loss 0` ends at 61.650s with "17,017 sent, 0 lost" and "no rule was broken", though most of those messages never arrive. So it doesn't try what they'd do to the recovered chain. Should it wait for them, or count them?
3. **A storm never shows the risk of one copy,** as it spares the last good disk. `sweep 1000 --nodes 2 --faults 100` fails no run. Yet with the default options, `upload ann/ch1/take1; wait 2s; crash n1; crash n2; upload ann/ch1/take2; wait 2s; restart n1; restart n2; wipe n3` loses take2, strands take1 on two running nodes, and exits with 0. Should the summary say how often a storm spared a disk, for those who use it to choose `--copies`?
4. **Retired disks stay in memory too.** README.md says so only of wiped and destroyed ones. `run --takes 200000 --duration 1h --faults 0` needs 0.5 GB, and 2.3 GB with `--retire 100`. Should a disk that's gone be freed?
