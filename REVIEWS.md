# Reviews

## 2027-01-06, at 1dd746c (after `wipe` was added)

One small bug. No take was lost, denied or given wrong bytes against the rules, and `wipe` did as its ticket says.

### Tried
- The 24 given cases.
- 60,000 random stories of every step, on 1 to 5 nodes with every `--copies`, and waits from 1 ms to 2 s. A separate checker read their output for denied takes, takes lost with too few losses, a name twice in the chain, the order of retiring, the summary's lines, and full disks once all was repaired.
- About 3,700 storms at the edges of the options: one node, as many copies as nodes, every message lost, repeated or late, a storm of 1 ms, and the largest and smallest seeds.
- Odd story files: empty, with a BOM, CR LF or tabs, not UTF-8, a link, a pipe, the program's own output, and numbers at and past their limits.
- Size: a million takes (19 s, 2.5 GB), 100,000 waiting uploads, 5,000 wipes or retirements in a row, 500 nodes, and a wait of a week (15 s).

### Bug: a repeat can wait without end behind new takes that are waiting for copies

    { printf 'wait 1s\nupload ann/ch1/take1\nwait 13ms\ncrash n3\n'
      for i in $(seq 64); do echo "upload cy/ch2/take$i"; done
      printf 'upload ann/ch1/take1\nwait 1m\nread ann/ch1/take1 by bo\n'; } > tmp/story.txt
    tmp/keeper play tmp/story.txt --copies 3 --answers

**Right answer:** "ann/ch1/take1 is acknowledged" twice, and 64 requests waiting. The take gets its first acknowledgment just after the crash, so the second is a repeat, and two copies are running. README.md says that repeated acknowledgments need only one copy, and that "reads and repeats get past any number of waiting uploads". NOTES.md says that a repeat is still acknowledged.

**What it did:** ann's second upload is never answered.

    ann/ch1/take1 is acknowledged
    bo gets ann/ch1/take1, 99 bytes
    audit     no rule was broken
    waiting   65 requests had no answer

Both uploads are acknowledged with 63 of cy's uploads, or with `wait 1s` for `wait 13ms`. It takes a second upload that's made before the first is answered. The take itself is safe and readable.

### For the owner to decide
These are as README.md or NOTES.md says, but could hurt a user. Each story was played with `--nodes 2`, and `;` stands for a new line.

1. **The last good disk can be retired after its successor is destroyed.** `upload ann/ch1/take1; wait 2s; retire n1; wait 50ms; destroy n2` retires n1 2 ms after n2 is gone, and the take is lost, with "no rule was broken". With more copies, a destroyed node can help another to retire for up to half a second. Should a retired disk be kept for a while?
2. **A take can be stranded on a running node that holds every take.** `upload ann/ch1/take1; wait 2s; wipe n2; wait 105ms; wipe n1` ends with "n2 has 1 take", stranded, as n2 had fetched it but hadn't finished catching up. Nothing can bring stranded takes back, or let the chain take uploads again. Should there be a step to accept what a disk holds?
3. **A cut-off node that's wiped stays blank,** though other nodes can reach it, and the ticket says that it gets the takes back "with no further step". `upload ann/ch1/take1; wait 2s; cut n2; wipe n2; wait 1m; destroy n1; reconnect n2` loses the take. Should it refill while it's cut off?
4. **A take that's waiting for copies can be read, and then denied.** With `--copies 2`, `wait 1s; crash n2; wait 1s; upload ann/ch1/take1; wait 1s; read ann/ch1/take1 by bo; wait 1s; crash n1; restart n2; wait 1s; read ann/ch1/take1 by bo` gives bo the take, and then says that there's none. Should reads hold back a take until it's acknowledged?
