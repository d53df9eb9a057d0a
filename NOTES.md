# Notes

## Rules that must always hold
README.md and test/planted_bugs.sh refer to these by number.

1. My upload is acknowledged only after every node of the chain has stored it.
2. Once my take is acknowledged, I can read it for as long as one up-to-date node survives.
3. Nobody who asks for my take after it was acknowledged is told that it doesn't exist.
4. A node that comes back doesn't answer reads or count as a copy until it has caught up on every new take that it missed, whatever repeats came before or after.
5. However often I retry an upload, there's one take. An upload is a retry if it has the same narrator, chapter and take number.
6. A read gives back the bytes that I uploaded.
7. A retry never costs me a copy. A node is *up to date* once it has caught up, and until a take gets its *first* acknowledgment from a chain that the node isn't in.
   - The first is the first that the coordinator passes on, even if the network then loses it. Any later one is a *repeat*, whether it comes of a retry, a second upload, or a message that was repeated or delayed.
   - An up-to-date node counts as a copy when it returns, even alone. It answers reads, acknowledges repeats and brings other nodes up to date.
8. With `--copies N`, my take's first acknowledgment comes only from a chain in which at least N nodes count as copies. One that's catching up doesn't count.
9. Once my take is acknowledged, it's neither lost nor stranded while fewer than N nodes have been destroyed, whatever crashes, cuts and retirements there are. Each wipe counts as one node destroyed. A retired node doesn't count, even if a later step wipes it.
10. An upload that's waiting for copies puts no node out of date and holds up no read.
11. A node that's asked to retire works and counts as before, until at least N others count as copies, haven't been asked to retire, and have shown since that they're running. Then it's switched off with its disk, and never rejoins.
12. A wipe takes nothing from any other node's disk, and changes no node's name.
    - The wiped node leaves the chain at once, even if it's crashed or cut off, and is never listed twice. What it showed before the wipe helps no other node to retire.
    - It rejoins with its next heartbeat, as a node that was just added would. So it gets no take back while it's crashed or cut off.
13. Once I've heard my take acknowledged, no upload of it is held up by new takes that are waiting for copies. Each upload is acknowledged once.
14. A story never ends too soon: a longer wait at its end would bring no further answer, retirement or catching up.
    - It ends once all is quiet, or once it's stuck: there has been no answer, retirement, new chain or progress in catching up for 5 seconds, plus 5 ms for each node of the chain.
    - So it goes on for as long as a node is catching up, even one that's cut off, and even if no waiting request can ever be served. A stuck story ends within a simulated minute, unless its chain is so long that this would be too soon.

## Other rules

### Uploads and reads
- While no up-to-date node is running, uploads and reads wait. The others don't guess, even about takes that they hold.
- A tail that's cut off from the coordinator acknowledges nothing. Uploads wait until it's reconnected or removed.
- A take that isn't yet acknowledged, as when it's waiting for copies, may be found by one read and not by the next.
- A node that's sent other audio under a name that it holds keeps its own, and neither passes on nor acknowledges the new audio.
- The narrators have three queues: for reads, for uploads of takes that they've heard acknowledged, and for other uploads. Each has at most 64 requests open, which are retried after half a second. When they hear a take acknowledged, its uploads that aren't yet open move to the back of the second queue.

### The chain
- A removed node that's still up to date may be listed as "catching up" when it returns, until its next heartbeat.
- A late heartbeat puts its node back in the chain for half a second, even if it has since crashed or been destroyed, but not if it has since retired or been wiped. Uploads and reads may wait meanwhile.

### Retiring
- A node shows that it's running by a heartbeat that it sends after hearing from the coordinator, which takes about a tenth of a second. If it fails after that, it still helps another to retire while the chain lists it as a copy.
- Nodes that can retire together go in the order asked. If one is destroyed while it waits, its request lapses, and it's no help to the others.
- One heartbeat may change the chain and let several nodes retire. The timeline then shows only the last of those chains, so their numbers skip.

### Storms
- A storm destroys a node only while another that counts as a copy still has its disk and hasn't been asked to retire, and skips a fault if no node is running. A story may destroy them all.
- A storm adds a blank node for each that it destroys, even one that was waiting to retire. So it ends with one more node for each request that lapsed.
- One fault in six cuts off the tail, if it's running. Around each repair, a mistaken narrator asks the struck node three times for the take that was last acknowledged. Those count as reads, and are retried at the tail.
- A storm is said not to have recovered only well after its last message has arrived.
