# Notes

## Open questions
- A stuck story should end within a simulated minute, but it first allows a take the time to pass the whole chain, for rule 14. That comes to more than a minute on a chain of about 11,000 nodes or more. Do such chains matter?

## Rules that must always hold
1. My upload is acknowledged only after every node of the chain has stored it.
2. Once my take is acknowledged, I can read it for as long as one up-to-date node survives.
3. Nobody who asks for my take after it was acknowledged is told that it doesn't exist.
4. A node that comes back doesn't answer reads or count as a copy until it has caught up on every new take that it missed, whatever repeats came before or after.
5. However often I retry an upload, there's one take.
6. A read gives back the bytes that I uploaded.
7. A retry never costs me a copy: a node that was away only for repeated acknowledgments is still up to date.
8. With `--copies N`, my take's first acknowledgment comes only from a chain in which at least N nodes count as copies. One that's catching up doesn't count.
9. Once my take is acknowledged, it's neither lost nor stranded while fewer than N nodes have been destroyed, whatever crashes, cuts and retirements there are. Each wipe counts as one node destroyed.
10. An upload that's waiting for copies puts no node out of date and holds up no read.
11. A node that's asked to retire works and counts as before, until at least N others count as copies, haven't been asked to retire, and have shown since that they're running. Then it's switched off with its disk, and never rejoins.
12. A wipe takes nothing from any other node's disk, and changes no node's name.
13. Once I've heard my take acknowledged, no upload of it is held up by new takes that are waiting for copies. Each upload is acknowledged once.
14. A story never ends too soon: a longer wait at its end would bring no further answer, retirement or catching up.

## Other rules
- A node is *up to date* once it has caught up, and until a take gets its first acknowledgment from a chain that the node isn't in.
- An acknowledgment is a take's first if the coordinator has passed on no other for that take, even if the network then loses it. Any later one is a *repeat*, whether it comes of a narrator's retry, a second upload, or a message that was repeated or delayed. A repeat is still acknowledged.
- An up-to-date node counts as a copy when it returns, even alone. It answers reads, acknowledges repeats and brings other nodes up to date. New uploads wait, and are retried, until there are N copies.
- While no up-to-date node is running, uploads and reads wait. The others don't guess, even about takes that they hold.
- A node that *crashes* keeps its disk. One that's *destroyed* never returns, and a blank node with a new name may take its place.
- A node that's *wiped* has a blank disk under its old name, and is up to date only as a node that was just added would be. If it's crashed or cut off, it gets no take back until it's restarted and reconnected.
- Whoever wipes a node tells the coordinator, even if the node is crashed or cut off. So it leaves the chain at once, and rejoins with its next heartbeat. The chain never lists it twice, and what it showed before the wipe helps no other node to retire.
- An upload is a retry if it has the same narrator, chapter and take number. Narrators are trusted to give each recording its own name.
- A node that was only cut off may give out a take that it has until it hears that it was removed. It never denies one.
- A tail that's cut off from the coordinator acknowledges nothing. Uploads wait until it's reconnected or removed.
- A take that isn't yet acknowledged, as when it's waiting for copies, may be found by one read and not by the next.
- A removed node that's still up to date may be listed as "catching up" when it returns, until its next heartbeat.
- A late heartbeat puts its node back in the chain for half a second, even if it has since crashed or been destroyed, but not if it has since retired or been wiped. Uploads and reads may wait meanwhile.
- A node shows that it's running by a heartbeat that it sends after hearing from the coordinator, which takes about a tenth of a second. If it fails after that, it still helps another to retire while the chain lists it as a copy.
- Nodes that can retire together go in the order asked. If one is destroyed while it waits, its request lapses, and it's no help to the others.
- One heartbeat may change the chain and let several nodes retire. The timeline then shows only the last of those chains, so their numbers skip.
- A retired node's disk is gone, but it doesn't count as destroyed, even if a later step wipes it.
- If no up-to-date node is left, even crashed or cut off, every acknowledged take is *lost* if no remaining disk holds it, and otherwise *stranded*.
- A node that's sent other audio under a name that it holds keeps its own, and neither passes on nor acknowledges the new audio.
- A storm destroys a node only while another that counts as a copy still has its disk and hasn't been asked to retire, and skips a fault if no node is running. A story may destroy them all.
- A storm adds a blank node for each that it asks to retire, and for each that it destroys. So it ends with one more for each request that lapsed.
- In a storm, one fault in six cuts off the tail, if it's running. Around each repair, a mistaken narrator asks the struck node three times for the take that was last acknowledged. Those count as reads, and are retried at the tail.
- After a storm, the network heals, every node returns or is replaced, and every take is read once more. If the chain doesn't recover or a node is still waiting to retire, even well after the storm's last message has arrived, that's reported as a broken rule.
- A story ends once all is quiet, or it's stuck: there has been no answer, retirement, new chain or progress in catching up for 5 seconds, plus 5 ms for each node of the chain. It goes on for as long as a node is catching up, even one that's cut off, and even if no waiting request can ever be served.
- At a story's end, requests that are still waiting, lost or stranded takes and nodes that are waiting to retire are reported, and by themselves don't change its exit code.
- The narrators have three queues: for reads, for uploads of takes that they've heard acknowledged, and for other uploads. Each has at most 64 requests open, which are retried after half a second. When they hear a take acknowledged, its uploads that aren't yet open move to the back of the second queue.
- The time in the summary's `saves` line covers second uploads too, and runs until the narrator hears the acknowledgment.
