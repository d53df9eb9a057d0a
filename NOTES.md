# Notes

## Open questions
None.

## Rules that must always hold
1. My upload is acknowledged only after every node of the chain has stored it.
2. Once my take is acknowledged, I can read it for as long as one up-to-date node survives.
3. Nobody who asks for my take after it was acknowledged is told that it doesn't exist.
4. A node that comes back doesn't answer reads or count as a copy until it has caught up on every new take that it missed, whatever repeats came before or after.
5. However often I retry an upload, there's one take.
6. A read gives back the bytes that I uploaded.
7. A retry never costs me a copy: a node that was away only for repeated acknowledgments is still up to date.

## Other rules
- A node is *up to date* once it has caught up, and until a take gets its first acknowledgment from a chain that the node isn't in.
- An acknowledgment is a take's first if the coordinator has passed on no other for that take, even if the network then loses it. Any later one is a *repeat*, whether it comes of a narrator's retry, a second upload, or a message that was repeated or delayed. A repeat is still acknowledged.
- An up-to-date node counts as a copy when it returns, even alone. It answers reads, takes new uploads, and brings other nodes up to date.
- While no up-to-date node is running, uploads and reads wait. The others don't guess, even about takes that they hold.
- A node that *crashes* keeps its disk. One that's *destroyed* never returns, and a blank node with a new name may take its place.
- An upload is a retry if it has the same narrator, chapter and take number. Narrators are trusted to give each recording its own name.
- A node that was only cut off may give out a take that it has until it hears that it was removed. It never denies one.
- A tail that's cut off from the coordinator acknowledges nothing. Uploads wait until it's reconnected or removed.
- A take that isn't yet acknowledged may be found by one read and not by the next.
- A removed node that's still up to date may be listed as "catching up" when it returns, until its next heartbeat.
- A late heartbeat puts its node back in the chain for half a second, even if it has since crashed or been destroyed. Uploads and reads may wait meanwhile.
- A node that's sent other audio under a name that it holds keeps its own, and neither passes on nor acknowledges the new audio.
- A storm destroys a node only while another that counts as a copy still has its disk, and skips a fault if no node is running. A story may destroy them all.
- In a storm, one fault in six cuts off the tail, if it's running. Around each repair, a mistaken narrator asks the struck node three times for the take that was last acknowledged. Those count as reads, and are retried at the tail.
- After a storm, the network heals, every node returns or is replaced, and every take is read once more. If the chain doesn't recover, even well after the storm's last message has arrived, that's reported as a broken rule.
- A story ends once all is quiet, or it's clear that it won't be. Requests that are still waiting are reported, and don't change its exit code.
- The narrators have at most 64 requests open between them, and retry each after half a second.
