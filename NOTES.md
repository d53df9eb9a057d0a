# Notes

## Open questions
- **Does a crash lose the disk?** The spec doesn't say, so both happen. A node that *crashes* keeps its disk. One that's *destroyed* never returns, and a blank node with a new name may take its place.
- **Who is "up to date"?** A node that has caught up, for as long as nothing is acknowledged by a chain that it isn't in. If no such node is running, uploads and reads wait. The others don't guess, even about takes that they hold.
- **Should a repeated acknowledgment put a node out of date?** Today it does. If a retry, or a message that the network repeated, is acknowledged again while a node is away, that node has to catch up although it holds every take. If the others are destroyed first, no take can be read or uploaded again. To tell a repeat from a new take, the coordinator would have to pass on and remember every acknowledgment.
- **What makes an upload a retry?** It has the same narrator, chapter and take number. Narrators are trusted never to give two recordings the same name. If one did, a returning node that held the other recording would keep it, and could give it to readers in place of the acknowledged one, because catching up compares only names. It would count as a copy without the acknowledged bytes, and no further retry of that take would be acknowledged.
- **Is a node that was only cut off "returning"?** Not until it hears that it was removed. Until then, a removed tail that hasn't crashed still gives out the takes that it has, though it can't deny one. Silencing it would need a lease, and so a clock that can be trusted.

## Rules that must always hold
1. My upload is acknowledged only after every node of the chain has stored it.
2. Once my take is acknowledged, I can read it for as long as one up-to-date node survives.
3. Nobody who asks for my take after it was acknowledged is told that it doesn't exist.
4. A node that comes back doesn't answer reads or count as a copy until it has caught up.
5. However often I retry an upload, there's one take.
6. A read gives back the bytes that I uploaded.

## Other rules
- A read may find a take that hasn't been acknowledged yet. Until it is, a later read may not find it.
- A removed node that missed nothing may be listed as "catching up" when it returns, until its next heartbeat.
- A late heartbeat puts its node back in the chain for half a second, even if it has since crashed or been destroyed. Uploads and reads may wait meanwhile.
- A node that's sent other audio under a name that it holds keeps its own, and neither passes on nor acknowledges the new audio.
- A storm destroys a node only while another that counts as a copy still has its disk, and skips a fault if no node is running. A story may destroy them all.
- In a storm, one fault in six cuts off the tail, if it's running. Around each repair, a mistaken narrator asks the struck node three times for the take that was last acknowledged. Those count as reads, and are retried at the tail.
- After a storm, the network heals, every node returns or is replaced, and every take is read once more. If the chain doesn't recover, even well after the storm's last message has arrived, that's reported as a broken rule.
- A story ends once all is quiet, or it's clear that it won't be. Requests that are still waiting are reported, and don't change its exit code.
- The narrators have at most 64 requests open between them, and retry each after half a second.
