# Notes

## Rules that must always hold
1. An expired report is never forwarded or delivered. Nor is any copy or piece of it, for as long as the hut remembers that it has expired, and making room doesn't end that memory.
2. A report leaves a hut as old as it arrived, plus the time that it was held, and no piece of it leaves younger than any copy or piece that the hut remembers. A notice has that one age for the warden and the neighbors alike.
3. A restart never makes a report younger, and a start that fails changes no age.
4. A correction of the downtime is made wholly or not at all, and outlasts a crash once it has got `OK`. Giving the same figure twice in a row is the same as giving it once.
5. A report is delivered only when every byte is present, and never twice. It reads as it was written, however its pieces overlap or repeat.
6. A transfer's final acknowledgment means that it's safely on disk.
7. Nothing that's alive is dropped to make room. A hut carries a report until it expires or its destination has acknowledged it, and a notice until it expires, whoever acknowledges it and whatever the warden deletes.
8. A report that the inbox has begun to gather can be finished while it lives, if fragments don't overlap and all but each report's last have at least 512 bytes.
9. A notice whose every byte a hut has acknowledged enters its inbox, given room while it lives.
10. No neighbor is sent again a fragment that it acknowledged in the same contact, unless the hut couldn't save that acknowledgment.
11. What a neighbor can't or won't take never keeps from it, for good, a report that it can take.

## Other rules
These are the ones that neither SPEC.md nor README.md gives.

### Age
- An older copy or piece ages its whole report even if it's refused for lack of room or hops.
- Time on the wire or in either machine's socket buffers isn't counted. A bundle that comes while a write to the same neighbor is held up ages from the start of that write.
- A bundle with no age block counts as new when it arrives, whatever its creation time, and leaves with an age block.
- A lower `DOWNTIME` may be too late for a report that has under ten seconds to live, which then keeps its age and expires.
- A hut whose disk can't save its time stops forwarding and showing reports within ten seconds.

### Copies and pieces
- A report is known by its source, creation time and sequence number. Where pieces disagree about a byte, the first to arrive wins. One that disagrees about the lifetime, about being a notice, or about the size of a notice or of a report for this hut, is refused and ages nothing.
- Ordinary reports with one ID and different destinations are aged apart if one is in the inbox and the other in the cargo. Once either has expired here, copies of both are refused.
- A hut carries each byte of a report once. Of a bundle that overlaps what it has or has delivered, it stores only the rest, as fragments, or refuses it if it mustn't be fragmented.
- A copy of something that the hut has, or has finished with, gets a final acknowledgment and is dropped, even if it has more hops left. But a notice that's only in the inbox is carried once a copy comes with hops left.
- A hut remembers 100,000 bundles that it has delivered for others, until they expire. To remember another, it forgets the one of those that will expire first, and would carry a copy of it again.

### The inbox and the desk
- A report is delivered when it enters the inbox, and leaves on expiry even unread, also when an older copy is what shows that.
- The inbox forgets an expired report only to make a row for another. If none of its 100,000 has expired and been cleared away, one that comes expired is refused but not remembered.
- Every endpoint on a hut's node shares one inbox.
- A notice's bundle that either the inbox or the cargo finds Not Acceptable enters neither. One with no hops left gets the inbox's answer alone, even if the cargo has a copy.
- When the inbox has room again, waiting notices that are whole go in first, in the order that they came, and one that doesn't fit holds up no other. A notice that waits in pieces needs room for them as loose pieces.
- The desk closes the connection after a line that it can't understand or that's over 64 KiB, and after `ERR disk`.

### Sessions
- A bundle that's expired, malformed, or ordinary and out of hops before its destination is refused as Not Acceptable. One that there's no room or no working disk for is refused as No Resources.
- A bundle may have 64 blocks of unknown type. A node's name and a service may each have 255 visible ASCII characters.
- A bundle that a neighbor refuses as Not Acceptable or Extension Failure waits for the next session. After any other refusal but Completed, it's offered again in five minutes.
- Refused notices that are due again go ahead of reports only once that neighbor has refused no notice for five minutes, so that they can't take up a slow link. One that had failed at an earlier contact stays behind them.
- A failed bundle goes to the back of the line when it's refused, or when it's the first failed one that a contact offers. One that's cut off later in a contact keeps its place.
- A transfer that hasn't been answered when that neighbor's next contact begins counts as broken, even if its session is still open. Each piece that a hut holds of a report fails by itself.
- If a bundle expires while it's being sent, or `DOWNTIME` changes its age, the hut ends the session, which is the only way to call off a transfer.
- A neighbor that gives no node ID can send, but is offered nothing.
- Keepalives are every 30 s, or sooner if the neighbor asks. A session ends after twice that in silence, or ten minutes if they're off.
- A hut calls each `--neighbor` again after at most 30 s.

### Data from earlier builds
- If a report's pieces disagree about the lifetime, the shortest counts.
- A notice in the cargo that the inbox finds Not Acceptable is carried until it expires, and never listed.
- What was handed whole to a hut named `all`, or taken into that hut's inbox, counts as an ordinary report, and a copy that comes as a notice is refused.
