# Notes

## Open questions
- **Should a hut remember more than 64 neighbors' progress between contacts?** It doesn't. If more than 64 keep coming and going, each may be sent the same notices at every contact, and on a brief link those could crowd out a report. The alternative is a saved record that grows with every name that connects.

## Rules that must always hold
1. An expired report is never forwarded or delivered.
2. A report leaves a hut as old as it arrived, plus the time that it was held.
3. A restart never makes a report younger.
4. A report is delivered only when every byte is present, and reads as it was written, however its pieces overlap or repeat.
5. No report is delivered twice.
6. A transfer's final acknowledgment means that it's safely on disk.
7. A hut keeps a report for another hut until that hut has acknowledged it, or it expires.
8. No piece leaves a hut younger than any copy or piece of that report that the hut remembers.
9. While a hut remembers that a report has expired, no copy or piece of it is forwarded or delivered.
10. A report that the inbox has begun to gather can be finished while it lives, if fragments don't overlap and all but each report's last have at least 512 bytes.
11. A hut keeps a notice in its cargo until it expires, whoever acknowledges it and whatever the warden deletes.
12. A notice whose every byte a hut has acknowledged enters its inbox exactly once, given room while it lives.
13. A notice has one age at a hut, for its warden and its neighbors alike.
14. A correction of the downtime that got `OK` outlasts a crash, and one that's cut short is made wholly or not at all.
15. Giving the same downtime twice in a row is the same as giving it once.
16. A start that fails changes no report's age.
17. Making room drops nothing that's alive, and lets no expired report back in.
18. No neighbor is sent again a fragment that it acknowledged in the same contact, unless the hut couldn't save that acknowledgment.
19. What a neighbor can't or won't take never keeps from it, for good, a report that it can take.

## Other rules
- When copies or pieces of a report disagree about its age, the oldest counts for the whole report, even if that copy is refused for lack of room or hops.
- A bundle ages from when the hut reads its first byte. Time before that, on the wire or in either machine's socket buffers, isn't counted. One that comes while a write to the same neighbor is held up ages from the start of that write.
- A bundle with no age block counts as new when it arrives, whatever its creation time, and leaves with an age block.
- Until the warden corrects it, downtime goes by the calendar if that's plausible, as README.md defines it, even where the calendar is wrong.
- `DOWNTIME` corrects only the copies and pieces that came before the latest start. Those that came since keep their ages, and the oldest of either kind counts.
- A lower `DOWNTIME` may be too late for a report that has under ten seconds to live, which then keeps its age and expires.
- `DOWNTIME` doesn't make a hut offer again what a neighbor already has. If it can't be saved, it gets `ERR disk`, like any other command.
- A report is delivered when it enters the inbox, and can be read until it's deleted. It leaves on expiry even unread, also when an older copy is what shows that.
- A report is known by its source, creation time and sequence number. Where pieces disagree about a byte, the first to arrive wins. One that disagrees about the lifetime, about being a notice, or about the size of a notice or of a report for this hut, is refused and ages nothing. If data from an earlier build has pieces that disagree about the lifetime, the shortest counts.
- Ordinary reports with one ID and different destinations are aged apart if one is in the inbox and the other in the cargo. Once either has expired here, copies of both are refused.
- A hut carries each byte of a report once. Of a bundle that overlaps what it has or has delivered, it stores only the rest, as fragments, or refuses it if it mustn't be fragmented.
- The inbox forgets a report only after it has expired, and only to make a row for another. If none of its 100,000 has expired and been cleared away, one that comes expired is refused but not remembered.
- A hut also remembers 100,000 bundles that it has delivered for others, until they expire. To remember another, it forgets the one of those that will expire first, and would carry a copy of it again.
- A copy of something that the hut has, or has finished with, gets a final acknowledgment and is dropped, even if it has more hops left. But a notice that's only in the inbox is carried once a copy comes with hops left.
- A bundle that's expired, malformed, or ordinary and out of hops before its destination is refused as Not Acceptable. One that there's no room or no working disk for is refused as No Resources. Nothing that was acknowledged is dropped to make room.
- A bundle that a neighbor refuses as Not Acceptable or Extension Failure waits for the next session. After any other refusal but Completed, it's offered again in five minutes.
- If a bundle expires while it's being sent, or `DOWNTIME` changes its age, the hut ends the session, which is the only way to call off a transfer.
- A hut whose disk can't save its time stops forwarding and showing reports within ten seconds.
- Every endpoint on a hut's node shares one inbox. A hut named `all` is written `dtn://all/` at the desk.
- A neighbor that gives no node ID can send, but is offered nothing.
- Keepalives are every 30 s, or sooner if the neighbor asks. A session ends after twice that in silence, or ten minutes if they're off.
- A hut calls each `--neighbor` again after at most 30 s.
- The inbox and the cargo each hold `--storage-mb` (256), and 100,000 reports or bundles. All of it is kept in memory as well as on disk.
- A bundle may have 64 blocks of unknown type. A node's name and a service may each have 255 visible ASCII characters.
- The desk closes the connection after a line that it can't understand or that's over 64 KiB, and after `ERR disk`.
- A notice's bundle that either the inbox or the cargo finds Not Acceptable enters neither. One with no hops left gets the inbox's answer alone, even if the cargo has a copy.
- When the inbox has room again, waiting notices that are whole go in first, in the order that they came, and one that doesn't fit holds up no other. A notice that waits in pieces needs room for them as loose pieces.
- Refused notices that are due again go ahead of reports only once that neighbor has refused no notice for five minutes, so that they can't take up a slow link. One that had failed at an earlier contact stays behind them.
- A failed bundle goes to the back of the line when it's refused, or when it's the first failed one that a contact offers. One that's cut off later in a contact keeps its place.
- A transfer that hasn't been answered when that neighbor's next contact begins counts as broken, even if its session is still open. Each piece that a hut holds of a report fails by itself.
- A notice in an earlier build's cargo that the inbox finds Not Acceptable is carried until it expires, and never listed.
- What an earlier build handed whole to a hut named `all`, or took into that hut's inbox, counts as an ordinary report, and a copy that comes as a notice is refused.
