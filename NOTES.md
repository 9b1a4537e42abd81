# Notes

## Open questions
- **Is a bundle a copy if it has a report's source, creation time and sequence number, but another destination?** Only a faulty source or a forger sends one. Once the report has expired here, it's refused like any copy. But if one is for this hut and the other is already in the cargo, or the other way round, they're aged apart as two reports. The alternative is to let either one expire both.

## Rules that must always hold
1. An expired report is never forwarded or delivered.
2. A report leaves a hut as old as it arrived, plus the time that it was held.
3. A restart never makes a report younger.
4. A report is delivered only when every byte is present, and reads as it was written, however its pieces overlap or repeat.
5. No report is delivered twice.
6. A transfer's final acknowledgment means that it's safely on disk.
7. A hut keeps a report for another hut until that hut has acknowledged it, or it expires.
8. No piece leaves a hut younger than any copy or piece of that report that the hut remembers.
9. While a hut remembers that a report has expired, no copy or piece of it is forwarded or delivered.
10. A report that the inbox has begun to gather can be finished while it lives, if fragments don't overlap and all but each report's last have at least 512 bytes.

## Other rules
- When copies or pieces of a report disagree about its age, the oldest counts for the whole report, even if that copy is refused for lack of room or hops.
- A bundle ages from when the hut reads its first byte. Time before that, on the wire or in either machine's socket buffers, isn't counted. One that comes while a write to the same neighbor is held up ages from the start of that write.
- A bundle with no age block counts as new when it arrives, whatever its creation time, and leaves with an age block.
- Downtime goes by the calendar if that's plausible, as README.md defines it, even where the calendar is wrong.
- A report is delivered when it enters the inbox, and can be read until it's deleted. It leaves on expiry even unread, also when an older copy is what shows that.
- A report is known by its source, creation time and sequence number. Where pieces disagree about a byte, the first to arrive wins. One that disagrees about the lifetime, or at its destination about the size, is refused and ages nothing. If data from an earlier build has pieces that disagree about the lifetime, the shortest counts.
- A hut carries each byte of a report once. Of a bundle that overlaps what it has or has delivered, it stores only the rest, as fragments, or refuses it if it mustn't be fragmented.
- The inbox forgets a report only after it has expired, and only to make a row for another. If none of its 100,000 has expired and been cleared away, one that comes expired is refused but not remembered.
- A hut also remembers 100,000 bundles that it has delivered for others, until they expire. To remember another, it forgets the one of those that will expire first, and would carry a copy of it again.
- A copy of something that the hut has, or has finished with, gets a final acknowledgment and is dropped, even if it has more hops left.
- A bundle that's expired, malformed, or out of hops before its destination is refused as Not Acceptable. One that there's no room or no working disk for is refused as No Resources. Nothing that was acknowledged is dropped to make room.
- A bundle that a neighbor refuses as Not Acceptable or Extension Failure waits for the next session. After any other refusal but Completed, it's offered again in five minutes.
- If a bundle expires while it's being sent, the hut ends the session, which is the only way to call off a transfer.
- A hut whose disk can't save its time stops forwarding and showing reports within ten seconds.
- Every endpoint on a hut's node shares one inbox.
- A neighbor that gives no node ID can send, but is offered nothing.
- Keepalives are every 30 s, or sooner if the neighbor asks. A session ends after twice that in silence, or ten minutes if they're off.
- A hut calls each `--neighbor` again after at most 30 s.
- The inbox and the cargo each hold `--storage-mb` (256), and 100,000 reports or bundles. All of it is kept in memory as well as on disk.
- A bundle may have 64 blocks of unknown type. A node's name and a service may each have 255 visible ASCII characters.
- The desk closes the connection after a line that it can't understand or that's over 64 KiB, and after `ERR disk`.
