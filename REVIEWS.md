# Reviews

## 2027-01-07, at 2467b2f
Two bugs. Neither loses anything that was acknowledged, and neither is in `DOWNTIME` itself.

### 1. With more than 64 neighbors at once, a fragmented notice never arrives
**Input.** Start col. Start 70 other huts, each with its own name, `--transfer-mru 4000` and col as its only `--neighbor`. Once they've connected, send col `UPLOAD all 1d 1048576` and that many bytes.

**Right answer.** Every hut lists the notice within seconds, as they do with 64 such huts (6 s), or with 70 at the default `--transfer-mru` (3 s). README.md says that a notice goes to every hut, recommends small fragments for brief links, and gives no limit on neighbors.

**What it did.** The post got `OK`. After five minutes with every link up, `NOTICES` said `OK 0` at all 70, and those sampled had 30 to 40% of the bytes. With 66 huts, 3 had it after two minutes. Col keeps sending fragments that were already acknowledged: 100 scripted neighbors took 189,568 transfers of a 100,000-byte notice in 30 s, where 2,600 would do, and only 9 got all of it.

### 2. A hut that holds nothing alive refuses new reports for minutes
**Input.** Run col with `--ignore-calendar --storage-mb 8`.
1. Send `POST lake 1d x` 20,000 times, and let lake take them, so that `CARGO` says `OK 0 0`.
2. Send `UPLOAD glen 2d 4000000` twice.
3. Restart, and send `DOWNTIME 3d`. Everything has now expired.
4. Send `UPLOAD all 1d 1000000` once a second.

**Right answer.** `OK` within seconds, as it is without step 1 (5 s). Nothing in the hut is alive, and README.md says that bundles that it has delivered take no room. Just after a long outage is when a warden most needs to post.

**What it did.** `ERR no_room` for 106 s, while `CARGO` went on counting the two expired reports. With the default storage, 100,000 deliveries and 67 such uploads, it was 509 s. The inbox does it too: with `col` for each destination, `INBOX` said `OK 0`, and `UPLOAD col 1d 1000000` got `ERR no_room` for 107 s.

### For the owner to decide
Each of these follows README.md or NOTES.md, was seen, and could hurt a user.
- **A correction doesn't reach a neighbor that already has the report.** Col restarted, and lake fetched the 12-hour "The pass is safe today" before the warden sent `DOWNTIME 3d`. Col dropped it. Lake, still connected, went on listing it as an hour old. A hut forwards as soon as it starts, so the ticket's own case ends this way whenever a link is up.
- **A figure that's too high loses reports for good.** `DOWNTIME 5d` and then `DOWNTIME 5h` each got `OK`, and a 2-day report was gone. The hut's own figure does it too: a 30-minute report was gone after an instant restart with `--ignore-calendar`, and `DOWNTIME 1m` got `OK` without bringing it back.
- **A bundle with no age block counts as new.** One created in 2000 with a lifetime of an hour was listed at 0 s.
- **Time in a socket buffer isn't counted.** A 3-second report that was sent to a hut paused for 8 s was listed at 0 s.
- **A forgotten report can be delivered twice.** After 100,000 later reports, a copy at age 0 of one that had been delivered and had expired was listed again.
- **An empty inbox can be full, and the warden can't see or free what fills it.** Posts to the hut itself got `ERR no_room` after 64 one-byte fragments of 4 MiB reports with 300-day lifetimes. They also did after 100,000 live reports had been deleted.
- **A full cargo keeps a fragmented notice from the warden.** A 10,000-byte notice in 4,000-byte fragments wasn't listed, though the inbox had room.
- **The first copy's hop count wins.** After a copy with one hop left, one with three was acknowledged and dropped. The next hut then refused the report.
- **A log that's cut short after a crash loses acknowledged reports.** The hut started with 10 of 20. Its log spoke only of incomplete lines, and the desk said nothing.

### What else was tried, with nothing found
All of it was through the built program.
- 284 random histories against a separate model: overlapping and empty pieces, copies of differing ages, notices with and without hops, deletes, kills and rising corrections.
- Two wardens raising and lowering the downtime of 8,000 notices while a third posted, with a kill each round. The ages always agreed afterward.
- The edges of TIME, lifetimes, numbers and line length, CRLF, control characters, a line or an upload cut short, and HTTP sent to the desk.
- 20,000 bundles with extreme or damaged fields, and then the largest and smallest corrections.
- A 4 MiB report in 1,024-byte transfers, 3,000 reads of one on a single connection, and ten minutes of silence with keepalives off.
- A disk that refused writes and then recovered, two huts on one folder, a folder reached through a link, and ten restarts in a row.
