# Reviews

## 2027-01-07, at 2467b2f
Two bugs. Neither loses anything that was acknowledged, and neither is in `DOWNTIME` itself.

### 1. With more than 64 neighbors at once, a fragmented notice never arrives
**Input.** Start col. Start 70 other huts, each with its own name, `--transfer-mru 4000` and col as its only `--neighbor`. Once they've connected, send col `UPLOAD all 1d 1048576` and that many bytes.

**Right answer.** Every hut lists the notice within seconds, as they do with 64 such huts (6 s), or with 70 at the default `--transfer-mru` (3 s). README.md says that a notice goes to every hut, recommends small fragments for brief links, and gives no limit on neighbors.

**What it did.** The post got `OK`. After five minutes with every link up, `NOTICES` said `OK 0` at all 70, and those sampled had 30 to 40% of the bytes. With 66 huts, 3 had it after two minutes. Col keeps sending fragments that were already acknowledged: 100 scripted neighbors took 189,568 transfers of a 100,000-byte notice in 30 s, where 2,600 would do, and only 9 got all of it.

### 2. A hut that holds nothing alive refuses new reports for minutes
**Input.** Run col with `--ignore-calendar --storage-mb 8`.
1. Send `POST lake 1d x` 20,000 times, and let lake take them, so that `CARGO` says `OK 0 0`.
2. Send `UPLOAD glen 2d 4000000` twice.
3. Restart, and send `DOWNTIME 3d`. Everything has now expired.
4. Send `UPLOAD all 1d 1000000` once a second.

**Right answer.** `OK` within seconds, as it is without step 1 (5 s). Nothing in the hut is alive, and README.md says that bundles that it has delivered take no room. Just after a long outage is when a warden most needs to post.

**What it did.** `ERR no_room` for 106 s, while `CARGO` went on counting the two expired reports. With the default storage, 100,000 deliveries and 67 such uploads, it was 509 s. The inbox does it too: with `col` for each destination, `INBOX` said `OK 0`, and `UPLOAD col 1d 1000000` got `ERR no_room` for 107 s.

### For the owner to decide
Each of these follows README.md or NOTES.md, was seen, and could hurt a user.
- **A correction doesn't reach a neighbor that already has the report.** Col restarted, and lake fetched the 12-hour "The pass is safe today" before the warden sent `DOWNTIME 3d`. Col dropped it. Lake, still connected, went on listing it as an hour old. A hut forwards as soon as it starts, so the ticket's own case ends this way whenever a link is up.
- **A figure that's too high loses reports for good.** `DOWNTIME 5d` and then `DOWNTIME 5h` each got `OK`, and a 2-day report was gone. The hut's own figure does it too: a 30-minute report was gone after an instant restart with `--ignore-calendar`, and `DOWNTIME 1m` got `OK` without bringing it back.
- **A bundle with no age block counts as new.** One created in 2000 with a lifetime of an hour was listed at 0 s.
- **Time in a socket buffer isn't counted.** A 3-second report that was sent to a hut paused for 8 s was listed at 0 s.
- **A forgotten report can be delivered twice.** After 100,000 later reports, a copy at age 0 of one that had been delivered and had expired was listed again.
- **An empty inbox can be full, and the warden can't see or free what fills it.** Posts to the hut itself got `ERR no_room` after 64 one-byte fragments of 4 MiB reports with 300-day lifetimes. They also did after 100,000 live reports had been deleted.
- **A full cargo keeps a fragmented notice from the warden.** A 10,000-byte notice in 4,000-byte fragments wasn't listed, though the inbox had room.
- **The first copy's hop count wins.** After a copy with one hop left, one with three was acknowledged and dropped. The next hut then refused the report.
- **A log that's cut short after a crash loses acknowledged reports.** The hut started with 10 of 20. Its log spoke only of incomplete lines, and the desk said nothing.

### What else was tried, with nothing found
All of it was through the built program.
- 284 random histories against a separate model: overlapping and empty pieces, copies of differing ages, notices with and without hops, deletes, kills and rising corrections.
- Two wardens raising and lowering the downtime of 8,000 notices while a third posted, with a kill each round. The ages always agreed afterward.
- The edges of TIME, lifetimes, numbers and line length, CRLF, control characters, a line or an upload cut short, and HTTP sent to the desk.
- 20,000 bundles with extreme or damaged fields, and then the largest and smallest corrections.
- A 4 MiB report in 1,024-byte transfers, 3,000 reads of one on a single connection, and ten minutes of silence with keepalives off.
- A disk that refused writes and then recovered, two huts on one folder, a folder reached through a link, and ten restarts in a row.

## 2027-01-07, second review, at e1d69ee
Two more bugs. The first loses acknowledged reports. This review looked at starts that fail, links that are slow or brief, and huts that are replaced.

### 1. Each start that fails ages every report, and `DOWNTIME` can't take it back
**Input.** Run col with `--ignore-calendar`.
1. Send `POST col 12h Soup` and `POST col 7d Rope`, and kill it.
2. Start it 15 times with a `--listen` address that the machine doesn't have yet, or whose port is in use. Each start says that it can't listen and exits with 1, and all 15 take 0.1 s. A supervisor that retries at boot, before the network is up, would do this.
3. Start it properly, and send `INBOX`, `DOWNTIME 1m` and `INBOX`.

**Right answer.** Both reports are listed at about 3,610 s, and then at about 70 s. That's what happens without step 2, and also when it's the `--desk` port that's in use. The hut was out of service once, and README.md says that the warden's figure counts as how long it was off.

**What it did.** Soup was gone, seconds after it was posted, and Rope was 57,760 s old. `DOWNTIME 1m` got `OK` and left Rope at 54,220 s. Without `--ignore-calendar`, each failed start added 10 s, so both were listed at 160 s.

### 2. On a brief link, what a full neighbor refuses keeps a report from reaching it
**Input.**
1. Run lake with `--storage-mb 1 --transfer-mru 4000`, and fill its cargo with uploads for glen, down to 1,000 bytes each. Let col take copies of them, and disconnect the two.
2. Send col `UPLOAD all 2d 2000` 40 times, and then `POST lake 2d Send the doctor`.
3. Let lake call col through a link that carries 4,000 bytes a second and drops each connection after 10 s.

**Right answer.** Lake, whose inbox has room, lists the report within a few contacts. With step 1's cargo left empty, it lists all 41 in 26 s, on the third contact. README.md says that a notice "that a neighbor refuses holds nothing up". NOTES.md says that one is offered again in five minutes, and that refused notices "can't take up a slow link".

**What it did.** After seven minutes and 14 contacts, lake had neither the report nor 22 of the notices. The link had carried 555 KB, where 88 KB would do, and lake listed only 18 notices. With 40 ordinary reports for tarn in place of the notices, lake's inbox stayed empty for the same 14 contacts. In both cases the report came only once the link was left up, after another 44 s or so.

### For the owner to decide
Each of these was seen, and could hurt a user.
- **A hut that's replaced under the same name misses what the old one acknowledged.** Lake took a notice and part of a 100,000-byte report, and was then started on an empty folder. It listed neither, though col was connected and still held the notice. Col let the report go, so nobody had it.
- **By default, one report that's too big for a contact blocks those behind it.** On the link above, at the default `--transfer-mru`, a 100,000-byte report and a one-line report behind it were both undelivered after six contacts. README.md advises a lower setting, which has to be made at the receiving hut.
- **A mistyped hut gets `OK`, and can't be taken back.** `POST All 2d hello` isn't a notice, and `POST Lake 2d hello` isn't for lake. Both stayed in the cargo, where the warden can neither list nor delete them.
- **A hut that's renamed doesn't list what it already holds for its new name.** After a restart from `--node Lake` to `--node lake`, a report for lake stayed in its cargo until the sender connected and sent it again.
- **Two huts that both call each other send everything twice.** A 1 MiB report took 2.16 MB of the link, against 1.08 MB when only one called.
- **The data folder can be four times what the hut holds.** At the default `--storage-mb`, with 512 MB held, it was 1,066 MB once full and reached 2,070 MB as reports were deleted and uploaded. README.md gives a figure only for memory.

### What else was tried, with nothing found
All of it was through the built program.
- Four meshes of six huts with mixed `--transfer-mru`, each with 12 wardens and about 3,000 posts, under pauses, or kills and `DOWNTIME`. Nothing was missing, extra or listed twice.
- 1 MB along a chain of five huts that each take 1,024-byte transfers, and steady links of 150, 300 and 1,200 bytes a second.
- 1,000 transfers sent without waiting and then a half-close, 1 MB in 4-byte segments, and desk commands sent without waiting.
- Reports that look like HTTP, TLS or desk commands, empty ones, and Unicode with direction marks.
- Data restored from an old copy, a folder removed while in use, and `--assumed-downtime` from `0s` to `100000d`.
- 900 uploads and deletes of 4 MiB, and a restart of a full hut (6 s).
