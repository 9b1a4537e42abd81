# Notes

## Open questions
- **How old is a bundle that has a creation time but no age block?** Only an accurate clock could tell, and a hut doesn't assume one. It takes such a bundle as new when it arrives, and adds an age block. So one that ran out before it reached the first hut can still be delivered. The other choice was to refuse everything from such nodes.
- **When is a report "delivered"?** Here, when it enters the inbox. A warden may read it again until it's deleted. It also leaves the inbox when it expires, even unread, so that nobody acts on stale news.

## Rules that must always hold
1. An expired report is never forwarded or delivered.
2. A report leaves a hut as old as it arrived, plus the time that it was held.
3. A restart never makes a report younger.
4. A report is delivered only when every byte is present, and reads as it was written, however its pieces overlap or repeat.
5. No report is delivered twice.
6. A transfer's final acknowledgment means that it's safely on disk.
7. A hut keeps a report for another hut until that hut has acknowledged it, or it expires.
