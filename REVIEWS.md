# Reviews

## 2027-01-08, at f34d8ed
I found no wrong total, seat or winner. There's one bug under load, and two small ones.

### Bugs, worst first
1. **When many analysts project at once, some are cut off and lose their scenarios.**
   - Input: run with `STET_MEMORY=1G`. The election has 1,000 regions, each with 1,000 seats, 500 precincts and 50 lists of one candidate, and no thresholds. The baseline gives each precinct 10 of those parties (66 MB). Report one precinct in each region, with votes for every candidate. Connect 126 readers, which is as many as it lets in. Each sends `PIN`, `PROJECT on`, and `ASSUME region p0=5` for every region. Then all at once send `WHATIF AWARDS` three times, each waiting for its replies.
   - Right answer: they all get their pages, however slowly. README.md says that the server takes as many connections as fit in its memory, and that a crowd of readers doesn't use it up. NOTES.md says that nobody who has been answered is dropped to make room.
   - What it did: in four runs of four, 21 to 23 connections were reset with no reply, so their pins and scenarios were gone. The log has `task stopped: Memory`. The runs took about 30 s. Without `PROJECT on`, all 126 were answered in 2 s.
   - Also seen: with all 50 parties in each precinct's baseline and no `ASSUME` at all (20 of 126), with that baseline at `STET_MEMORY=2G` (23 of 251), and in 10 regions of 200 lists at `512M` (20 of 91). One request from each reader often gets through. A loader who reported throughout was never refused.
2. **A withdrawn report whose version is 10,000,000,000,000 or more can't be put back as README.md says.** A time in milliseconds is too low to cause this.
   - Input: in the example, send `REPORT n2 10000000000000 dev=2`, `WITHDRAW n2 10000000000000` and `REPORT n2 10000000000001 dev=2`.
   - Right answer: README.md says "To put a withdrawn report back, send it with a higher version", so `added`. Its limit on jumps says otherwise, so one of the two has to give.
   - What it did: `ERR version-jump 0`. The withdrawn version gets `ERR stale 10000000000000`, which also points to a higher one. Version 1 gets in.
3. **README.md promises too many connections in the largest election.** It says 190 for each GB, less an eighth for loaders, so about 166 readers. With bug 1's election and `STET_MEMORY=1G`, the 127th reader gets `ERR full`.

### For the owner to decide
README.md or NOTES.md names the first three. I saw each one.
- **A seat can look safe when a few votes would take it.** After README.md's two example reports, Gus Holt's seat in `AWARDS south` has `challenger=none`. But `ASSUME south wren=41` unseats him, by putting otter under the threshold. Nothing in the row warns of that. Should the margin allow for it, or the row say so?
- **A late copy of `WITHDRAW` takes out a good report.** Send `REPORT n2 1 dev=900`, `WITHDRAW n2 1`, `REPORT n2 1 dev=600`, and that `WITHDRAW` again. The 600 votes leave the count.
- **A late mistaken report gets in after a withdrawal, even one that was already refused.** Send `REPORT n3 2 ada=5`, `REPORT n3 1 ada=500` (`ERR stale 2`), `WITHDRAW n3 2`, and version 1 again. It's `added`. Requiring a higher version after a withdrawal would close this gap and the one above.
- **After a kill, a log that's been cut short by hand is served as an earlier count.** With 30,000 confirmed reports and data/state.1 cut in half, the server started at count 15,452, and logged only that 7 bytes were removed. After a clean stop, the same cut gets exit code 4. This is the store library's way of starting, so I don't count it as a bug. A careless copy of a live folder could cause it, and README.md says nothing on backups.

### What I tried
- A model of my own in exact fractions, on 859 random elections of 120 steps each: ties, thresholds, short lists, corrections, withdrawals, retries, old pins, guesses, projections, paging, challengers' margins and restarts. Everything agreed.
- Six loaders and four analysts racing through 25 kills and stops. All 11,140 confirmed changes were kept, none twice, and 5,057 pinned pages read the same afterwards.
- Strangers, odd numbers and text in requests, a line cut short, odd forms of `LOADERS`, names in several scripts, and malformed election and baseline files. A loader got in while refused readers kept reconnecting.
- Each data file removed, emptied, cut in half or with a bit flipped; the log and the folder replaced while in use; a second server, also through a link; and a folder from before projections.
- 500,000 precincts in 1, 10 and 1,000 regions, with up to 500,000 reports and 23,810 withdrawals. For one reader, no listing took over 0.6 s.
