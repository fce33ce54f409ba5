# Reviews

## 2027-01-08, at f34d8ed
I found no wrong total, seat or winner. There's one bug under load, and two small ones.

### Bugs, worst first
1. **When many analysts project at once, some are cut off and lose their scenarios.**
   - Input: run with `STET_MEMORY=1G`. The election has 1,000 regions, each with 1,000 seats, 500 precincts and 50 lists of one candidate, and no thresholds. The baseline gives each precinct 10 of those parties (66 MB). Report one precinct in each region, with votes for every candidate. Connect 126 readers, which is as many as it lets in. Each sends `PIN`, `PROJECT on`, and `ASSUME region p0=5` for every region. Then all at once send `WHATIF AWARDS` three times, each waiting for its replies.
   - Right answer: they all get their pages, however slowly. README.md says that the server takes as many connections as fit in its memory, and that a crowd of readers doesn't use it up. NOTES.md says that nobody who has been answered is dropped to make room.
   - What it did: in four runs of four, 21 to 23 connections were reset with no reply, so their pins and scenarios were gone. The log has `task stopped: Memory`. The runs took about 30 s. Without `PROJECT on`, all 126 were answered in 2 s.
   - Also seen: with all 50 parties in each precinct's baseline and no `ASSUME` at all (20 of 126), with that baseline at `STET_MEMORY=2G` (23 of 251), and in 10 regions of 200 lists at `512M` (20 of 91). One request from each reader often gets through. A loader who reported throughout was never refused.
2. **A withdrawn report whose version is 10,000,000,000,000 or more can't be put back as README.md says.** A time in milliseconds is too low to cause this.
   - Input: in the example, send `REPORT n2 10000000000000 dev=2`, `WITHDRAW n2 10000000000000` and `REPORT n2 10000000000001 dev=2`.
   - Right answer: README.md says "To put a withdrawn report back, send it with a higher version", so `added`. Its limit on jumps says otherwise, so one of the two has to give.
   - What it did: `ERR version-jump 0`. The withdrawn version gets `ERR stale 10000000000000`, which also points to a higher one. Version 1 gets in.
3. **README.md promises too many connections in the largest election.** It says 190 for each GB, less an eighth for loaders, so about 166 readers. With bug 1's election and `STET_MEMORY=1G`, the 127th reader gets `ERR full`.

### For the owner to decide
README.md or NOTES.md names the first three. I saw each one.
- **A seat can look safe when a few votes would take it.** After README.md's two example reports, Gus Holt's seat in `AWARDS south` has `challenger=none`. But `ASSUME south wren=41` unseats him, by putting otter under the threshold. Nothing in the row warns of that. Should the margin allow for it, or the row say so?
- **A late copy of `WITHDRAW` takes out a good report.** Send `REPORT n2 1 dev=900`, `WITHDRAW n2 1`, `REPORT n2 1 dev=600`, and that `WITHDRAW` again. The 600 votes leave the count.
- **A late mistaken report gets in after a withdrawal, even one that was already refused.** Send `REPORT n3 2 ada=5`, `REPORT n3 1 ada=500` (`ERR stale 2`), `WITHDRAW n3 2`, and version 1 again. It's `added`. Requiring a higher version after a withdrawal would close this gap and the one above.
- **After a kill, a log that's been cut short by hand is served as an earlier count.** With 30,000 confirmed reports and data/state.1 cut in half, the server started at count 15,452, and logged only that 7 bytes were removed. After a clean stop, the same cut gets exit code 4. This is the store library's way of starting, so I don't count it as a bug. A careless copy of a live folder could cause it, and README.md says nothing on backups.

### What I tried
- A model of my own in exact fractions, on 859 random elections of 120 steps each: ties, thresholds, short lists, corrections, withdrawals, retries, old pins, guesses, projections, paging, challengers' margins and restarts. Everything agreed.
- Six loaders and four analysts racing through 25 kills and stops. All 11,140 confirmed changes were kept, none twice, and 5,057 pinned pages read the same afterwards.
- Strangers, odd numbers and text in requests, a line cut short, odd forms of `LOADERS`, names in several scripts, and malformed election and baseline files. A loader got in while refused readers kept reconnecting.
- Each data file removed, emptied, cut in half or with a bit flipped; the log and the folder replaced while in use; a second server, also through a link; and a folder from before projections.
- 500,000 precincts in 1, 10 and 1,000 regions, with up to 500,000 reports and 23,810 withdrawals. For one reader, no listing took over 0.6 s.

## 2027-01-08, a second review, at e2ee96f
The code hasn't changed since the review above, so I looked where it didn't. I found no wrong total, seat or winner, and no lost report. Readers can hold up the count in two ways.

### Bugs, worst first
1. **A crowd of busy readers takes the loaders' places, so a loader can't sign in.**
   - Input: run with `STET_MEMORY=1G`, which gives 192 places. The election has 1,000 regions, each with 5 seats, 100 precincts and 10 lists of 5 candidates, and no thresholds. Report 25 precincts in each region. Connect 200 readers. For 40 s, each sends `PIN` and `PARTIES` by turns, waits for each reply, and hangs up if it's refused. After the first second, a loader connects once a second, and its first line is `AUTH` and a good token.
   - Right answer: the loader gets `OK`, however slowly, and 32 readers get `ERR full`. README.md says that an eighth of the places are kept for such loaders, and that a crowd of readers doesn't shut one out.
   - What it did: the loader got `ERR full` on all 39 tries, in three runs of three, even when the readers arrived 20 ms apart. Only 8 readers were refused. In a run of 60 s with 280 readers who sent just `PIN`, it was refused on all 2,101 tries. A loader who was already signed in went on reporting.
   - Also seen: when each reader makes a new connection for each page (38 of 39 tries, and 25 of 29). That also did it in 30 regions of 1,000 precincts, with 25,000 reports in, and 400 readers who asked for `PRECINCTS r0 limit=1000` (13 of 16). With 150 or 180 readers in the first election, the loader always got in.
2. **When file descriptors limit the connections, idle readers can get valid reports refused.** It takes a low `ulimit -n`, or a very large count.
   - Input: set both the hard and the soft `ulimit -n` to 256. The election has 10 regions, each with 2,000 precincts and 200 lists of 25 candidates. Four loaders sign in. Readers connect, send `PIN` and stay silent, until one gets `ERR full`, which leaves 140. The loaders report every precinct, with up to 99,999 votes at random for each candidate, and then keep sending higher versions.
   - Right answer: every report is saved. README.md says that the server takes as many connections as fit in its file descriptors, and that a crowd of readers doesn't shut out a loader. With the same limit and no readers, it saved all of 60,000 reports in 102 s.
   - What it did: after 25,066 reports (1.1 GB), all four loaders got `ERR unavailable`. In a second run, which went on for 200 s, that happened 39 times. The log says that the limit on open files was reached. A retry sometimes gets in, and the totals were right where I checked them.
   - Also seen: with a limit of 128, after about 13,000 reports, where a reply took up to 10 s. With 1,024 it took about 419,000 (17 GB).

### For the owner to decide
- **A few busy readers can leave the others with no reply at all.** With bug 1's input and no `STET_MEMORY`, there's room for everyone, and the loader got in. But 161 of the 200 readers waited over 20 s for their first `PIN`, and some until the rest had stopped. Alone it takes 10 ms. Under other crowds a new loader waited up to 17 s. The server library holds off new callers in this way, so I don't count it as a bug. Should all readers share the delay?
- **A precinct's real report is called `stale` when it's sent again after a mistake.** Send the real `REPORT n2 1 dev=600`, the mistaken `REPORT n2 2 ada=900`, `WITHDRAW n2 2`, and the real one again. It gets `ERR stale 2`, and n2 stays unreported. README.md and NOTES.md's first question name this. But the same reply otherwise means that a newer report is in, so a loader's script that ignores it leaves 600 votes out. Should this refusal have a word of its own?

### What I tried
- Loaders signing in and reporting beside 8 to 1,000 readers who never pause, in three shapes of election, with `PIN`, `PRECINCTS`, `AWARDS`, `GUESSES` and projections.
- 30,000 reports on the longest ballot at `STET_MEMORY=128M` and `256M`, and then a kill. The totals were right.
- Writes that fail, by a limit on file size that I then lifted. The 258 refused reports weren't counted, and their retries were counted once.
- Ten handovers by `STET_TAKE_OVER`, half of them kills, while four loaders reported and withdrew. No count's number was given twice among 103,907, and the 3,000 that I read back were right. A successor with another election file exits with code 2.
- Going forward, back and forward again from the builds before projections and before withdrawals. They refuse a folder with a withdrawal, and otherwise lose nothing. I also interrupted the first start on an old folder 24 times.
- 20,000 reports piped in without waiting, a closed sending side, a stop partway, a blank line, a byte-order mark and a line that's too long. A scenario lasted through 880 idle seconds, and its connection was closed by 920.
- The largest numbers: 499,999 precincts of 1,000,000,000 votes, 1,000 seats by Sainte-Laguë, a threshold whose `of` is 2^56, and a projection and an assumption at their limits.
- Both limits on guesses at once, names made of quotes and backslashes, an election file with its keys reordered, and baselines with escapes, odd spacing or a byte-order mark.
