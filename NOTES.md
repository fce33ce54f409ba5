# Notes

## Open questions
- **Should loaders have a port of their own?** On one port, a loader looks like a reader until its first line is read, so a flood of new connections can now and then get it `ERR full`, against rule 13. A second port would change how the server is run, so the loader has to try again.

## Rules that must always hold
1. A corrected precinct replaces its earlier report exactly once, however often, late or concurrently it's sent. Every new report has a higher version than any that its precinct ever had, so retrying an earlier request never takes it out or replaces it.
2. A region's totals equal the sums of its precincts' reports.
3. While I keep a count pinned, its vote totals, party seats and named winners agree on every page, and never change.
4. Seats go to the highest averages, compared exactly and by the declared tie rule, and then to each party's candidates with the most personal votes.
5. Assumed, guessed and projected votes never enter the published count, or anyone else's scenario.
6. A report or a withdrawal that was confirmed is never lost, and only a loader can make one.
7. No single report can leave a precinct impossible to correct.
8. No loader's token is under 16 bytes.
9. If the extra votes put no other party under a threshold, assuming `challenger-needs` for the challenger's party unseats that winner and elects the named challenger, and fewer list votes there for any one other party don't unseat them.
10. My scenario counts each precinct at most once: by its report, else my guess, else the projection. Once all have reported, only `ASSUME` adds anything.
11. While I keep a count pinned, later reports and withdrawals never change my scenario's pages.
12. A withdrawal takes out exactly that precinct's votes, and leaves it unreported, even if it had been corrected.
13. However many readers there are, and whatever they ask, a loader can sign in and have valid reports saved.
14. A reader who has been answered is never cut off because of what other readers ask.

## Other rules
- The election file declares the method and the tie rule. There's no drawing of lots.
- A party has to reach both thresholds, and exactly reaching one is enough. Seats are awarded in each region, with no national levelling seats.
- A scenario belongs to one connection, and ends with it. It can't be saved or shared.
- Only loaders sign in. Anyone who can connect may read and make a scenario.
- A short token stops the server before it listens or makes a data folder. The message gives the least length, and never a token.
- A data folder holds one election. After its first report, any change to the election file but its layout stops the server from starting, even a corrected name.
- A candidate stands in one region, on one list. Parties and candidates can't share an id.
- A party with no votes in a region wins nothing there, even with no threshold.
- A party wins no more seats than it has candidates. Its other seats go to the next averages, or stay empty if there are none.
- A report's version is 1 or more, and may skip numbers. Any loader may report for any precinct.
- A repeated report makes no new count, and its reply names the count that it first entered. Once it's been replaced, it's `stale`.
- A refusal isn't remembered. A refused request that's sent again is tested against the precinct as it is by then.
- A withdrawn report stays in the counts before its withdrawal, where anyone can still pin and read it. Withdrawing every report doesn't free the data folder for another election.
- Count 0 has no reports. Every count is kept for good, so the data folder grows by a report or a withdrawal and its region's totals each time.
- A report may have 1,000,000,000 votes in all, and a scenario that many in each region. Assumed votes can't be negative.
- `PIN` keeps the scenario, which then adds to the new count. An analyst has to `CLEAR` assumed votes that have since been reported.
- A guess is kept after its precinct reports, and may be made for one that already has. It counts toward both limits even while it's unused, and one with no votes counts among the 1,000. Only `CLEAR` drops it.
- The limits on guesses are tested without the guess that's being replaced, which stays if the new one is refused. A bad precinct or bad votes are named before `ERR too-many-guesses`.
- A baseline's votes are whole numbers, 0 or more. A precinct may have none at all, but can't name a party that has no list there, even with 0.
- A baseline file that can't be read stops the server with code 1, as an election file does.
- The baseline isn't saved. After a start with another one, the same count projects differently.
- The limit of 1,000,000,000 projected votes is for each party in each region.
- `SOURCES` has rows only for the parties that have a list in that region.
- `rival-needs` compares just those two candidates. The same votes may also move a threshold or win their party another seat, which `ASSUME` and `CHANGES` will show.
- Someone who wins both with and without the scenario keeps their seat, even if its number changes. In each region, `CHANGES` lists swaps within a party first, and pairs the other losers and gainers in the order of their awards.
- The server closes a connection after an unknown command (a blank line is one), a wrong token, `ERR try-later`, a line over 256 KiB, or 15 idle minutes.
- A connection whose first line isn't `AUTH` and a token takes a reader's place until it ends, even if it signs in later. If there's none left, it gets `ERR full` and is closed. Nobody who has been answered is dropped to make room.
