# Notes

## Rules that must always hold
1. A corrected precinct replaces its earlier report exactly once, however often, late or concurrently it's sent. Every new report has a higher version than any that its precinct ever had, so retrying an earlier request never takes it out or replaces it.
2. A region's totals equal the sums of its precincts' reports.
3. While I keep a count pinned, its vote totals, party seats and named winners agree on every page, and never change. Nor do later reports and withdrawals change my scenario's pages.
4. Seats go to the highest averages, compared exactly and by the declared tie rule, and then to each party's candidates with the most personal votes.
5. Assumed, guessed and projected votes never enter the published count, or anyone else's scenario.
6. A report or a withdrawal that was confirmed is never lost, and only a loader can make one.
7. No single report can leave a precinct impossible to correct.
8. No loader's token is under 16 bytes.
9. If the extra votes put no other party under a threshold, assuming `challenger-needs` for the challenger's party unseats that winner and elects the named challenger, and fewer list votes there for any one other party don't unseat them.
10. My scenario counts each precinct at most once: by its report, else my guess, else the projection. Once all have reported, only `ASSUME` adds anything.
11. A withdrawal takes out exactly that precinct's votes, and leaves it unreported, even if it had been corrected.
12. A reader who has been answered is never cut off because of what other readers ask, and nobody who has been answered is dropped to make room.
13. However many readers there are, and whatever they ask, a loader can sign in and have valid reports saved. This has one limit, since the server has one port: in a flood of new connections, a loader may get `ERR full` and have to try again.

## Other rules
### Starting
- A short token, or an election file or a baseline that can't be used, stops the server before it listens or makes a data folder. If a file can't be read, the server names it and exits with code 1. The message about a short token gives the least length, and never a token.
- A data folder holds one election. After its first report, any change to the election file but its layout stops the server from starting, even a corrected name. Withdrawing every report doesn't free the folder.
- A candidate stands in one region, on one list. Parties and candidates can't share an id.
- A baseline's votes are whole numbers, 0 or more, and a precinct may have none at all. A party with no list there is refused even with 0 votes.

### Connections
- Only loaders sign in. Anyone who can connect may read and make a scenario.
- A connection whose first line isn't `AUTH` and a token takes a reader's place until it ends, even if it signs in later. If there's none left, it gets `ERR full` and is closed. Signing in late keeps its pin and scenario.
- A line may end with a carriage return and a line feed. Commands are in upper case.
- The server closes a connection after an unknown command (a blank line is one), a wrong token, `ERR try-later`, a line over 256 KiB, or 15 idle minutes.

### Reports and counts
- A report's version is 1 or more, and may skip numbers. Any loader may report for any precinct.
- A report may have 1,000,000,000 votes in all.
- A repeated report makes no new count, and its reply names the count that it first entered. Once it's been replaced, it's `stale`.
- A refusal isn't remembered. A refused request that's sent again is tested against the precinct as it is by then.
- Count 0 has no reports, and can be pinned like any other.

### Seats
- Seats are awarded in each region. There are no national levelling seats, and there's no drawing of lots.
- Exactly reaching a threshold is enough. A party with no votes in a region wins nothing there, even with no threshold.
- A party wins no more seats than it has candidates. Its other seats go to the next averages, or stay empty if there are none.
- `rival-needs` compares just those two candidates. The same votes may also move a threshold or win their party another seat, which `ASSUME` and `CHANGES` will show.

### Scenarios
- A scenario belongs to one connection, and ends with it. It can't be saved or shared.
- Assumed votes can't be negative.
- `PIN` keeps the scenario, which then adds to the new count. An analyst has to `CLEAR` assumed votes that have since been reported.
- A guess is kept after its precinct reports, and may be made for one that already has. It counts toward both limits even while it's unused, and one with no votes counts among the 1,000. Only `CLEAR` drops it.
- The limits on guesses are tested without the guess that's being replaced, which stays if the new one is refused. A bad precinct or bad votes are named before `ERR too-many-guesses`.
- `SOURCES` has rows only for the parties that have a list in that region.
- Someone who wins both with and without the scenario keeps their seat, even if its number changes. In each region, `CHANGES` lists swaps within a party first, and pairs the other losers and gainers in the order of their awards.
