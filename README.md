# Election seat projection views

This server turns an election's precinct reports into vote totals, party seats and named winners. It's for an election site whose pages have to agree with each other while results are still arriving. It awards each region's seats to parties by highest averages, and fills them with the candidates who have the most personal votes. Clients talk to it in lines of text, over TCP.

- A *loader* signs in, and sends each precinct's report. It can also correct a report, or withdraw it.
- A *count* is the published result at one moment, with every report that was in by then. Each new report, correction or withdrawal makes a new count with the next number, and a count never changes.
- A *reader* chooses a count, which is called *pinning* it. All its pages then come from that count, whatever arrives later.
- An *analyst* is a reader who builds a private *scenario*, to see which seats would change hands. A scenario can *assume* extra votes in a region, *guess* a precinct's result, and *project* the other unreported precincts from a *baseline* of their usual votes. None of that enters the published count.

## Running it
Build the server, and start it on the example election:

    stet build
    LOADERS=desk:change-this-made-up-token tmp/main --listen 127.0.0.1:7400 --election example/election.json --baseline example/baseline.json --data data

Connect with any line client, such as `nc 127.0.0.1 7400`. The rest of this example uses that one connection, and `>` marks what you send. First sign in as a loader, and send version 1 of two precincts' reports. Each number is the votes for a party's list, such as heron, or for a candidate, such as ada.

    > AUTH change-this-made-up-token
    OK
    > REPORT n1 1 heron=100 ada=150 ben=250 dev=200 eli=100 fay=90
    OK count=1 report=added
    > REPORT s1 1 gus=40 hana=20 ivo=50
    OK count=2 report=added

Pin the latest count. Then read the parties' seats, and see who won the north's third seat.

    > PIN
    OK count=2
    > PARTIES
    OK count=2 view=published rows=3 of=3 next=none
    party=heron name="Heron Alliance" votes=500 seats=2
    party=otter name="Otter Union" votes=360 seats=2
    party=wren name="Wren List" votes=140 seats=1
    > AWARDS north skip=2
    OK count=2 view=published rows=1 of=3 next=none
    region=north seat=3 winner=heron/ada winner-name="Ada Quill" average=500/2 challenger=wren/fay challenger-name="Fay Thorn" challenger-average=90/1 challenger-needs=161 rival=heron/cleo rival-name="Cleo Reed" rival-needs=151

Wren needs 161 more votes to take that seat. Assume that it gets them.

    > ASSUME north wren=161
    OK
    > CHANGES
    OK count=2 view=scenario rows=1 of=1 next=none
    region=north from=heron/ada from-name="Ada Quill" to=wren/fay to-name="Fay Thorn"

Now start a new scenario. Guess the result of precinct n2, and project the others that haven't reported.

    > CLEAR
    OK
    > GUESS n2 cleo=700 otter=100
    OK
    > PROJECT on
    OK
    > SOURCES north
    OK count=2 view=scenario rows=3 of=3 next=none
    party=heron counted=500 guessed=700 projected=128 assumed=0 votes=1328
    party=otter counted=300 guessed=100 projected=300 assumed=0 votes=700
    party=wren counted=90 guessed=0 projected=50 assumed=0 votes=140
    > CHANGES north
    OK count=2 view=scenario rows=1 of=1 next=none
    region=north from=heron/ada from-name="Ada Quill" to=heron/cleo to-name="Cleo Reed"

Stop the server with Ctrl-C. The counts stay in the folder `data`, so remove it before you run the example again.

## The election file
The election file names the parties, and each region's seats, precincts and lists of candidates. [example/election.json](example/election.json) shows every field, and all are required. If the file has a mistake, the server names it and exits with code 2.
- `method` is `dhondt` (divisors 1, 2, 3…) or `sainte_lague` (1, 3, 5…).
- `tie_rule` settles equal averages. `ballot_order` favors the list that comes first in the region. `most_votes` favors the party with more votes there, and then goes by ballot order. Candidates with equal votes go in their list's order.
- A threshold is a fraction of all votes. To win seats in a region, a party has to reach both that region's `threshold` and the `national_threshold`.

There may be 200 parties, 1,000 regions, 500,000 precincts and 50,000 candidates. A region may have 1,000 seats and 5,000 candidates. Below, the *longest ballot* is one with all 200 parties and 5,000 candidates.

## Requests
A request is one line. A *choice* is the id of a party or of a candidate, whose votes count for their party too.

| Request | What it does |
|-|-|
| `AUTH token` | Signs in as a loader. The token is the rest of the line. |
| `REPORT precinct version choice=votes…` | Commits a precinct's whole report, in which a choice that's left out has no votes. A higher version replaces the earlier one. A version may be at most 10,000,000,000,000 above the highest that the precinct has ever had, or above 0 if it has had none, so a time in milliseconds will do. The reply comes once it's on disk, and says `added`, `replaced` or `repeated`. |
| `WITHDRAW precinct version` | Takes back the precinct's present report, which must have that version. The reply comes once that's on disk, and says `withdrawn`. It's for loaders, and needs no pin. |
| `PIN [count]` | Pins the latest count, or any earlier one. Each new report or withdrawal makes a count. A site keeps its pages consistent by pinning the same number on each connection. |
| `ASSUME region choice=votes…` | Adds votes to this connection's scenario. |
| `GUESS precinct choice=votes…` | Sets the scenario's whole result for one precinct, replacing any earlier guess. It's checked like a report, and used only while that precinct is unreported in the pinned count. Over 1,000 guesses, or 10,000 non-zero numbers among them, gets `ERR too-many-guesses`. |
| `PROJECT on`, `PROJECT off` | Says whether the scenario projects the precincts that are neither reported nor guessed. It starts off. Without a baseline, `on` gets `ERR no-baseline`. |
| `CLEAR` | Drops the assumed votes and the guesses, and turns projection off. |

### Listings
The other requests are listings, which need a pin. Each can end with `skip=N` and `limit=N` (100 by default, 1,000 at most). The reply's first line has the number of `rows` that follow, the size `of` the whole list, and the `skip` for the `next` page. Names are JSON strings.

| Listing | A row for each |
|-|-|
| `REGIONS` | region, with its precincts reported, seats filled and votes |
| `PARTIES [region]` | party, with its votes and seats |
| `CANDIDATES region` | candidate, by party and then by personal votes, with the seat that they won |
| `AWARDS [region]` | seat, in the order awarded, with its winner and who came nearest |
| `WHATIF` and any of those four | the same, with the scenario's votes added |
| `CHANGES [region]` | seat that changes hands in the scenario |
| `ASSUMED` | choice that has assumed votes |
| `GUESSES` | guess, in the election file's order, with its votes and whether it's `used` |
| `SOURCES region` | party, in ballot order, with its `counted`, `guessed`, `projected` and `assumed` votes, and their sum |
| `PRECINCTS region` | precinct, with its version (0 if it has no report) and votes |
| `PRECINCT precinct` | choice in that precinct's report |

### Challengers and rivals
A seat's `challenger` is from the other party that needs the fewest extra list votes in that region to reach both thresholds and leave the winner with no seat. `challenger-needs` is that number, and equal needs go by ballot order. A party that couldn't do it with 1,000,000,000 votes is left out. As its votes grow, a party takes any empty seats, and then other parties' seats from the last awarded upward. `challenger` names its candidate who would take this one, and `challenger-average` is its present votes over that candidate's divisor.

That margin has a limit: all other parties are taken to qualify, or not, as they do now, even where the extra votes would push one under a threshold. In the example, otter is shown as needing 40 for Ivo Hedge's seat, though 16 would put wren under the south's threshold. `ASSUME` and `CHANGES` show the whole effect. `WHATIF AWARDS` may also show a need that `ASSUME` has no room for, since a scenario holds at most 1,000,000,000 assumed votes in a region.

A seat's `rival` is the first unelected candidate of the winner's own party, and `rival-needs` is the fewest extra personal votes that would rank them above the winner. A challenger or a rival can be `none`.

### Refusals
A refusal is `ERR` and a word, sometimes with a detail, and changes nothing. src/rejection.stet lists them. `ERR stale N` means that a newer report is in, with version N, and `ERR conflict` that this version is in with other numbers. Failing those, `ERR withdrawn N` means that the version has to be above N, the highest that the precinct ever had withdrawn. `ERR version-jump N` means that it's too far above N, the higher of that one and the present one, or 0. `ERR unavailable` means that the store failed and saved nothing. After `ERR unconfirmed` or no reply, a report may have been saved. Sending it again is always safe.

Versions end at 9223372036854775807, and a precinct that has that one can't be corrected. Withdrawing it doesn't help: the precinct can then never report again. It takes 922,338 reports for one precinct to get there.

### A report sent by mistake
**Withdraw a mistaken report. Don't empty it.** An empty report says that nobody voted there, so it counts as reported, sets a projection's pace and overrides any guess.

After `WITHDRAW`, the precinct is listed and projected as unreported, with `version=0`, even if its report had been corrected. Earlier counts don't change. A precinct with no report gets `ERR not-reported`, and any version but the present one gets `ERR wrong-version N`, where N is the present one.

The precinct's next report needs a higher version than the one that was withdrawn, whatever its numbers. Any other gets `ERR withdrawn N` and isn't counted, so to put the real result in, send it with a version above N.

After `ERR unconfirmed` or no reply, a withdrawal may have been saved. Sending it again is safe, since no later report can have that version.

Each later report for that precinct looks up its withdrawn versions, while other loaders wait. By hand, on the longest ballot, that took 30 ms for 1,000 withdrawals.

## Projections
**A projection is an estimate, and it's unsteady while few precincts are in.** One unusual precinct can set a party's pace for the whole nation.

A scenario counts each precinct at most once: by its report, else by its guess, else by the projection. Assumed votes go on top. For each party in each region:
- Its *pace* is its published votes there, over its baseline votes in that region's reported precincts. If that divisor is 0, it's the same ratio for the nation, and if that one's is 0 too, it's 1. An emptied report counts as reported. Guessed and assumed votes never affect the pace.
- Its projected votes are its baseline votes in the precincts that are neither reported nor guessed, times its pace, rounded down once, up to 1,000,000,000.
- Each candidate gets the same fraction of those as they have of its published votes there, rounded down. The rest are list votes.

`reported`, `ASSUMED` and `ASSUME`'s limit ignore guessed and projected votes.

`PIN` does no work for any of this. A listing with a guess or a projection first reads which precincts have reported since anyone last asked for one, which takes about a second for each million reports, counting corrections and withdrawals. By hand, the rest took about 0.25 s with 500,000 precincts and 200 parties in each one's baseline.

### The baseline
`--baseline FILE` is optional, and only `PROJECT on` needs it. It gives every precinct's usual votes by party, as [example/baseline.json](example/baseline.json) does. A party that's left out has none. It isn't saved, so the file may change between starts on the same data folder, and the same count then projects differently. The server names the problem and exits with code 2 if the file:
- is malformed, or lacks a precinct;
- has an unknown or repeated precinct or party, or a party with no list there;
- gives a precinct over 1,000,000,000 votes;
- gives some list no votes in its whole region. A new party needs an estimate.

## Operating the server
### Tokens
`LOADERS` lists `name:token` pairs, with commas between them, or is a JSON object such as `{"TOKEN":"name"}`. If any token is under 16 bytes, the server exits with code 2. Make tokens at random, since attempts to guess one from a local or private address aren't slowed down. There's no TLS, so keep the server on a trusted network.

### The data folder
The server keeps every count in the folder that `--data` names, which is `data` by default. It exits with code 3 if another server is using that folder, and with code 4 if it finds the folder damaged.

**Stop the server before you copy its data folder.** Use Ctrl-C or SIGTERM, and don't kill it. After a kill, a folder whose log was cut short isn't refused, but opens at an earlier count. In one trial, it opened at count 1,643 of 3,000. A copy of a running server's folder can be cut short in that way.

### How many readers fit
The server takes as many connections as fit in a quarter of its limit on open files and in half its memory, which is `STET_MEMORY` if that's set. It takes fewer where they, the election and the baseline would together fill about two thirds of it. An eighth of the connections are kept for loaders whose first line is `AUTH`, and any more readers get `ERR full`. One client may take all the readers' places, since a site's readers often share one address.

| With 1 GB, and enough open files | Readers | Kept for loaders |
|-|-:|-:|
| The example | about 350 | 49 |
| The largest election: 500,000 precincts, and 50,000 lists of one candidate | about 125 | 17 |
| The same, with a baseline of 50 parties in each precinct | about 90 | 13 |

The baseline takes about 10 bytes of memory for each non-zero number, and twice the file's size as well while it's being read.

Under load, pins, published listings and scenarios' listings each wait their turn, in the order they came. Signing in, reports and withdrawals don't wait for them. A new connection takes a place until its first line is read, so a flood of thousands of connections a second can now and then get a loader `ERR full`. It should try again, and stay connected.

### The limit on open files
**A large count needs `ulimit -n` of at least 1,024, and 4,096 is safer.** It's the hard limit that matters. The store has three quarters of it, and by hand it needed about 120 files, and 20 more for each GB in the data folder. If it runs out, reports get `ERR unavailable`. On the longest ballot, each report, correction or withdrawal adds up to about 42 KB.

| `ulimit -n` | Data folder | Reports on the longest ballot | Readers, at most |
|-:|-:|-:|-:|
| 256 | 3 GB | 70,000 | 42 |
| 1,024 | 30 GB | 700,000 | 168 |
| 4,096 | 140 GB | 3,000,000 | 840 |

The last two rows' sizes are worked out from a run of 440,000 reports, which took 18 GB and 453 files.

### Data folders from older builds
They open with every count unchanged, and new reports follow today's rules.
- A folder from before jumps in versions were limited may already have a precinct at the last version, which can't be corrected.
- A folder from before projections is indexed at its first start. That took about 25 s for 450,000 reports on the longest ballot.
- Reports in a folder from before withdrawals can be withdrawn too. Once one is, builds from before withdrawals refuse the folder.
- Older builds let a precinct start again from version 1 after a withdrawal. Where the present report already reuses a withdrawn version, a late `WITHDRAW` can still take it out, until it's replaced.

## Finding your way in the code
src/admission.stet lets a connection in, src/talk.stet reads its lines, and src/protocol.stet parses them. To follow one request and what's proved of it, start in src/session.stet.

| To see how | Read |
|-|-|
| Reports and withdrawals are saved | src/loading.stet and src/state.stet |
| Votes become seats and winners | src/outcomes.stet |
| A count is pinned and listed | src/counts.stet and src/views.stet |
| A scenario is changed, added up and listed | src/scenario.stet, src/scenario_totals.stet and src/scenario_listings.stet |
| `PROJECT` estimates votes | src/projection.stet |

`stet prove --thorough` checks the proofs. `stet test --thorough --scripts` runs the .tests files in src/, and the scripts in test/, which use the built server.

## What's proved, and what's only tested
It's proved that a region's totals are the sums of its precincts' reports, that a correction counts once, that seats and winners follow the rules, and that a scenario can't change the published count. Parsing, the text of replies, the steps that join up a projection, and behavior under crashes and crowds are only tested. The lists below give the details.

### Proved
The proofs cover these parts of the way from a parsed request to the numbers in its reply. The other parts are under "Only tested".

**Reports and totals** (src/state.stet, src/history.stet, src/loading.stet)
- A loader's report reaches the store as it was sent, with each number under its own choice, and in the region that lists its precinct. It's confirmed only if the store says that it saved it.
- A report makes a new count exactly when its version is higher than the precinct's present one and any that it had withdrawn, by no more than the limit. It's then that precinct's report, and no other precinct's changes. An exact repeat of the present report is confirmed, any other report is refused, and neither changes anything. A report that's confirmed is `added` exactly when its precinct had none.
- A new report has a higher version than any that its precinct ever had. So no report enters the count twice, and a report or a withdrawal that names an earlier report's version never replaces it or takes it out.
- A withdrawal makes a new count exactly when it names the version of the precinct's present report. That precinct then has no report, and no other's changes. Any other withdrawal is refused, and changes nothing. A withdrawal is confirmed only if the store says that it saved it.
- A report leaves a higher version for its correction, unless the precinct's present or withdrawn version was already above 9,223,000,000,000,000,000.
- In every stored count, a region's votes for each choice are the sums of its precincts' reports, and its number of precincts reported is right. That's true of an empty store, and every change keeps it true.
- No change alters an earlier count. Unless the store fails, `PIN` gets the sums of any existing count that it's asked for, and published listings read that count.
- Only `REPORT` and `WITHDRAW` change the store. They need a loader, and a connection becomes one only when the library's check accepts its token.

**Seats and winners** (src/seats.stet, src/outcomes.stet, src/challengers.stet, src/recount.stet)
- A party's votes are those for its list and its candidates. Each vote counts once, in its region and in the nation. A party competes exactly when it has votes and reaches both thresholds.
- Each seat in turn goes to the highest average, compared exactly and by the tie rule. No competing party with a candidate left has a next average that outranks another party's seat.
- A region awards no more seats than it has, and leaves one empty only if no party can take it.
- A party's seats go to its candidates in the order of their personal votes, and then of its list. Nobody wins two seats.
- Suppose that a region's seats are awarded again with extra list votes for one party, which put no other under a threshold. With `challenger-needs` for the challenger's party, that winner is out and the named challenger is elected. With fewer for any party but the winner's own, the winner stays. If the challenger is `none`, the winner stays with up to 1,000,000,000.
- Equal needs go by ballot order, and a challenger isn't already elected.
- A seat's rival is their party's first unelected candidate, and is `none` only if there isn't one. What they need is the fewest votes that would rank them above the winner.

**The pages agree** (src/figures.stet), with or without a scenario
- A region's votes and filled seats are the sums of its parties'. A party's votes there are its list votes plus its candidates', and its seats are as many as its elected candidates and its awards.
- Every winner is among the candidates, and a candidate has a seat's number exactly when that award names them.
- A party's national votes and seats are the sums of its regional ones.

**Scenarios** (src/session.stet, src/scenario.stet and its parts, src/handovers.stet)
- A scenario can't affect a report, a pin or a published listing: the code for those is never given one.
- Only `PIN` moves the pin, and only `ASSUME`, `GUESS`, `PROJECT` and `CLEAR` change the scenario. A refused request leaves it alone.
- An accepted `ASSUME` adds just its votes, and one that's over the limit is refused. `CLEAR` drops the assumed votes and the guesses, and turns projection off.
- `WHATIF` works from the pinned count plus the scenario's assumed, guessed and projected votes, and nothing else. It leaves `reported` alone.
- A scenario's listings are given the heading `view=scenario`. The compiler also checks that the code that makes them can't save, log or send anything.
- Given a region's winners with and without the scenario, `CHANGES` names exactly those who lose or gain a seat. Swaps within a party come first, and the rest are paired in the order of their awards.

**Guesses and projections** (src/guesses.stet, src/projection.stet, src/scenario.stet, src/scenario_totals.stet)
- An accepted `GUESS` sets just that precinct's guess, to the votes that were sent. The limits refuse a guess exactly when it would exceed one. `PROJECT` is refused exactly when it's `on` with no baseline.
- Given which precincts have reported, each is marked with one source: its report, else its guess, else the projection. Nothing is guessed or projected in a region where all have reported.
- Given a party's published and baseline votes, its pace, its projected votes and its candidates' shares are worked out exactly as above. Sharing them out neither loses a vote nor makes one up.
- The steps that join these up are only tested, so **it isn't proved that a scenario counts each precinct just once.** They're under "Only tested".

### Where the proofs stop
- They don't rule out a panic, or running out of memory. Either would end that connection, and a panic in the data that connections share would end the server.
- They take the libraries at their word: that the store runs changes one at a time, keeps what it confirms and returns the right rows, and that the token check is right.
- The sums, that a new version is above every earlier one, and what a withdrawal leaves are proved for a store that began empty and has held one election. Nothing adds up a data folder again when it's opened.

### Checked as it runs
- **At the start,** the server checks that no loader's token is under 16 bytes, that the election file's ids are unique, and that it's the file that the data folder was made with.
- **Before it saves a change,** it checks that earlier counts are unchanged, that a new count has one withdrawal or one new report with a higher version, and that its region's totals move by exactly the difference from the report before. Those are proved too. It also checks that a correction or a withdrawal is stored under the same region as the report before.
- **On every listing with a guess or a projection,** it checks that as many precincts are taken as reported as the pinned count has.

### Only tested
- Requests, `LOADERS`, the election file and the baseline are parsed correctly, and replies have the right text.
- A page has the rows that `skip` and `limit` ask for, and the right `next`.
- A request gets the listing and region that it names, and the rows of `PRECINCTS`, `PRECINCT`, `ASSUMED`, `GUESSES` and `SOURCES` are right.
- A scenario knows which precincts have reported, and takes a withdrawn one as unreported.
- It adds each guess in use, and projects just the precincts that are neither reported nor guessed.
- A party's pace comes from its own votes in the reported precincts alone, and its projected votes go to it and its candidates.
- Later reports and withdrawals don't change a scenario's pages while a count is pinned.
- `AWARDS` and `CHANGES` go through every seat and region, and `CHANGES` compares the totals without and with the scenario.
- `ASSUME` makes just the regional and national totals that the proof of a seat's margin supposes.
- A valid report, withdrawal, assumption or guess is never refused on its way to the rules above, and a refusal gives the right reason.
- No other connection sees a scenario. Races, crashes, power failures and bad disks lose no confirmed report or withdrawal, and count none twice.
- A reply isn't held back by later requests. A crowd of readers neither shuts out a loader, nor uses up the memory or the store's files, nor gets one of its own cut off (test/crowd.stet, test/busy_readers.stet, test/analysts.stet, test/open_files.stet).

src/model.tests compares every page of every listing with a plain model, on generated elections, for two analysts who also report and withdraw, and for one who guesses and projects. It also assumes the margins that `AWARDS` shows, and looks at who is then elected. Simulations race loaders and readers, and add the faults. test/largest.stet runs the built server with the most precincts and candidates, and test/projected.stet times its projections. By hand, the slowest listing without guesses or a projection took about 40 ms, which was `CHANGES` over 50,000 seats. A full page of `AWARDS` takes less.
