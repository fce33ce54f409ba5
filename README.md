# Election seat projection views

A results server with a line-based protocol over TCP. Loaders commit precinct reports. Readers pin a count, and get its votes, its seats by highest averages, and its winners by personal votes. Analysts privately add assumed votes, and see which seats change hands.

## Running it

    stet build
    LOADERS=desk:change-this-made-up-token tmp/main --listen 127.0.0.1:7400 --election example/election.json --data data

`LOADERS` lists `name:token` pairs, with commas between them. Use random tokens. There's no TLS, so keep the server on a trusted network. Connect with any line client, such as `nc 127.0.0.1 7400`. Here, `>` marks what you send:

    > AUTH change-this-made-up-token
    OK
    > REPORT n1 1 heron=100 ada=150 ben=250 dev=200 eli=100 fay=90
    OK count=1 report=added
    > REPORT s1 1 gus=40 hana=20 ivo=50
    OK count=2 report=added
    > PIN
    OK count=2
    > PARTIES
    OK count=2 view=published rows=3 of=3 next=none
    party=heron name="Heron Alliance" votes=500 seats=2
    party=otter name="Otter Union" votes=360 seats=2
    party=wren name="Wren List" votes=140 seats=1
    > AWARDS north skip=2
    OK count=2 view=published rows=1 of=3 next=none
    region=north seat=3 winner=heron/ada winner-name="Ada Quill" average=500/2 challenger=otter/eli challenger-name="Éli Weir" challenger-average=300/2 challenger-needs=201 rival=heron/cleo rival-name="Cleo Reed" rival-needs=151
    > ASSUME north otter=201
    OK
    > CHANGES
    OK count=2 view=scenario rows=1 of=1 next=none
    region=north from=heron/ada from-name="Ada Quill" to=otter/eli to-name="Éli Weir"

## The election file
[example/election.json](example/election.json) shows every field, and all are required.
- `method` is `dhondt` (divisors 1, 2, 3…) or `sainte_lague` (1, 3, 5…).
- `tie_rule` settles equal averages. `ballot_order` favors the list that comes first in the region. `most_votes` favors the party with more votes there, and then goes by ballot order. Candidates with equal votes go in their list's order.
- A threshold is a fraction of all votes. To win seats in a region, a party has to reach both that region's `threshold` and the `national_threshold`.

There may be 200 parties, 1,000 regions, 500,000 precincts and 50,000 candidates. A region may have 1,000 seats and 5,000 candidates.

## The protocol
A request is one line. A *choice* is the id of a party or of a candidate, whose votes count for their party too.

| Request | What it does |
|-|-|
| `AUTH token` | Signs in as a loader. |
| `REPORT precinct version choice=votes…` | Commits a precinct's whole report, in which a choice that's left out has no votes. A higher version replaces the earlier one. The reply comes once it's on disk, and says `added`, `replaced` or `repeated`. |
| `PIN [count]` | Pins the latest count, or any earlier one. Each new report makes a count. A site keeps its pages consistent by pinning the same number on each connection. |
| `ASSUME region choice=votes…` | Adds votes to this connection's scenario. |
| `CLEAR` | Empties the scenario. |

The other requests are listings, which need a pin. Each can end with `skip=N` and `limit=N` (100 by default, 1,000 at most). The reply's first line has the number of `rows` that follow, the size `of` the whole list, and the `skip` for the `next` page. Names are JSON strings.

| Listing | A row for each |
|-|-|
| `REGIONS` | region, with its precincts reported, seats filled and votes |
| `PARTIES [region]` | party, with its votes and seats |
| `CANDIDATES region` | candidate, by party and then by personal votes, with the seat that they won |
| `AWARDS [region]` | seat, in the order awarded, with its winner and who came nearest |
| `WHATIF` and any of those four | the same, with the scenario's votes added |
| `CHANGES [region]` | seat that changes hands in the scenario |
| `ASSUMED` | choice that has assumed votes |
| `PRECINCTS region` | precinct, with its version (0 if it hasn't reported) and votes |
| `PRECINCT precinct` | choice in that precinct's report |

A seat's `challenger` is from the other party with the highest average that won no seat, and `challenger-needs` is the fewest extra votes that would rank that average above the seat's. Its `rival` is the first unelected candidate of the winner's own party, and `rival-needs` is the fewest extra personal votes that would rank them above the winner. Either can be `none`.

A rejection is `ERR` and a word, sometimes with a detail, and changes nothing. src/rejection.stet lists them. `ERR stale N` means that version N is already in, and `ERR conflict` that this version is in with other numbers. `ERR unavailable` means that the store failed and saved nothing. After `ERR unconfirmed` or no reply, a report may have been saved. Sending it again is always safe.

## How sure it is
**Proved.** Each of these is about the one function that makes the decision.
- Given the parties' votes, each seat in turn goes to the highest average, compared exactly and by the tie rule. No competing party with a candidate left has a next average that outranks another party's seat.
- A region awards no more seats than it has, and leaves one empty only if no party can take it. Each party's seats match the awards, and are no more than its candidates.
- Given its regional and national votes, a party competes exactly when it has votes and reaches both thresholds.
- Candidates are ranked by personal votes and then list order, and a party's seats are filled in a ranking's order.
- The challenger's bid is the best left among the other parties, and the votes worked out for it to outrank a seat are the fewest that do.
- Given the precinct's earlier report, a new one takes effect exactly when its version is higher, and totals that were the sums of their precincts still are afterward.
- No request but `REPORT` commits a report, none but `PIN` moves the pin, and none but `ASSUME` and `CLEAR` changes the scenario.

**Checked on every change,** which isn't saved otherwise: earlier counts never change, a new count has one new report with a higher version, and its region's totals move by exactly the difference from the report before. The compiler also checks that only the loaders' module changes the store.

**Only tested:** finding the earlier report and a pinned count's rows, adding up a party's votes, passing the right numbers between the functions above, rivals, the pairing in `CHANGES`, parsing, the text and paging of replies, sign-in, and privacy between connections. A plain model is compared with the whole server on generated elections. Simulations race loaders and readers, and add crashes, power failures and bad disks. test/largest.stet runs the built server at its limits, where a listing takes up to about 20 ms.
