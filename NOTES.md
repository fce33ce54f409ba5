# Notes

## Open questions
SPEC.md is a short brief. These are the readings that were chosen, and the owner may want others.
- **Which highest averages, and which tie rule?** The election file declares both: D'Hondt or Sainte-Laguë, and either most votes or ballot order. There's no drawing of lots.
- **Where do the thresholds apply?** There's one for the nation and one for each region. A party has to reach both, and exactly reaching one is enough. Seats are awarded in each region, with no national levelling seats.
- **Who is a seat's nearest challenger?** The other party with the highest average that won no seat. It isn't the runner-up of that round, which usually just takes the next seat. The first unelected candidate of the winner's own party is shown too.
- **How private is a scenario?** It belongs to one connection, and ends with it. It can't be saved or shared.
- **Who may do what?** Only loaders sign in. Anyone who can connect may read and make a scenario.

## Rules that must always hold
1. A corrected precinct replaces its earlier report exactly once, however often, late or concurrently it's sent.
2. A region's totals equal the sums of its precincts' reports.
3. While I keep a count pinned, its vote totals, party seats and named winners agree on every page, and never change.
4. Seats go to the highest averages, compared exactly and by the declared tie rule, and then to each party's candidates with the most personal votes.
5. Hypothetical votes never enter the published count, and nobody else sees mine.
6. A report that was confirmed is never lost, and only a loader can make one.
