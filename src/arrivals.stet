// Which precincts have a report in each count. That never changes, so it's read from the store
// once for all connections. Reading it for each listing would hold up other readers.
import server/slots
import server/store
import ./election { Election, Location }
import ./rejection { Rejection }
import ./state { Cause, CountNumber, database }

const counts_per_read = 1_000

pub shared port Arrivals = Timelines { known, record, reported }

// The counts in which a precinct gained a report and lost it, by turns. Corrections aren't listed.
type Timeline = List<CountNumber>

// Each region's precincts, as of the count `known`.
pub type Timelines { known_count: CountNumber = 0, regions: List<List<Timeline>> }

pub fn Timelines.new(election: Election) -> Timelines {
  Timelines {
    regions: election.regions.map(region => List.filled(region.precincts.size, Timeline())),
  }
}

fn Timelines.known(self) -> CountNumber { @known_count }

// Each of the next counts left one of these precincts with or without a report, in this order.
fn Timelines.record(edit self, precincts: [(Location, Bool)]) {
  for (at, has_report) in precincts {
    @known_count += 1
    edit timeline = @regions[at.region][at.precinct]
    if is_reported(timeline, @known_count) != has_report { timeline.push(@known_count) }
  }
}

// Returns whether each of the region's precincts has a report in that count, which has to be known.
fn Timelines.reported(self, region: Size, count: CountNumber) -> List<Bool> {
  @regions[region].map(timeline => is_reported(timeline, count))
}

fn is_reported(timeline: Timeline, count: CountNumber) -> Bool {
  timeline.partition_point(changed => changed <= count) % 2 == 1
}

fn located(causes: [Cause], election: Election) -> List<(Location, Bool)> {
  causes.map(cause => {
    (election.locate(cause.precinct) else panic("a count has no precinct"), cause.is_report)
  })
}

// Makes that count known. Callers take turns, so that none reads or records a count again.
pub fn catch_up(election: Election, count: CountNumber) {
  if Arrivals.known() >= count { return }
  slots.run_when_free("arrivals", () => 1, forever, () => {
    while Arrivals.known() < count {
      known = Arrivals.known()
      causes =
        store.read_state(database.state(), state => state.causes_after(known, counts_per_read))
      if causes.is_empty() { panic("the indexes lack a count") }
      Arrivals.record(located(causes, election))
    }
  }) else fail Rejection.try_later
}
