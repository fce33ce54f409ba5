// The count in which each precinct first reported. That never changes, so it's read from the store
// once for all connections. Reading it for each listing would hold up other readers.
import server/slots
import server/store
import ./election { Election, Location }
import ./rejection { Rejection }
import ./state { CountNumber, database }

const counts_per_read = 1_000

pub shared port Arrivals = FirstCounts { known, record, reported }

// Each region's precincts, as of the count `known`.
pub type FirstCounts { known_count: CountNumber = 0, regions: List<List<CountNumber?>> }

pub fn FirstCounts.new(election: Election) -> FirstCounts {
  FirstCounts { regions: election.regions.map(region => List.filled(region.precincts.size, none)) }
}

fn FirstCounts.known(self) -> CountNumber { @known_count }

// Each of the next counts had a report for one of these precincts, in this order.
fn FirstCounts.record(edit self, precincts: [Location]) {
  for at in precincts {
    @known_count += 1
    edit first = @regions[at.region][at.precinct]
    if first is none { first = @known_count }
  }
}

// Returns whether each of the region's precincts had reported by that count, which has to be known.
fn FirstCounts.reported(self, region: Size, count: CountNumber) -> List<Bool> {
  @regions[region].map(first => first is some(entered) and entered <= count)
}

// Makes that count known. Callers take turns, so that none reads or records a count again.
pub fn catch_up(election: Election, count: CountNumber) {
  if Arrivals.known() >= count { return }
  slots.run_when_free("arrivals", () => 1, forever, () => {
    while Arrivals.known() < count {
      known = Arrivals.known()
      precincts =
        store.read_state(database.state(), state => state.precincts_after(known, counts_per_read))
      if precincts.is_empty() { panic("the index of reports lacks a count") }
      Arrivals.record(
        precincts.map(id => election.locate(id) else panic("a report has no precinct"))
      )
    }
  }) else fail Rejection.try_later
}
