// One analyst's guesses at the results of single precincts.
import ./counts { Reported }
import ./election { Election, Location, Region }
import ./paging { Page }
import ./rejection { Rejection }
import ./sparse { SparseTally }
import ./votes { Tally }

const max_guesses = 1_000
const max_numbers = 10_000

// The most bytes that a scenario's guesses take.
pub const max_memory = 128 * max_guesses + 12 * max_numbers

pub type Guesses { tallies: Map<Location, SparseTally> = Map() }

// Where a scenario gets a precinct's votes. Each has just one source, so it can't count twice.
pub type Source = report | guess | projection

// The source of each precinct in some of the regions, which are keyed by their position.
pub type Sources = Map<Size, List<Source>>

pub fn Guesses.new() -> Guesses { Guesses {} }

// Replaces any earlier guess for that precinct.
pub fn Guesses.set(edit self, location: Location, tally: Tally) {
  entries = sparse.of(tally)
  replaced_numbers = @tallies.get(location)?.size
  other_numbers = @tallies.map((_, each) => each.size).sum() - (replaced_numbers else 0)
  if (replaced_numbers is none and @tallies.size == max_guesses)
      or other_numbers + entries.size > max_numbers {
    fail Rejection.too_many_guesses
  }

  @tallies[location] = entries
}

// The positions of the regions that have a guess.
pub fn Guesses.regions(self) -> List<Size> {
  Set.of(@tallies.map((location, _) => location.region)).keys()
}

pub fn Guesses.sources(self, reported: Reported) -> Sources {
  var sources = Sources()
  for region, precincts in reported { sources[region] = @sources_in(region, precincts) }
  sources
}

fn Guesses.sources_in(self, region: Size, reported: [Bool]) -> List<Source> {
  List.filled_by(reported.size, precinct => {
    if reported[precinct] { return Source.report }
    if @tallies.has(Location { region, precinct }) { Source.guess } else { Source.projection }
  })
}

// The sum of the region's guesses that are in use.
pub fn Guesses.total(self, region: Region, sources: [Source]) -> Tally {
  var total = region.empty_tally()
  for precinct, source in sources {
    if source is :guess {
      sparse.add_to(edit total, @tallies[Location { region: region.position, precinct }])
    }
  }

  total
}

pub fn Guesses.list(self, election: Election, sources: Sources, heading: Str, page: Page) -> Text {
  page.reply(heading, @tallies.keys().sorted_by(at => (at.region, at.precinct)), at => {
    "precinct={election.regions[at.region].precincts[at.precinct]} "
      + "votes={@tallies[at].sum(entry => Int(entry.votes))} "
      + "used={sources[at.region][at.precinct] is :guess}"
  })
}
