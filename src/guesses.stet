// One analyst's guesses at the results of single precincts.
import ./counts { Reported }
import ./election { Location, Region }
import ./rejection { Rejection }
import ./sparse { SparseTally }
import ./votes { Tally }

const max_guesses = 1_000
const max_numbers = 10_000

// The most bytes that a scenario's guesses take.
pub const max_memory = 128 * max_guesses + 12 * max_numbers

pub type Guesses { tallies: Map<Location, SparseTally> = Map() }
  claim @tallies.size <= 1_000 and @tallies.values().sum(each => each.size) <= 10_000

// Where a scenario gets a precinct's votes. Each has just one source, so it can't count twice.
pub type Source = report | guess | projection

// The source of each precinct in some of the regions, which are keyed by their position.
pub type Sources = Map<Size, List<Source>>

pub spec fn Guesses.is_empty(self) -> Bool { @tallies.is_empty() }

pub spec fn Guesses.has(self, location: Location) -> Bool { @tallies.has(location) }

pub spec fn Guesses.votes_at(self, location: Location, choice: Int) -> Int {
  if @tallies.get(location) is some(entries) { sparse.votes_at(entries, choice) } else { 0 }
}

pub spec fn Guesses.differs_only_at(self, before: Guesses, location: Location) -> Bool {
  every other: Location {
    other == location or @tallies.get(other) == before.tallies.get(other)
  }
}

pub fn Guesses.new() -> Guesses { Guesses {} }

// Replaces any earlier guess for that precinct.
pub fn Guesses.set(edit self, location: Location, tally: Tally) {
  spec was = old @tallies
  spec kept_numbers = was.values().sum(each => each.size) - (was.get(location)?.size else 0)
  claim fails
    == ((was.size == 1_000 and not was.has(location))
      or kept_numbers + tally.count(count => count > 0) > 10_000)
  claim if fails { identical(self, old self) }
  claim if succeeds {
    @has(location)
      and @differs_only_at(old self, location)
      and every choice: Size { @votes_at(location, choice) == (tally.get(choice) else 0) }
  }

  entries = sparse.of(tally)
  replaced_numbers = @tallies.get(location)?.size
  other_numbers = @tallies.map((_, each) => each.size).sum() - (replaced_numbers else 0)
  if (replaced_numbers is none and @tallies.size == max_guesses)
      or other_numbers + entries.size > max_numbers {
    fail Rejection.too_many_guesses
  }

  @tallies[location] = entries
}

// The precincts that have a guess, in the election file's order.
pub fn Guesses.locations(self) -> List<Location> {
  @tallies.keys().sorted_by(at => (at.region, at.precinct))
}

// All the votes in that precinct's guess.
pub fn Guesses.precinct_votes(self, location: Location) -> Int {
  @tallies[location].sum(entry => Int(entry.votes))
}

// The positions of the regions that have a guess.
pub fn Guesses.regions(self) -> List<Size> {
  Set.of(@tallies.map((location, _) => location.region)).keys()
}

pub fn Guesses.sources(self, reported: Reported) -> Sources {
  claim every region: Size { result.has(region) == reported.has(region) }
  claim every region, precincts in reported { @are_sources(result[region], region, precincts) }

  var sources = Sources()
  for region, precincts in reported { sources[region] = @sources_in(region, precincts) }
  sources
}

// A precinct counts by its report, else by its guess, else by the projection.
pub spec fn Guesses.are_sources(self, sources: [Source], region: Size, reported: [Bool]) -> Bool {
  sources.size == reported.size and every precinct: Size {
    if precinct < sources.size {
      (sources[precinct] is :report) == reported[precinct]
        and (sources[precinct] is :guess)
          == (not reported[precinct] and @has(Location { region, precinct }))
    }
  }
}

fn Guesses.sources_in(self, region: Size, reported: [Bool]) -> List<Source> {
  claim @are_sources(result, region, reported)

  List.filled_by(reported.size, precinct => {
    if reported[precinct] { return Source.report }
    if @tallies.has(Location { region, precinct }) { Source.guess } else { Source.projection }
  })
}

// The sum of the region's guesses that are in use.
pub fn Guesses.total(self, region: Region, sources: [Source]) -> Tally {
  claim result.size == region.choices.size
  claim every choice, count in result {
    count == @used_votes(region.position, sources, sources.size, choice)
  }

  var total = region.empty_tally()
  for precinct, source in sources {
    if source is :guess {
      sparse.add_to(edit total, @tallies[Location { region: region.position, precinct }])
    }
  }

  total
}

// One choice's votes in the guesses that are in use, among the region's first `precincts`.
pub spec fn Guesses.used_votes(
  self,
  region: Size,
  sources: [Source],
  precincts: Size,
  choice: Int,
) -> Int {
  claim if not sources.has(:guess) { result == 0 }
  decreases precincts

  if precincts == 0 { return 0 }
  last = Location { region, precinct: precincts - 1 }
  @used_votes(region, sources, last.precinct, choice)
    + if sources.get(last.precinct) is some(:guess) { @votes_at(last, choice) } else { 0 }
}
