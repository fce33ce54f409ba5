// One analyst's hypothetical votes. A scenario is a plain value that its connection owns, and it's
// never saved.
part scenario_totals, scenario_listings

import tasks
import ./baseline { Baseline }
import ./counts { Count, Reported }
import ./election { Election, Region }
import ./election_file { Id }
import ./guesses { Guesses }
import ./paging { Page }
import ./projection
import ./rejection { Rejection }
import ./state { RegionTotal }
import ./views { Results, View }
import ./votes { Tally, Votes }

// The most votes that a scenario may assume in one region.
const max_assumed_votes = 1_000_000_000

// The tallies are keyed by their region's position.
type Tallies = Map<Size, Tally>

pub type Scenario {
  assumed: Tallies = Map(),
  guesses: Guesses = Guesses(),
  baseline: Frozen<Baseline>? = none,  // This is none while projection is off.
}

spec fn votes_in(tallies: Tallies, region: Size, choice: Int) -> Int {
  tallies.get(region)?.get(choice) else 0
}

spec fn Scenario.assumed_votes(self, region: Size, choice: Int) -> Int {
  votes_in(@assumed, region, choice)
}

// A connection starts with this, and CLEAR goes back to it.
pub fn Scenario.new() -> Scenario {
  claim result.is_empty()

  Scenario {}
}

pub spec fn Scenario.is_empty(self) -> Bool {
  @guesses.is_empty()
    and @baseline is none
    and every region: Size, choice: Size { @assumed_votes(region, choice) == 0 }
}

// ## ASSUME

pub fn Scenario.assume(edit self, election: Election, region_id: Id, named_votes: Map<Id, Votes>)
    uses nothing {
  claim if succeeds {
    @adds_assumption(old self, region_id, named_votes)
  } else {
    identical(self, old self)
  }

  region = election.region(region_id)
  @assume_tally(region, region.tally_of(named_votes))
}

// Adds to whatever is already assumed there.
fn Scenario.assume_tally(edit self, region: Region, tally: Tally) {
  claim if fails { identical(self, old self) }
  claim fails
    == ((old @assumed.get(region.position)?.sum() else 0) + tally.sum() > max_assumed_votes)
  claim if succeeds { @adds_assumed_tally(old self, region, tally) }

  combined = votes.added(@assumed.get(region.position) else region.empty_tally(), tally)
  if combined.sum() > max_assumed_votes { fail Rejection.too_many_votes }
  @assumed[region.position] = combined
}

// Whether those votes were within the limit, and this is `before` with them assumed as well.
pub spec fn Scenario.adds_assumption(
  self,
  before: Scenario,
  region_id: Id,
  named_votes: Map<Id, Votes>,
) -> Bool {
  any Scenario.assume_tally(_, region, tally) returned _ {
    region.id == region_id
      and region.is_tally_of(tally, named_votes)
      and @adds_assumed_tally(before, region, tally)
  }
}

spec fn Scenario.adds_assumed_tally(self, before: Scenario, region: Region, tally: Tally) -> Bool {
  identical(self, Scenario { ..before, assumed: @assumed }) and every position: Size, choice: Size {
    extra = if position == region.position { tally.get(choice) else 0 } else { 0 }
    @assumed_votes(position, choice) == before.assumed_votes(position, choice) + extra
  }
}

// ## GUESS

pub fn Scenario.guess(edit self, election: Election, precinct: Id, named_votes: Map<Id, Votes>)
    uses nothing {
  claim if succeeds {
    @adds_guess(old self, election, precinct, named_votes)
  } else {
    identical(self, old self)
  }

  location = election.locate(precinct) else fail Rejection.no_such_precinct(precinct)
  @guesses.set(location, election.regions[location.region].tally_of(named_votes))
}

// Whether this is `before`, but with those votes as that precinct's guess.
pub spec fn Scenario.adds_guess(
  self,
  before: Scenario,
  election: Election,
  precinct: Id,
  named_votes: Map<Id, Votes>,
) -> Bool {
  at = election.locate(precinct) else return false
  region = election.regions.get(at.region) else return false
  region.precincts.get(at.precinct) == precinct
    and identical(self, Scenario { ..before, guesses: @guesses })
    and @guesses.has(at)
    and @guesses.differs_only_at(before.guesses, at)
    and every choice, position in region.choices {
      @guesses.votes_at(at, position) == (named_votes.get(choice) else 0)
    }
}

// ## PROJECT

pub fn Scenario.set_projection(edit self, is_on: Bool, baseline: Frozen<Baseline>?) uses nothing {
  claim @sets_projection(old self, is_on, baseline, is_refused: fails)
  claim if fails { identical(self, old self) }

  if is_on and baseline is none { fail Rejection.no_baseline }
  @baseline = if is_on { baseline } else { none }
}

// It's refused exactly when it's turned on with no baseline. Otherwise it changes nothing else.
pub spec fn Scenario.sets_projection(
  self,
  before: Scenario,
  is_on: Bool,
  baseline: Frozen<Baseline>?,
  is_refused: Bool,
) -> Bool {
  wanted = Scenario { ..before, baseline: if is_on { baseline } else { none } }
  is_refused == (is_on and baseline is none) and (is_refused or identical(self, wanted))
}
