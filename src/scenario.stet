// One analyst's hypothetical votes. A scenario is a plain value that its connection owns, and it's
// never saved.
part scenario_totals, scenario_listings

import tasks
import ./baseline { Baseline }
import ./counts { Count, Reported }
import ./election { Election, Region }
import ./election_file { Id }
import ./guesses { Guesses }
import ./paging { Page }
import ./projection
import ./rejection { Rejection }
import ./state { RegionTotal }
import ./views { Results, View }
import ./votes { Tally, Votes }

// The most votes that a scenario may assume in one region.
const max_assumed_votes = 1_000_000_000

// The tallies are keyed by their region's position.
type Tallies = Map<Size, Tally>

pub type Scenario {
  assumed: Tallies = Map(),
  guesses: Guesses = Guesses(),
  baseline: Frozen<Baseline>? = none,  // This is none while projection is off.
}

spec fn votes_in(tallies: Tallies, region: Size, choice: Int) -> Int {
  tallies.get(region)?.get(choice) else 0
}

pub spec fn Scenario.votes_at(self, region: Size, choice: Int) -> Int {
  votes_in(@assumed, region, choice)
}

pub spec fn Scenario.is_empty(self) -> Bool {
  @guesses.is_empty()
    and @baseline is none
    and every region: Size, choice: Size { @votes_at(region, choice) == 0 }
}

// Whether this is `before` with just those votes added.
pub spec fn Scenario.extends(self, before: Scenario, region: Region, tally: Tally) -> Bool {
  identical(self, Scenario { ..before, assumed: @assumed }) and every position: Size, choice: Size {
    extra = if position == region.position { tally.get(choice) else 0 } else { 0 }
    @votes_at(position, choice) == before.votes_at(position, choice) + extra
  }
}

// Whether this is `before`, but with those votes as that precinct's guess.
pub spec fn Scenario.adds_guess(
  self,
  before: Scenario,
  election: Election,
  precinct: Id,
  named_votes: Map<Id, Votes>,
) -> Bool {
  at = election.locate(precinct) else return false
  region = election.regions.get(at.region) else return false
  region.precincts.get(at.precinct) == precinct
    and identical(self, Scenario { ..before, guesses: @guesses })
    and @guesses.has(at)
    and @guesses.differs_only_at(before.guesses, at)
    and every choice, position in region.choices {
      @guesses.votes_at(at, position) == (named_votes.get(choice) else 0)
    }
}

pub spec fn Scenario.sets_baseline(self, before: Scenario, baseline: Frozen<Baseline>?) -> Bool {
  identical(self, Scenario { ..before, baseline })
}

pub fn Scenario.new() -> Scenario {
  claim result.is_empty()

  Scenario {}
}

// Adds to whatever is already assumed there.
pub fn Scenario.assume(edit self, region: Region, tally: Tally) uses nothing {
  claim if fails { identical(self, old self) }
  claim fails
    == ((old @assumed.get(region.position)?.sum() else 0) + tally.sum() > max_assumed_votes)
  claim if succeeds { @extends(old self, region, tally) }

  combined = votes.added(@assumed.get(region.position) else region.empty_tally(), tally)
  if combined.sum() > max_assumed_votes { fail Rejection.too_many_votes }
  @assumed[region.position] = combined
}

pub fn Scenario.guess(edit self, election: Election, precinct: Id, named_votes: Map<Id, Votes>)
    uses nothing {
  claim if succeeds {
    @adds_guess(old self, election, precinct, named_votes)
  } else {
    identical(self, old self)
  }

  location = election.locate(precinct) else fail Rejection.no_such_precinct(precinct)
  @guesses.set(location, election.regions[location.region].tally_of(named_votes))
}

pub fn Scenario.project_from(edit self, baseline: Frozen<Baseline>?) { @baseline = baseline }
