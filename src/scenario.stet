// One analyst's hypothetical votes. A scenario is a plain value that its connection owns, and it's
// never saved.
import tasks
import ./baseline { Baseline }
import ./counts { Count, Reported }
import ./election { Election, Region }
import ./election_file { Id }
import ./guesses { Guesses }
import ./paging { Page }
import ./projection
import ./rejection { Rejection }
import ./state { RegionTotal }
import ./views { Results, View }
import ./votes { Tally, Votes }

// The most votes that a scenario may assume in one region.
const max_assumed_votes = 1_000_000_000

// The tallies are keyed by their region's position.
type Tallies = Map<Size, Tally>

pub type Scenario {
  assumed: Tallies = Map(),
  guesses: Guesses = Guesses(),
  baseline: Frozen<Baseline>? = none,  // This is none while projection is off.
}

// The votes that a scenario gives the precincts that one count lacks.
data Estimate { guessed: Tallies, projected: Tallies }

pub type Listing = results(View) | assumed | guesses | sources(region: Id) | changes(region: Id?)

spec fn votes_in(tallies: Tallies, region: Size, choice: Int) -> Int {
  tallies.get(region)?.get(choice) else 0
}

pub spec fn Scenario.votes_at(self, region: Size, choice: Int) -> Int {
  votes_in(@assumed, region, choice)
}

pub spec fn Scenario.is_empty(self) -> Bool {
  @guesses.is_empty()
    and @baseline is none
    and every region: Size, choice: Size { @votes_at(region, choice) == 0 }
}

// Whether this is `before` with just those votes added.
pub spec fn Scenario.extends(self, before: Scenario, region: Region, tally: Tally) -> Bool {
  identical(self, Scenario { ..before, assumed: @assumed }) and every position: Size, choice: Size {
    extra = if position == region.position { tally.get(choice) else 0 } else { 0 }
    @votes_at(position, choice) == before.votes_at(position, choice) + extra
  }
}

// Whether this is `before`, but with those votes as that precinct's guess.
pub spec fn Scenario.adds_guess(
  self,
  before: Scenario,
  election: Election,
  precinct: Id,
  named_votes: Map<Id, Votes>,
) -> Bool {
  at = election.locate(precinct) else return false
  region = election.regions.get(at.region) else return false
  region.precincts.get(at.precinct) == precinct
    and identical(self, Scenario { ..before, guesses: @guesses })
    and @guesses.has(at)
    and @guesses.differs_only_at(before.guesses, at)
    and every choice, position in region.choices {
      @guesses.votes_at(at, position) == (named_votes.get(choice) else 0)
    }
}

pub spec fn Scenario.sets_baseline(self, before: Scenario, baseline: Frozen<Baseline>?) -> Bool {
  identical(self, Scenario { ..before, baseline })
}

pub fn Scenario.new() -> Scenario {
  claim result.is_empty()

  Scenario {}
}

// Adds to whatever is already assumed there.
pub fn Scenario.assume(edit self, region: Region, tally: Tally) uses nothing {
  claim if fails { identical(self, old self) }
  claim fails
    == ((old @assumed.get(region.position)?.sum() else 0) + tally.sum() > max_assumed_votes)
  claim if succeeds { @extends(old self, region, tally) }

  combined = votes.added(@assumed.get(region.position) else region.empty_tally(), tally)
  if combined.sum() > max_assumed_votes { fail Rejection.too_many_votes }
  @assumed[region.position] = combined
}

pub fn Scenario.guess(edit self, election: Election, precinct: Id, named_votes: Map<Id, Votes>)
    uses nothing {
  claim if succeeds {
    @adds_guess(old self, election, precinct, named_votes)
  } else {
    identical(self, old self)
  }

  location = election.locate(precinct) else fail Rejection.no_such_precinct(precinct)
  @guesses.set(location, election.regions[location.region].tally_of(named_votes))
}

pub fn Scenario.project_from(edit self, baseline: Frozen<Baseline>?) { @baseline = baseline }

// The positions of the regions where this listing has to know which precincts have reported.
pub fn Scenario.regions_to_fill(self, election: Election, listing: Listing) -> List<Size> {
  if listing is :assumed { return [] }
  if listing is :guesses or @baseline is none { return @guesses.regions() }
  election.regions.map(region => region.position)
}

fn Scenario.estimate(self, election: Election, count: Count, reported: Reported) -> Estimate {
  // Once all of a region's precincts have reported, nothing is guessed or projected there.
  claim every region, precincts in reported {
    precincts.has(false) or every choice: Size {
      votes_in(result.guessed, region, choice) == 0
        and votes_in(result.projected, region, choice) == 0
    }
  }

  sources = @guesses.sources(reported)
  var guessed = Tallies(), projected = Tallies()
  for position, precincts in sources {
    guessed[position] = @guesses.total(election.regions[position], precincts)
  }

  if @baseline is some(baseline) {
    for position, tally in take projection.project(election, baseline, count.totals, sources) {
      projected[position] = tally
    }
  }

  Estimate { guessed, projected }
}

// Returns a copy of the published totals with the estimated and the assumed votes added.
fn Scenario.applied_to(self, published: [RegionTotal], estimate: Estimate) -> List<RegionTotal> {
  claim result.size == published.size
  claim every position, total in published {
    @is_added(estimate, position, total, result[position])
  }

  var totals = copy published
  add_votes(edit totals, estimate.guessed)
  add_votes(edit totals, estimate.projected)
  add_votes(edit totals, @assumed)
  totals
}

fn add_votes(edit totals: List<RegionTotal>, extra: Tallies) {
  claim totals.size == (old totals).size
  claim every region, was in old totals { is_raised(totals[region], was, extra, region) }

  for position, tally in extra {
    invariant every region, was in old totals {
      if _rest.has(region) {
        totals[region] == was
      } else {
        is_raised(totals[region], was, extra, region)
      }
    }

    totals[position].tally = votes.added(totals[position].tally, tally)
  }
}

spec fn is_raised(total: RegionTotal, was: RegionTotal, extra: Tallies, region: Size) -> Bool {
  total.precincts_reported == was.precincts_reported
    and total.tally.size == was.tally.size
    and every choice, count in was.tally {
      total.tally[choice] == count + votes_in(extra, region, choice)
    }
}

spec fn Scenario.is_added(
  self,
  estimate: Estimate,
  region: Size,
  published: RegionTotal,
  total: RegionTotal,
) -> Bool {
  total.precincts_reported == published.precincts_reported
    and total.tally.size == published.tally.size
    and every choice, count in published.tally {
      total.tally[choice]
        == count
          + votes_in(estimate.guessed, region, choice)
          + votes_in(estimate.projected, region, choice)
          + @votes_at(region, choice)
    }
}

// Its one port can't keep or send anything, so only the connection that asks sees these votes.
pub fn Scenario.list(
  self,
  election: Election,
  count: Count,
  reported: Reported,
  listing: Listing,
  page: Page,
) -> Text uses tasks {
  // A scenario's votes are never shown as published.
  claim before Page.reply(used, shown, _, _) {
    used == page and shown == "count={count.number} view=scenario"
  }

  // WHATIF shows the pinned count with this scenario's votes added.
  claim before Results.new(_, totals, _) {
    if listing is :results(_) {
      totals == @applied_to(count.totals, @estimate(election, count, reported))
    }
  }

  heading = "count={count.number} view=scenario"
  match listing {
    :assumed => @list_assumed(election, heading, page)
    :guesses =>
      views.compute(() => @guesses.list(election, @guesses.sources(reported), heading, page))
    :sources(region) => views.compute(() => {
      rows =
        @source_rows(election.region(region), count.totals, @estimate(election, count, reported))
      page.reply(heading, rows, row => {
        "party={row.party} counted={row.counted} guessed={row.guessed} "
          + "projected={row.projected} assumed={row.assumed} votes={row.votes()}"
      })
    })
    :results(view) => views.compute(() => {
      totals = @applied_to(count.totals, @estimate(election, count, reported))
      Results(election, totals, heading).list(view, page)
    })
    :changes(region) => views.compute(() => {
      published = Results(election, count.totals, count.heading())
      totals = @applied_to(count.totals, @estimate(election, count, reported))
      Results(election, totals, heading).list_changes(published, region, page)
    })
  }
}

data SourceRow { party: Id, counted: Votes, guessed: Votes, projected: Votes, assumed: Votes }

fn SourceRow.votes(self) -> Int { @counted + @guessed + @projected + @assumed }

fn Scenario.source_rows(
  self,
  region: Region,
  published: [RegionTotal],
  estimate: Estimate,
) -> List<SourceRow> {
  guessed = tally_in(estimate.guessed, region)
  projected = tally_in(estimate.projected, region)
  assumed = tally_in(@assumed, region)
  region.lists.map(list => SourceRow {
    party: list.party,
    counted: list.party_votes(published[region.position].tally),
    guessed: list.party_votes(guessed),
    projected: list.party_votes(projected),
    assumed: list.party_votes(assumed),
  })
}

fn tally_in(tallies: Tallies, region: Region) -> Tally {
  tallies.get(region.position) else region.empty_tally()
}

fn Scenario.list_assumed(self, election: Election, heading: Str, page: Page) -> Text {
  var assumptions = List<(Size, Size)>()
  for position in @assumed.keys().sorted() {
    for choice, count in @assumed[position] {
      if count > 0 { assumptions.push((position, choice)) }
    }
  }

  page.reply(heading, assumptions, ((position, choice)) => {
    region = election.regions[position]
    "region={region.id} choice={region.choices.key_at(choice)} votes={@assumed[position][choice]}"
  })
}
