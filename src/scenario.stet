// One analyst's assumed votes. A scenario is a plain value that its connection owns, and it's never
// saved.
import ./election { Election, Region }
import ./paging { Page }
import ./rejection { Rejection }
import ./state { RegionTotal }
import ./votes { Tally }

// The most votes that a scenario may assume in one region.
const max_assumed_votes = 1_000_000_000

// The tallies are keyed by their region's position.
pub type Scenario { assumed: Map<Size, Tally> = Map() }

pub fn Scenario.new() -> Scenario { Scenario {} }

// Adds to whatever is already assumed there.
pub fn Scenario.assume(edit self, region: Region, tally: Tally) {
  claim if fails { identical(self, old self) }

  combined = votes.added(@assumed.get(region.position) else region.empty_tally(), tally)
  if combined.sum() > max_assumed_votes { fail Rejection.too_many_votes }
  @assumed[region.position] = combined
}

// Returns a copy of the published totals with the assumed votes added.
pub fn Scenario.applied_to(self, published: [RegionTotal]) -> List<RegionTotal> {
  var totals = copy published
  for position, tally in @assumed {
    totals[position].tally = votes.added(published[position].tally, tally)
  }

  totals
}

pub fn Scenario.list(self, election: Election, heading: Str, page: Page) -> Text {
  var assumptions = List<(Size, Size)>()
  for position in @assumed.keys().sorted() {
    for choice, count in @assumed[position] {
      if count > 0 { assumptions.push((position, choice)) }
    }
  }

  page.reply(heading, assumptions, ((position, choice)) => {
    region = election.regions[position]
    "region={region.id} choice={region.choices.key_at(choice)} votes={@assumed[position][choice]}"
  })
}
