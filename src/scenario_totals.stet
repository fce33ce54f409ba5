// Estimates the votes that a pinned count lacks, and adds them and the assumed votes to its totals.
part of scenario

// The votes that a scenario gives the precincts that one count lacks.
data Estimate { guessed: Tallies, projected: Tallies }

// The totals that WHATIF and CHANGES work from.
fn Scenario.totals(
  self,
  election: Election,
  count: Count,
  reported: Reported,
) -> List<RegionTotal> {
  @applied_to(count.totals, @estimate(election, count, reported))
}

fn Scenario.estimate(self, election: Election, count: Count, reported: Reported) -> Estimate {
  // Once all of a region's precincts have reported, nothing is guessed or projected there.
  claim every region, precincts in reported {
    precincts.has(false) or every choice: Size {
      votes_in(result.guessed, region, choice) == 0
        and votes_in(result.projected, region, choice) == 0
    }
  }

  sources = @guesses.sources(reported)
  var guessed = Tallies(), projected = Tallies()
  for position, precincts in sources {
    guessed[position] = @guesses.total(election.regions[position], precincts)
  }

  if @baseline is some(baseline) {
    for position, tally in take projection.project(election, baseline, count.totals, sources) {
      projected[position] = tally
    }
  }

  Estimate { guessed, projected }
}

// Returns a copy of the published totals with the estimated and the assumed votes added.
fn Scenario.applied_to(self, published: [RegionTotal], estimate: Estimate) -> List<RegionTotal> {
  claim result.size == published.size
  claim every position, total in published {
    @is_added(estimate, position, total, result[position])
  }

  var totals = copy published
  add_votes(edit totals, estimate.guessed)
  add_votes(edit totals, estimate.projected)
  add_votes(edit totals, @assumed)
  totals
}

fn add_votes(edit totals: List<RegionTotal>, extra: Tallies) {
  claim totals.size == (old totals).size
  claim every region, was in old totals { is_raised(totals[region], was, extra, region) }

  for position, tally in extra {
    invariant every region, was in old totals {
      if _rest.has(region) {
        totals[region] == was
      } else {
        is_raised(totals[region], was, extra, region)
      }
    }

    totals[position].tally = votes.added(totals[position].tally, tally)
  }
}

spec fn is_raised(total: RegionTotal, was: RegionTotal, extra: Tallies, region: Size) -> Bool {
  total.precincts_reported == was.precincts_reported
    and total.tally.size == was.tally.size
    and every choice, count in was.tally {
      total.tally[choice] == count + votes_in(extra, region, choice)
    }
}

spec fn Scenario.is_added(
  self,
  estimate: Estimate,
  region: Size,
  published: RegionTotal,
  total: RegionTotal,
) -> Bool {
  total.precincts_reported == published.precincts_reported
    and total.tally.size == published.tally.size
    and every choice, count in published.tally {
      total.tally[choice]
        == count
          + votes_in(estimate.guessed, region, choice)
          + votes_in(estimate.projected, region, choice)
          + @assumed_votes(region, choice)
    }
}
