// Projects the votes of the precincts that are neither reported nor guessed.
import ./baseline { Baseline }
import ./election { Election, PartyList, Region }
import ./guesses { Source, Sources }
import ./projection { NationalVotes, national_votes }
import ./sparse { SparseTally }
import ./state { RegionTotal }
import ./votes { Tally, Votes }

// The most votes that are projected for one party in one region.
const max_projected_votes = 1_000_000_000

// A party's published votes, over its baseline votes in the same precincts.
data Pace { published: Votes, usual: Votes }

// The same two figures for every party, in all regions together.
data NationalPaces { published: NationalVotes, usual: NationalVotes }

// Returns each region's projected votes. It's given no guessed or assumed votes, so they can't
// affect a pace.
pub fn project(
  election: Election,
  baseline: Baseline,
  published: [RegionTotal],
  sources: Sources,
) -> List<Tally> {
  usual = election.regions.map(region => RegionTotal {
    precincts_reported: published[region.position].precincts_reported,
    tally: usual_total(region, baseline, sources, :report),
  })

  nation = NationalPaces {
    published: national_votes(election, published),
    usual: national_votes(election, usual),
  }

  election.regions.map(region => {
    remaining = usual_total(region, baseline, sources, :projection)
    project_region(
      region,
      nation,
      published[region.position].tally,
      usual[region.position].tally,
      remaining,
    )
  })
}

// The baseline votes of the region's precincts that have that source.
fn usual_total(region: Region, baseline: Baseline, sources: Sources, wanted: Source) -> Tally {
  var total = region.empty_tally()
  for precinct, source in sources[region.position] {
    if source == wanted {
      sparse.add_to(edit total, baseline.regions[region.position][precinct])
    }
  }

  total
}

// `usual` is the baseline of the reported precincts, and `remaining` of those to project.
fn project_region(
  region: Region,
  nation: NationalPaces,
  published: Tally,
  usual: Tally,
  remaining: Tally,
) -> Tally {
  var tally = Tally()
  for list in region.lists {
    regional = Pace { published: list.party_votes(published), usual: list.party_votes(usual) }
    national = Pace {
      published: nation.published.by_party[list.party],
      usual: nation.usual.by_party[list.party],
    }

    projected = at_pace(list.party_votes(remaining), regional, national)
    tally.append(share_out(projected, list.list_votes(published), list.personal_votes(published)))
  }

  tally
}

fn at_pace(remaining: Votes, regional: Pace, national: Pace) -> Votes {
  pace = if regional.usual > 0 {
    regional
  } else if national.usual > 0 {
    national
  } else {
    Pace { published: 1, usual: 1 }
  }

  Votes(min(i128(remaining) * pace.published / pace.usual, max_projected_votes))
}

// Divides a party's projected votes as its published ones are divided. Returns its lines of the
// ballot: the list's, and then each candidate's.
fn share_out(projected: Votes, list_votes: Votes, personal_votes: [Votes]) -> Tally {
  party_votes = list_votes + personal_votes.sum()
  shares = personal_votes.map(own => {
    if party_votes == 0 { Votes(0) } else { Votes(i128(projected) * own / party_votes) }
  })

  rest: Tally = [projected - shares.sum()]
  rest + shares
}
