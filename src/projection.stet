// What `PROJECT on` adds: the likely votes of the precincts that are neither reported nor guessed.
import ./baseline { Baseline }
import ./election { Election, PartyList, Region }
import ./guesses { Source, Sources }
import ./outcomes { NationalVotes, national_votes }
import ./sparse { SparseTally }
import ./state { RegionTotal }
import ./votes { Tally, Votes }

// The most votes that are projected for one party in one region.
const max_projected_votes = 1_000_000_000

// A party's published votes, over its baseline votes in the same precincts.
data Pace { published: Votes, usual: Votes }

// The same two figures for every party, in all regions together.
data NationalPaces { published: NationalVotes, usual: NationalVotes }

// Returns each region's projected votes. It's given no guessed or assumed votes, so they can't
// affect a pace.
pub fn project(
  election: Election,
  baseline: Baseline,
  published: [RegionTotal],
  sources: Sources,
) -> List<Tally> {
  claim result.size == election.regions.size

  // Nothing is projected where every precinct is reported or guessed.
  claim every at, tally in result {
    sources[at].has(:projection) or tally.all(count => count == 0)
  }

  usual = List.filled_by(election.regions.size, at => RegionTotal {
    precincts_reported: published[at].precincts_reported,
    tally: usual_total(election.regions[at], baseline.regions[at], sources[at], :report),
  })

  nation = NationalPaces {
    published: national_votes(election, published),
    usual: national_votes(election, usual),
  }

  List.filled_by(election.regions.size, at => {
    remaining = usual_total(election.regions[at], baseline.regions[at], sources[at], :projection)
    project_region(election.regions[at], nation, published[at].tally, usual[at].tally, remaining)
  })
}

// The baseline votes of the region's precincts that have that source.
fn usual_total(region: Region, usual: [SparseTally], sources: [Source], wanted: Source) -> Tally {
  claim result.size == region.choices.size
  claim every choice, count in result { count == usual_votes(usual, sources, wanted, choice) }

  var total = region.empty_tally()
  for precinct, source in sources {
    if source == wanted { sparse.add_to(edit total, usual[precinct]) }
  }

  total
}

spec fn usual_votes(usual: [SparseTally], sources: [Source], wanted: Source, choice: Int) -> Int {
  claim if not sources.has(wanted) { result == 0 }

  source = sources.last() else return 0
  last = sources.size - 1
  usual_votes(usual, sources[..last], wanted, choice)
    + if source == wanted and last < usual.size { sparse.votes_at(usual[last], choice) } else { 0 }
}

// `usual` is the baseline of the reported precincts, and `remaining` of those to project.
fn project_region(
  region: Region,
  nation: NationalPaces,
  published: Tally,
  usual: Tally,
  remaining: Tally,
) -> Tally {
  claim if remaining.all(count => count == 0) { result.all(count => count == 0) }

  var tally = Tally()
  for list in region.lists {
    regional = Pace { published: list.party_votes(published), usual: list.party_votes(usual) }
    national = Pace {
      published: nation.published.by_party[list.party],
      usual: nation.usual.by_party[list.party],
    }

    projected = at_pace(list.party_votes(remaining), regional, national)
    tally.append(share_out(projected, list.list_votes(published), list.personal_votes(published)))
  }

  tally
}

fn at_pace(remaining: Votes, regional: Pace, national: Pace) -> Votes {
  claim if regional.usual != 0 { is_scaled(result, remaining, regional) }
  claim if regional.usual == 0 and national.usual != 0 { is_scaled(result, remaining, national) }
  claim if regional.usual == national.usual == 0 { result == min(remaining, 1_000_000_000) }

  // No pace makes votes out of no precincts.
  claim if remaining == 0 { result == 0 }

  pace = if regional.usual > 0 {
    regional
  } else if national.usual > 0 {
    national
  } else {
    Pace { published: 1, usual: 1 }
  }

  Votes(min(i128(remaining) * pace.published / pace.usual, max_projected_votes))
}

spec fn is_scaled(projected: Int, remaining: Int, pace: Pace) -> Bool {
  projected <= 1_000_000_000
    and projected * pace.usual <= remaining * pace.published
    and (projected == 1_000_000_000 or remaining * pace.published < (projected + 1) * pace.usual)
}

// Divides a party's projected votes as its published ones are divided. Returns its lines of the
// ballot: the list's, and then each candidate's.
fn share_out(projected: Votes, list_votes: Votes, personal_votes: [Votes]) -> Tally {
  spec whole = list_votes + personal_votes.sum()
  claim result.size == 1 + personal_votes.size
  claim every place, own in personal_votes { is_share(result[1 + place], projected, own, whole) }

  // Rounding neither loses a vote nor makes one up.
  claim result.sum() == projected

  party_votes = list_votes + personal_votes.sum()
  shares = personal_votes.map(own => {
    if party_votes == 0 { Votes(0) } else { Votes(i128(projected) * own / party_votes) }
  })

  rest: Tally = [projected - shares.sum()]
  rest + shares
}

spec fn is_share(share: Int, projected: Int, own: Int, whole: Int) -> Bool {
  if whole == 0 { share == 0 } else { share * whole <= projected * own < (share + 1) * whole }
}
