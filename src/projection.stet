// Turns votes into seats. Every listing gets its seats from here, so they can't disagree.
import ./election { Election, Region }
import ./election_file { Id }
import ./seats { Allocation, Contender }
import ./state { RegionTotal }
import ./thresholds { reaches }
import ./votes { Tally, Votes }
import ./winners { Nominee, Ranking }

// Each party's votes in all regions together.
pub data NationalVotes { by_party: Map<Id, Votes>, total: Votes }

pub fn national_votes(election: Election, totals: [RegionTotal]) -> NationalVotes {
  var by_party: Map<Id, Votes> = Map.of(election.parties, party => (party.id, Votes(0)))
  for position, region in election.regions {
    for list in region.lists {
      by_party[list.party] += list.party_votes(totals[position].tally)
    }
  }

  NationalVotes { by_party, total: by_party.values().sum() }
}

// `contenders` and `rankings` are in the order of the region's lists, and `winners` is in the order
// of the awards.
pub data RegionResult {
  contenders: List<Contender>,
  allocation: Allocation,
  rankings: List<Ranking>,
  winners: List<Nominee>,
}

pub fn project(
  election: Election,
  nation: NationalVotes,
  region: Region,
  tally: Tally,
) -> RegionResult {
  claim result.contenders.size == region.lists.size
  claim result.allocation == seats.allocate(election.rules, result.contenders, region.seats)
  claim result.winners == winners.fill_seats(result.allocation.awards, result.rankings)

  // A party that qualifies may win a seat for each of its candidates, and any other wins none.
  claim every party, list in region.lists {
    contender = result.contenders[party]
    if qualifies(election, nation, region, list.party, contender.votes, tally.sum()) {
      contender.seat_limit == list.candidates.size
    } else {
      contender.seat_limit == 0
    }
  }

  region_votes: Votes = tally.sum()
  contenders = region.lists.map(list => {
    votes = list.party_votes(tally)
    may_win = votes > 0
      and region.threshold.is_reached(votes, region_votes)
      and election.national_threshold.is_reached(nation.by_party[list.party], nation.total)
    Contender { votes, seat_limit: if may_win { list.candidates.size } else { 0 } }
  })

  allocation = seats.allocate(election.rules, contenders, region.seats)
  rankings = region.lists.map(list => winners.rank(list.personal_votes(tally)))
  RegionResult {
    contenders,
    rankings,
    winners: winners.fill_seats(allocation.awards, rankings),
    allocation,
  }
}

pub spec fn qualifies(
  election: Election,
  nation: NationalVotes,
  region: Region,
  party: Id,
  party_votes: Int,
  region_votes: Int,
) -> Bool {
  party_votes > 0
    and reaches(party_votes, region_votes, region.threshold)
    and reaches(nation.by_party.get(party) else 0, nation.total, election.national_threshold)
}
