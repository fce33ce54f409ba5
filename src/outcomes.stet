// Turns a region's votes into its outcome, which is its seats and their winners. Every listing gets
// its seats from here, so they can't disagree.
import ./election { Election, Region, parties_share_the_votes, positions_match_ids }
import ./election_file { Id }
import ./seats { Allocation, Contender, Rules, beats_next_bid, seats_of }
import ./state { RegionTotal }
import ./thresholds { covers, reaches }
import ./votes { Tally, Votes }
import ./winners { Nominee, Ranking, are_top_ranked, is_elected, is_ranking }

// Each party's votes in all regions together.
pub data NationalVotes { by_party: Map<Id, Votes>, total: Votes }

pub fn national_votes(election: Election, totals: [RegionTotal]) -> NationalVotes {
  require fits(election, totals)

  claim every party: Id {
    (result.by_party.get(party) else 0) == votes_across(election.regions, party, totals)
  }

  // Every vote in every region counts toward the national threshold, once.
  claim result.total == totals.sum(total => total.tally.sum())

  var by_party: Map<Id, Votes> = Map.of(election.parties, party => (party.id, Votes(0)))
  for position, region in election.regions {
    invariant by_party.values().sum() == totals[..position].sum(total => total.tally.sum())
    invariant every party: Id {
      (by_party.get(party) else 0) == votes_across(election.regions[..position], party, totals)
    }

    add_votes(edit by_party, region, totals[position].tally)
  }

  NationalVotes { by_party, total: by_party.values().sum() }
}

fn add_votes(edit by_party: Map<Id, Votes>, region: Region, tally: Tally) {
  require tally.size == region.choices.size

  claim by_party.values().sum() == (old by_party).values().sum() + tally.sum()
  claim every party: Id {
    (by_party.get(party) else 0)
      == ((old by_party).get(party) else 0) + region.votes_for_party(party, tally)
  }

  proof parties_share_the_votes(region, tally)
  for at, list in region.lists {
    invariant by_party.values().sum()
      == (old by_party).values().sum()
        + region.lists[..at].sum(each => region.party_votes(each, tally))
    invariant every party: Id {
      (by_party.get(party) else 0)
        == ((old by_party).get(party) else 0)
          + region.lists[..at].sum(each => if each.party == party {
            region.party_votes(each, tally)
          } else {
            0
          })
    }

    proof positions_match_ids(region, at, tally)
    by_party[list.party] += list.party_votes(tally)
  }
}

// Whether there's a total for each region, with a number for each choice on its ballot.
pub fn fits(election: Election, totals: [RegionTotal]) -> Bool {
  totals.size == election.regions.size
    and every at, region in election.regions { totals[at].tally.size == region.choices.size }
}

pub spec fn votes_across(regions: [Region], party: Id, totals: [RegionTotal]) -> Int {
  regions.sum(region => region.votes_for_party(party, totals.get(region.position)?.tally else []))
}

// `winners` is in the order of the awards, and the other lists are in the order of the region's. A
// party's shortfall is the fewest extra votes here with which it would qualify, if any would do.
pub type Outcome {
  pub readonly contenders: List<Contender>,
  pub readonly shortfalls: List<Votes?>,
  pub readonly allocation: Allocation,
  pub readonly rankings: List<Ranking>,
  pub readonly winners: List<Nominee>,
}
  claim @allocation.won.size == @contenders.size == @shortfalls.size == @rankings.size

  // A party competes, with its whole list, exactly if it's short of no votes.
  claim every party, contender in @contenders {
    contender.seat_limit == if @shortfalls[party] == 0 { @rankings[party].size } else { 0 }
  }

  // Each award names a winner from its party, and a party has as many seats as named winners.
  claim @winners.size == @allocation.awards.size == @allocation.won.sum()
  claim every seat, winner in @winners { winner.party == @allocation.awards[seat].party }
  claim every party, seats in @allocation.won {
    seats == seats_of(party, @allocation.awards)
      and seats == @winners.count(winner => winner.party == party)
      and seats <= @contenders[party].seat_limit <= @rankings[party].size
  }

  // Nobody wins two seats, and a party's winners are the top of its ranking.
  claim @winners.all_distinct(winner => winner)
  claim every winner in @winners { @rankings.get(winner.party)?.has(winner.place) == true }
  claim are_top_ranked(@winners, @rankings, @allocation.awards)

pub spec fn Outcome.has_rankings_of(self, region: Region, tally: Tally) -> Bool {
  tally.size == region.choices.size
    and @rankings.size == region.lists.size
    and every party, list in region.lists {
      is_ranking(@rankings[party], region.candidate_votes(list, tally))
    }
}

pub spec fn Outcome.has_highest_averages(self, rules: Rules) -> Bool {
  every award in @allocation.awards {
    every party, contender in @contenders {
      beats_next_bid(rules, award, party, contender, @allocation.won[party])
    }
  }
}

pub fn outcome_of(
  election: Election,
  nation: NationalVotes,
  region: Region,
  tally: Tally,
) -> Outcome {
  require tally.size == region.choices.size

  claim result.contenders.size == region.lists.size

  // A party bids with its own votes, and its candidates are ranked by theirs.
  claim every party, list in region.lists {
    result.contenders[party].votes == region.party_votes(list, tally)
  }

  claim result.has_rankings_of(region, tally)

  // No vote is lost, or counted for two parties.
  claim result.contenders.sum(contender => contender.votes) == tally.sum()

  // Nobody is elected ahead of a candidate of their own party who has more personal votes.
  claim every winner in result.winners {
    votes = region.candidate_votes(region.lists[winner.party], tally)
    every place in 0..votes.size {
      votes[place] <= votes[winner.place] or is_elected(winner.party, place, result.winners)
    }
  }

  claim result.has_highest_averages(election.rules)
  claim result.allocation == seats.allocate(election.rules, result.contenders, region.seats)
  claim result.winners == winners.fill_seats(result.allocation.awards, result.rankings)

  // A party that qualifies may win a seat for each of its candidates, and any other wins none.
  claim every party, list in region.lists {
    contender = result.contenders[party]
    if qualifies(election, nation, region, list.party, contender.votes, tally.sum(), extra: 0) {
      contender.seat_limit == list.candidates.size
    } else {
      contender.seat_limit == 0
    }
  }

  claim every party, list in region.lists {
    votes = result.contenders[party].votes
    every extra: Votes {
      qualifies(election, nation, region, list.party, votes, tally.sum(), extra)
        == covers(extra, result.shortfalls[party])
    }
  }

  proof parties_share_the_votes(region, tally)
  region_votes: Votes = tally.sum()
  party_votes = region.lists.map(list => list.party_votes(tally))
  shortfalls = List.filled_by(region.lists.size, at => {
    shortfall(election, nation, region, region.lists[at].party, party_votes[at], region_votes)
  })

  contenders = List.filled_by(region.lists.size, at => Contender {
    votes: party_votes[at],
    seat_limit: if shortfalls[at] == 0 { region.lists[at].candidates.size } else { 0 },
  })

  allocation = seats.allocate(election.rules, contenders, region.seats)
  rankings = region.lists.map(list => winners.rank(list.personal_votes(tally)))
  elected = winners.fill_seats(allocation.awards, rankings)
  Outcome { contenders, shortfalls, allocation, rankings, winners: elected }
}

fn shortfall(
  election: Election,
  nation: NationalVotes,
  region: Region,
  party: Id,
  party_votes: Votes,
  region_votes: Votes,
) -> Votes? {
  claim every extra: Votes {
    qualifies(election, nation, region, party, party_votes, region_votes, extra)
      == covers(extra, result)
  }

  regional = try region.threshold.shortfall(party_votes, region_votes)
  national = try election.national_threshold.shortfall(nation.by_party[party], nation.total)
  max(max(regional, national), if party_votes == 0 { 1 } else { 0 })
}

// The party's `extra` votes count in the region's and the nation's totals too.
pub spec fn qualifies(
  election: Election,
  nation: NationalVotes,
  region: Region,
  party: Id,
  party_votes: Int,
  region_votes: Int,
  extra: Int,
) -> Bool {
  nationwide = (nation.by_party.get(party) else 0) + extra
  party_votes + extra > 0
    and reaches(party_votes + extra, region_votes + extra, region.threshold)
    and reaches(nationwide, nation.total + extra, election.national_threshold)
}
