// Who came nearest to each seat, among the candidates who won none.
import ./election { Region, positions_match_ids }
import ./projection { RegionResult }
import ./seats { Average, Rules, beats_next_bid, divisor_after, is_ahead }
import ./votes { Tally, Votes }
import ./winners { Nominee, is_elected, is_ranking, ranks_above }

// `needs` is the fewest extra votes with which the party's average would outrank the seat's.
pub data Challenger { nominee: Nominee, average: Average, needs: Int }

// `needs` is the fewest extra personal votes with which they'd be ranked above the seat's winner.
pub data Rival { nominee: Nominee, needs: Int }

// The party with the highest average that won no seat, and the candidate that it would seat next.
pub fn from_other_party(rules: Rules, outcome: RegionResult, seat: Size) -> Challenger? {
  require seat < outcome.winners.size
  proved require outcome.has_highest_averages(rules)

  spec held = outcome.allocation.awards[seat]
  spec won = outcome.allocation.won
  claim (result is none) == every party, contender in outcome.contenders {
    party == held.party or won[party] >= contender.seat_limit
  }

  // The average is another party's next bid, and no third party has a better one.
  claim if result is some(Challenger { average, .. }) {
    average.party != held.party
      and average.party < won.size
      and won[average.party] < outcome.contenders[average.party].seat_limit
      and average.votes == outcome.contenders[average.party].votes
      and average.divisor == divisor_after(rules.method, won[average.party])
      and every party, contender in outcome.contenders {
        party == held.party or beats_next_bid(rules, average, party, contender, won[party])
      }
  }

  claim if result is some(Challenger { nominee, average, .. }) {
    nominee.party == average.party and is_first_unelected(nominee, outcome)
  }

  // The seat's average stays ahead until the challenger has the votes that it `needs`.
  claim if result is some(Challenger { average, needs, .. }) {
    needs >= 1 and every extra in 0..=needs {
      is_ahead(rules.tie_rule, held, average.party, average.votes + extra, average.divisor)
        == (extra < needs)
    }
  }

  award = outcome.allocation.awards[seat]
  average =
    try seats.best_bid(rules, outcome.contenders, outcome.allocation.won, except: award.party)
  nominee = first_unseated(outcome, average.party) else panic("a party with a bid has a candidate")
  needs = average.votes_to_outrank(award, rules.tie_rule) - average.votes
  Challenger { nominee, average, needs }
}

pub fn from_same_party(region: Region, tally: Tally, outcome: RegionResult, seat: Size) -> Rival? {
  require seat < outcome.winners.size
  proved require outcome.has_rankings_of(region, tally)

  spec holder = outcome.winners[seat]
  spec votes = region.candidate_votes(region.lists[holder.party], tally)
  claim (result is none)
    == every place in 0..votes.size { is_elected(holder.party, place, outcome.winners) }

  claim if result is some(Rival { nominee, .. }) {
    nominee.party == holder.party and is_first_unelected(nominee, outcome)
  }

  // The winner stays ahead until the rival has the votes that they need.
  claim if result is some(Rival { nominee, needs }) {
    needs >= 1 and every extra in 0..=needs {
      ranks_above(holder.place, votes[holder.place], nominee.place, votes[nominee.place] + extra)
        == (extra < needs)
    }
  }

  winner = outcome.winners[seat]
  proof positions_match_ids(region, winner.party, tally)
  nominee = try first_unseated(outcome, winner.party)
  personal_votes = region.lists[winner.party].personal_votes(tally)
  gap = personal_votes[winner.place] - personal_votes[nominee.place]
  wins_a_tie = nominee.place < winner.place
  Rival { nominee, needs: if wins_a_tie { gap } else { gap + 1 } }
}

fn first_unseated(outcome: RegionResult, party: Size) -> Nominee? {
  Nominee { party, place: try outcome.rankings[party].get(outcome.allocation.won[party]) }
}

// They won no seat, and everyone above them in their party's ranking did.
spec fn is_first_unelected(nominee: Nominee, outcome: RegionResult) -> Bool {
  ranking = outcome.rankings.get(nominee.party) else return false
  not is_elected(nominee.party, nominee.place, outcome.winners) and any rank, place in ranking {
    place == nominee.place
      and every above in 0..rank { is_elected(nominee.party, ranking[above], outcome.winners) }
  }
}
