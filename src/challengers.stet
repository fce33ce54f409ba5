// Who came nearest to each seat, among the candidates who won none.
import ./election { Region }
import ./projection { RegionResult }
import ./seats { Average, Rules }
import ./votes { Tally }
import ./winners { Nominee }

// `needs` is the fewest extra votes with which the party's average would outrank the seat's.
pub data Challenger { nominee: Nominee, average: Average, needs: Int }

// `needs` is the fewest extra personal votes with which they'd be ranked above the seat's winner.
pub data Rival { nominee: Nominee, needs: Int }

// The party with the highest average that won no seat, and the candidate that it would seat next.
pub fn from_other_party(rules: Rules, result: RegionResult, seat: Size) -> Challenger? {
  award = result.allocation.awards[seat]
  average = try seats.best_bid(rules, result.contenders, result.allocation.won, except: award.party)
  nominee = first_unseated(result, average.party) else panic("a party with a bid has a candidate")
  needs = average.votes_to_outrank(award, rules.tie_rule) - average.votes
  Challenger { nominee, average, needs }
}

pub fn from_same_party(region: Region, tally: Tally, result: RegionResult, seat: Size) -> Rival? {
  winner = result.winners[seat]
  nominee = try first_unseated(result, winner.party)
  personal_votes = region.lists[winner.party].personal_votes(tally)
  gap = personal_votes[winner.place] - personal_votes[nominee.place]
  wins_a_tie = nominee.place < winner.place
  Rival { nominee, needs: if wins_a_tie { gap } else { gap + 1 } }
}

fn first_unseated(result: RegionResult, party: Size) -> Nominee? {
  Nominee { party, place: try result.rankings[party].get(result.allocation.won[party]) }
}
