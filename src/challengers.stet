// Who came nearest to each seat, among the candidates who won none.
part recount

import ./election { Election, Region, positions_match_ids }
import ./election_file { Id }
import ./outcomes { NationalVotes, Outcome, outcome_of }
import ./seats {
  Average, Contender, Rules, Seats, divisor_after, is_ahead, is_right_award, seats_of,
}
import ./thresholds { covers }
import ./votes { Tally, Votes }
import ./winners { Nominee, Ranking, is_elected, is_next_in_line, is_ranking, ranks_above }

// A party that needs more votes than this isn't a challenger.
const max_needs = 1_000_000_000

// `needs` is the fewest extra list votes with which the party would put the seat's winner out, and
// `nominee` in. `average` has the party's present votes.
pub data Challenger { nominee: Nominee, average: Average, needs: Int }

// `needs` is the fewest extra personal votes with which they'd be ranked above the seat's winner.
pub data Rival { nominee: Nominee, needs: Int }

// The rank in its party of the candidate who would take this seat. The party keeps its earlier
// seats, and has to take every later or empty one first, or the winner would just move down to it.
spec fn rank_to_take(seats: Seats, outcome: Outcome, seat: Size, party: Int) -> Int {
  require seat < outcome.winners.size

  seats_of(party, outcome.allocation.awards[..seat]) + seats - seat - 1
}

// Whether with `extra` votes the party qualifies, and has such a candidate who outranks the winner.
spec fn takes_seat(
  rules: Rules,
  seats: Seats,
  outcome: Outcome,
  seat: Size,
  party: Size,
  extra: Int,
) -> Bool {
  require seat < outcome.winners.size, party < outcome.contenders.size

  held = outcome.allocation.awards[seat]
  rank = rank_to_take(seats, outcome, seat, party)
  votes = outcome.contenders[party].votes + extra
  party != held.party
    and covers(extra, outcome.shortfalls[party])
    and rank < outcome.rankings[party].size
    and not is_ahead(rules.tie_rule, held, party, votes, divisor_after(rules.method, rank))
}

// The party that would take this seat, out of the region's `seats`, with the fewest extra votes.
pub fn from_other_party(rules: Rules, seats: Seats, outcome: Outcome, seat: Size) -> Challenger? {
  require seat < outcome.winners.size <= seats
  proved require outcome.has_highest_averages(rules)

  claim if result is some(challenger) {
    is_challenge(challenger, rules, seats, outcome, seat) and 1 <= challenger.needs <= 1_000_000_000
  }

  // No party would take it with fewer votes, or with as many from earlier on the ballot.
  claim is_nearest(result, rules, seats, outcome, seat, parties: outcome.contenders.size)

  var earlier_seats = List.filled(outcome.contenders.size, 0)
  for award in outcome.allocation.awards[..seat] { earlier_seats[award.party] += 1 }
  prove every party, kept in earlier_seats {
    kept == seats_of(party, outcome.allocation.awards[..seat])
  }

  var nearest: Challenger? = none
  for party, kept in earlier_seats {
    invariant if nearest is some(leader) {
      leader.nominee.party < party
        and is_challenge(leader, rules, seats, outcome, seat)
        and 1 <= leader.needs <= max_needs
    }

    challenger = challenge(rules, seats, outcome, seat, party, kept) else continue
    if challenger.needs > max_needs { continue }
    if nearest is some(leader) and leader.needs <= challenger.needs { continue }
    nearest = challenger
  }

  nearest
}

// What one party needs for this seat, given that it won `kept` of the earlier ones.
fn challenge(
  rules: Rules,
  seats: Seats,
  outcome: Outcome,
  seat: Size,
  party: Size,
  kept: Int,
) -> Challenger? {
  proved require seat < outcome.winners.size <= seats and party < outcome.contenders.size
  proved require kept == seats_of(party, outcome.allocation.awards[..seat])
  proved require outcome.has_highest_averages(rules)

  claim every extra: Votes {
    takes_seat(rules, seats, outcome, seat, party, extra)
      == (result is some(challenger) and extra >= challenger.needs)
  }

  claim if result is some(challenger) {
    challenger.nominee.party == party
      and challenger.needs >= 1
      and is_challenge(challenger, rules, seats, outcome, seat)
  }

  held = outcome.allocation.awards[seat]
  if party == held.party { return none }
  rank = kept + seats - seat - 1
  prove outcome.allocation.won[party] <= rank
  place = try outcome.rankings[party].get(rank)
  to_qualify = try outcome.shortfalls[party]
  average = Average {
    party,
    votes: outcome.contenders[party].votes,
    divisor: rules.method.divisor(rank),
  }

  to_outrank = average.votes_to_outrank(held, rules.tie_rule) - average.votes
  Challenger { nominee: Nominee { party, place }, average, needs: max(to_qualify, to_outrank) }
}

// The party takes the seat with the votes that it needs, and this is the candidate who gets it.
spec fn is_challenge(
  challenger: Challenger,
  rules: Rules,
  seats: Seats,
  outcome: Outcome,
  seat: Size,
) -> Bool {
  require seat < outcome.winners.size

  party = challenger.nominee.party
  rank = rank_to_take(seats, outcome, seat, party)
  party < outcome.contenders.size
    and takes_seat(rules, seats, outcome, seat, party, challenger.needs)
    and outcome.rankings[party].get(rank) == challenger.nominee.place
    and not is_elected(party, challenger.nominee.place, outcome.winners)
    and challenger.average.party == party
    and challenger.average.votes == outcome.contenders[party].votes
    and challenger.average.divisor == divisor_after(rules.method, rank)
}

spec fn is_nearest(
  challenger: Challenger?,
  rules: Rules,
  seats: Seats,
  outcome: Outcome,
  seat: Size,
  parties: Int,
) -> Bool {
  require seat < outcome.winners.size, parties <= outcome.contenders.size

  every party in 0..parties {
    every extra in 0..=1_000_000_000 {
      if takes_seat(rules, seats, outcome, seat, party, extra) {
        challenger is some(Challenger { nominee, needs, .. })
          and (needs < extra or (needs == extra and nominee.party <= party))
      }
    }
  }
}

pub fn from_same_party(region: Region, tally: Tally, outcome: Outcome, seat: Size) -> Rival? {
  require seat < outcome.winners.size
  proved require outcome.has_rankings_of(region, tally)

  spec holder = outcome.winners[seat]
  spec votes = region.candidate_votes(region.lists[holder.party], tally)
  claim (result is none)
    == every place in 0..votes.size { is_elected(holder.party, place, outcome.winners) }

  claim if result is some(Rival { nominee, .. }) {
    nominee.party == holder.party and is_first_unelected(nominee, outcome)
  }

  // The winner stays ahead until the rival has the votes that they need.
  claim if result is some(Rival { nominee, needs }) {
    needs >= 1 and every extra in 0..=needs {
      ranks_above(holder.place, votes[holder.place], nominee.place, votes[nominee.place] + extra)
        == (extra < needs)
    }
  }

  winner = outcome.winners[seat]
  proof positions_match_ids(region, winner.party, tally)
  nominee = try first_unseated(outcome, winner.party)
  personal_votes = region.lists[winner.party].personal_votes(tally)
  gap = personal_votes[winner.place] - personal_votes[nominee.place]
  wins_a_tie = nominee.place < winner.place
  Rival { nominee, needs: if wins_a_tie { gap } else { gap + 1 } }
}

fn first_unseated(outcome: Outcome, party: Size) -> Nominee? {
  Nominee { party, place: try outcome.rankings[party].get(outcome.allocation.won[party]) }
}

// They won no seat, and everyone above them in their party's ranking did.
spec fn is_first_unelected(nominee: Nominee, outcome: Outcome) -> Bool {
  ranking = outcome.rankings.get(nominee.party) else return false
  not is_elected(nominee.party, nominee.place, outcome.winners) and any rank, place in ranking {
    place == nominee.place
      and every above in 0..rank { is_elected(nominee.party, ranking[above], outcome.winners) }
  }
}
