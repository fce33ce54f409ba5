// Fills the seats that a party has won with its candidates, by their personal votes.
import ./seats { Average, seats_of }
import ./votes { Votes }

// Places on a party's list, counted from 0, with the first to be seated first.
pub type Ranking = List<Size>

// A candidate in one region: the party's position on the ballot, and their place on its list.
pub data Nominee { party: Size, place: Size }

// More votes come first, and the party's own order settles a tie.
pub spec fn ranks_above(place: Int, votes: Int, other_place: Int, other_votes: Int) -> Bool {
  votes > other_votes or (votes == other_votes and place < other_place)
}

// Everyone is ranked, once, and in that order.
pub spec fn is_ranking(ranking: Ranking, personal_votes: [Int]) -> Bool {
  ranking.size == personal_votes.size
    and (every place in ranking { place < personal_votes.size })
    and (every place in 0..personal_votes.size {
      any ranked in ranking { ranked == place }
    })
    and ranking.sum(place => personal_votes.get(place) else 0) == personal_votes.sum()
    and every later in 0..ranking.size {
      every earlier in 0..later {
        (first, second) = (ranking[earlier], ranking[later])
        ranks_above(first, personal_votes[first], second, personal_votes[second])
      }
    }
}

pub fn rank(personal_votes: [Votes]) -> Ranking {
  claim is_ranking(result, personal_votes)

  places: Ranking = List.filled_by(personal_votes.size, place => place)
  places.sorted_by(place => (-personal_votes[place], place))
}

// Returns the winner of each award. `rankings` has a ranking for each party.
pub fn fill_seats(awards: [Average], rankings: [Ranking]) -> List<Nominee> {
  require every award in awards { award.party < rankings.size }
  proved require every ranking in rankings { ranking.all_distinct(place => place) }

  // A party's first seat goes to the first in its ranking, its second to the second, and so on.
  claim result.size == awards.size
  claim every seat, award in awards {
    is_next_in_line(result[seat], rankings, award, awards[..seat])
  }

  claim result.all_distinct(winner => winner) and are_top_ranked(result, rankings, awards)

  var winners = List<Nominee>(), seated = List.filled(rankings.size, 0)
  for done, award in awards {
    invariant every party, count in seated { count == seats_of(party, awards[..done]) }
    invariant are_top_ranked(winners, rankings, awards[..done])

    winners.push(Nominee { party: award.party, place: rankings[award.party][seated[award.party]] })
    seated[award.party] += 1
  }

  winners
}

pub spec fn is_next_in_line(
  winner: Nominee,
  rankings: [Ranking],
  award: Average,
  earlier: [Average],
) -> Bool {
  winner.party == award.party
    and rankings.get(award.party)?.get(seats_of(award.party, earlier)) == winner.place
}

// The winners are the first of each party's ranking, as many as it has awards.
pub spec fn are_top_ranked(winners: [Nominee], rankings: [Ranking], awards: [Average]) -> Bool {
  every party, ranking in rankings {
    every rank, place in ranking {
      is_elected(party, place, winners) == (rank < seats_of(party, awards))
    }
  }
}

pub spec fn is_elected(party: Int, place: Int, winners: [Nominee]) -> Bool {
  any winner in winners { winner.party == party and winner.place == place }
}
