// Fills the seats that a party has won with its candidates, by their personal votes.
import ./seats { Average, seats_of }
import ./votes { Votes }

// Places on a party's list, counted from 0, with the first to be seated first.
pub type Ranking = List<Size>

// A candidate in one region: the party's position on the ballot, and their place on its list.
pub data Nominee { party: Size, place: Size }

pub fn rank(personal_votes: [Votes]) -> Ranking {
  // Everyone is ranked, once. More votes come first, and the party's own order settles a tie.
  claim result.size == personal_votes.size
  claim every place in result { place < personal_votes.size }
  claim every later in 0..result.size {
    every earlier in 0..later {
      (first, second) = (result[earlier], result[later])
      personal_votes[first] > personal_votes[second]
        or (personal_votes[first] == personal_votes[second] and first < second)
    }
  }

  places: Ranking = List.filled_by(personal_votes.size, place => place)
  places.sorted_by(place => (-personal_votes[place], place))
}

// Returns the winner of each award. `rankings` has a ranking for each party.
pub fn fill_seats(awards: [Average], rankings: [Ranking]) -> List<Nominee> {
  require every award in awards { award.party < rankings.size }

  // A party's first seat goes to the first in its ranking, its second to the second, and so on.
  claim result.size == awards.size
  claim every seat, award in awards {
    is_next_in_line(result[seat], rankings, award, awards[..seat])
  }

  var winners = List<Nominee>(), seated = List.filled(rankings.size, 0)
  for done, award in awards {
    invariant every party, count in seated { count == seats_of(party, awards[..done]) }

    winners.push(Nominee { party: award.party, place: rankings[award.party][seated[award.party]] })
    seated[award.party] += 1
  }

  winners
}

pub spec fn is_next_in_line(
  winner: Nominee,
  rankings: [Ranking],
  award: Average,
  earlier: [Average],
) -> Bool {
  winner.party == award.party
    and rankings.get(award.party)?.get(seats_of(award.party, earlier)) == winner.place
}
