// The share of the votes that a party needs before it can win a seat.
import ./votes { Votes }

// A fraction, so that a threshold such as 1 in 150 is exact.
pub data Threshold { share: Size, of: Size }
  where 1 <= of and share <= of, "must be a fraction from 0 to 1"

pub spec fn reaches(party_votes: Int, all_votes: Int, threshold: Threshold) -> Bool {
  party_votes * threshold.of >= all_votes * threshold.share
}

pub fn Threshold.is_reached(self, party_votes: Votes, all_votes: Votes) -> Bool {
  claim result == reaches(party_votes, all_votes, self)

  // No threshold shuts out a party that has every vote, and a threshold of zero shuts out nobody.
  claim if party_votes == all_votes or @share == 0 { result }

  i128(party_votes) * @of >= i128(all_votes) * @share
}

// The fewest extra votes with which the party would reach it. They count in the total too. Returns
// none if no number of votes would do.
pub fn Threshold.shortfall(self, party_votes: Votes, all_votes: Votes) -> Votes? {
  claim every extra: Votes {
    reaches(party_votes + extra, all_votes + extra, self) == covers(extra, result)
  }

  if @is_reached(party_votes, all_votes) { return 0 }
  if @share == @of { return none }
  gap = i128(all_votes) * @share - i128(party_votes) * @of
  gain_per_vote = @of - @share
  Votes.of((gap + gain_per_vote - 1) / gain_per_vote)
}

pub spec fn covers(extra: Int, shortfall: Votes?) -> Bool {
  shortfall is some(least) and extra >= least
}
