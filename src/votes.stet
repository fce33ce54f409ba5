// Numbers of votes.

// The most votes that one request may carry, over all of its choices.
pub const max_request_votes = 1_000_000_000

// This is more than all the precincts together can report, with any scenario on top.
pub const max_votes = 1_000_000_000_000_000

pub type Votes = Int where 0 <= it <= max_votes

// The votes for each choice on one region's ballot, in the ballot's order.
pub type Tally = List<Votes>

pub fn added(tally: Tally, extra: Tally) -> Tally {
  require tally.size == extra.size

  claim result.size == tally.size
  claim every i in 0..tally.size { result[i] == tally[i] + extra[i] }
  claim result.sum() == tally.sum() + extra.sum()

  var sums = Tally()
  for i, count in tally { sums.push(count + extra[i]) }
  sums
}

// Returns a region's totals after one precinct's `earlier` votes are replaced by `later`.
pub fn replaced(totals: Tally, earlier: Tally, later: Tally) -> Tally {
  require totals.size == earlier.size == later.size

  claim result.size == totals.size
  claim every i in 0..totals.size { result[i] == totals[i] - earlier[i] + later[i] }

  var tally = Tally()
  for i, total in totals { tally.push(total - earlier[i] + later[i]) }
  tally
}
