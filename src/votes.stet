// Numbers of votes.

// The most votes that one request may carry, over all of its choices.
pub const max_request_votes = 1_000_000_000

// This is more than all the precincts together can report.
pub const max_votes = 1_000_000_000_000_000

pub type Votes = Int where 0 <= it <= max_votes

// The votes for each choice on one region's ballot, in the ballot's order.
pub type Tally = List<Votes>
