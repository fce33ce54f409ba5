// Awards one region's seats to its parties by highest averages. Averages are never rounded.
import json { Json }
import ./votes { Votes }

pub const max_seats = 1_000

pub type Seats = Int where 0 <= it <= max_seats
pub type Divisor = Int where 1 <= it <= 2 * max_seats + 1

pub type Method = dhondt | sainte_lague

// Equal averages go to the party with more votes, and then to the earlier one on the ballot, or
// else just to the earlier one.
pub type TieRule = most_votes | ballot_order

pub Method is Json
pub TieRule is Json

pub data Rules { method: Method, tie_rule: TieRule }

// `seat_limit` is the most seats that the party may take.
pub data Contender { votes: Votes, seat_limit: Size }

// A party's bid for one seat, which is the fraction votes/divisor. `party` is its position on the
// ballot.
pub data Average { party: Size, votes: Int, divisor: Divisor } where votes >= 0

pub Average is Shown {
  fn text(self) -> Text { "{@votes}/{@divisor}" }
}

// `awards` has the winning average for each seat, in order, and `won` has each party's seats.
pub data Allocation { awards: List<Average>, won: List<Seats> }

// ## The rules, as the claims state them

pub spec fn divisor_after(method: Method, seats_won: Int) -> Int {
  match method {
    :dhondt => seats_won + 1
    :sainte_lague => 2 * seats_won + 1
  }
}

// Whether `average` comes before that party's votes/divisor.
pub spec fn is_ahead(
  rule: TieRule,
  average: Average,
  party: Int,
  votes: Int,
  divisor: Int,
) -> Bool {
  lead = average.votes * divisor - votes * average.divisor
  wins_tie = match rule {
    :most_votes => average.votes > votes or (average.votes == votes and average.party < party)
    :ballot_order => average.party < party
  }

  lead > 0 or (lead == 0 and wins_tie)
}

// Whether `average` comes before the next bid of a party that has `won` seats, if it has a bid
// left.
pub spec fn beats_next_bid(
  rules: Rules,
  average: Average,
  party: Int,
  contender: Contender,
  won: Int,
) -> Bool {
  party == average.party
    or won >= contender.seat_limit
    or is_ahead(rules.tie_rule, average, party, contender.votes, divisor_after(rules.method, won))
}

pub spec fn seats_of(party: Int, awards: [Average]) -> Int {
  awards.count(award => award.party == party)
}

// ## Comparing

pub fn Average.outranks(self, other: Average, rule: TieRule) -> Bool {
  claim result == is_ahead(rule, self, other.party, other.votes, other.divisor)

  mine = i128(@votes) * other.divisor
  theirs = i128(other.votes) * @divisor
  if mine != theirs { return mine > theirs }
  if rule is :most_votes and @votes != other.votes { return @votes > other.votes }
  @party < other.party
}

// The fewest votes with which this bid would outrank `target`.
pub fn Average.votes_to_outrank(self, target: Average, rule: TieRule) -> Int {
  claim Average { ..self, votes: result }.outranks(target, rule)
  claim every more: Int {
    if more > result { Average { ..self, votes: more }.outranks(target, rule) }
  }

  claim every fewer in 0..result { not Average { ..self, votes: fewer }.outranks(target, rule) }

  // With these votes, the two are equal or this one is short by less than a vote.
  level = target.votes * @divisor / target.divisor
  if Average { ..self, votes: level }.outranks(target, rule) { level } else { level + 1 }
}

// ## Awarding

pub fn Method.divisor(self, seats_won: Seats) -> Divisor {
  claim result == divisor_after(self, seats_won)

  step = if self is :dhondt { 1 } else { 2 }
  1 + step * seats_won
}

// Returns the highest of the parties' next bids, or none if none has a bid left.
fn best_bid(rules: Rules, contenders: [Contender], won: [Seats]) -> Average? {
  require won.size == contenders.size

  claim (result is none)
    == every party, contender in contenders { won[party] >= contender.seat_limit }

  claim if result is some(best) {
    best.party < contenders.size
      and won[best.party] < contenders[best.party].seat_limit
      and best.votes == contenders[best.party].votes
      and best.divisor == divisor_after(rules.method, won[best.party])
      and every party, contender in contenders {
        beats_next_bid(rules, best, party, contender, won[party])
      }
  }

  var best: Average? = none
  for party, contender in contenders {
    if won[party] >= contender.seat_limit { continue }
    bid = Average { party, votes: contender.votes, divisor: rules.method.divisor(won[party]) }
    if best is some(leader) and leader.outranks(bid, rules.tie_rule) { continue }
    best = bid
  }

  best
}

pub fn allocate(rules: Rules, contenders: [Contender], seats: Seats) -> Allocation {
  // The parties' seats agree with the awards, and no party is over its limit.
  claim result.won.size == contenders.size and result.won.sum() == result.awards.size
  claim every party, contender in contenders {
    result.won[party] == seats_of(party, result.awards)
      and result.won[party] <= contender.seat_limit
  }

  // No seat is made up, and one stays empty only if no party can take it.
  claim result.awards.size <= seats
  claim result.awards.size == seats
    or every party, contender in contenders { result.won[party] == contender.seat_limit }

  // Each seat in turn goes to the highest average.
  claim every seat, award in result.awards {
    is_right_award(rules, contenders, result.awards[..seat], award)
  }

  // No party is left out with an average that should have come before another party's seat.
  claim every award in result.awards {
    every party, contender in contenders {
      beats_next_bid(rules, award, party, contender, result.won[party])
    }
  }

  var awards = List<Average>(), won: List<Seats> = List.filled(contenders.size, 0)
  while awards.size < seats {
    best = best_bid(rules, contenders, won) else break
    awards.push(best)
    won[best.party] += 1
  }

  Allocation { awards, won }
}

pub spec fn is_right_award(
  rules: Rules,
  contenders: [Contender],
  earlier: [Average],
  award: Average,
) -> Bool {
  award.party < contenders.size
    and award.votes == contenders[award.party].votes
    and award.divisor == divisor_after(rules.method, seats_of(award.party, earlier))
    and every party, contender in contenders {
      beats_next_bid(rules, award, party, contender, seats_of(party, earlier))
    }
}
