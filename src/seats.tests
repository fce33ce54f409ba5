fn unlimited(party_votes: [Votes]) -> List<Contender> {
  party_votes.map(votes => Contender { votes, seat_limit: max_seats })
}

fn winners(method: Method, tie_rule: TieRule, contenders: [Contender], seats: Seats) -> List<Size> {
  allocate(Rules { method, tie_rule }, contenders, seats).awards.map(award => award.party)
}

test "the textbook example, by both methods" {
  contenders = unlimited([100_000, 80_000, 30_000, 20_000])
  expect winners(:dhondt, :most_votes, contenders, 8) == [0, 1, 0, 1, 0, 2, 1, 0]
  expect winners(:sainte_lague, :most_votes, contenders, 8) == [0, 1, 0, 2, 1, 0, 3, 1]
}

test "equal averages follow the declared tie rule" {
  expect winners(:dhondt, :most_votes, unlimited([100, 200]), 2) == [1, 1]
  expect winners(:dhondt, :ballot_order, unlimited([100, 200]), 2) == [1, 0]
  expect winners(:dhondt, each(TieRule.all), unlimited([7, 7, 7]), 4) == [0, 1, 2, 0]
}

test "averages that a float can't tell apart aren't a tie" {
  votes = 900_000_000_000_000
  slightly_less = Average { party: 0, votes: votes / 1_000 * 1_001 + 1, divisor: 1_001 }
  slightly_more = Average { party: 1, votes: votes + 1, divisor: 1_000 }
  expect F64(slightly_less.votes) / 1_001.0 == F64(slightly_more.votes) / 1_000.0
  expect slightly_more.outranks(slightly_less, each(TieRule.all))
}

test "a party at its limit passes the seat on, and seats that nobody can take stay empty" {
  contenders = [
    Contender { votes: 900, seat_limit: 1 },
    Contender { votes: 800, seat_limit: 0 },
    Contender { votes: 1, seat_limit: 2 },
  ]
  expect winners(:dhondt, :most_votes, contenders, 5) == [0, 2, 2]
  expect winners(:dhondt, :most_votes, [], 5) == []
}

test "one party can take the most seats with the most votes" {
  rules = Rules { method: :sainte_lague, tie_rule: :most_votes }
  expect allocate(rules, unlimited([votes.max_votes, 1]), max_seats).won == [max_seats, 0]
}
