// The proof that a challenger's need is the seat's real margin. `takes_seat` compares just two
// averages, and this shows that awarding all the seats again would give the same answer.
part of challengers

// `after` has `extra` list votes for a party that doesn't hold the seat.
pub proof fn needs_are_the_margin(
  rules: Rules,
  seats: Seats,
  before: Outcome,
  after: Outcome,
  seat: Size,
  party: Size,
  extra: Votes,
) {
  require is_awarded(rules, seats, before), is_awarded(rules, seats, after)
  require is_recount(before, after, party, extra), extra <= 1_000_000_000
  require seat < before.winners.size, party != before.winners[seat].party

  spec winner = before.winners[seat]
  spec shown = from_other_party(rules, seats, before, seat)

  // What the challenger needs puts the winner out and the challenger in.
  claim if shown is some(Challenger { nominee, needs, .. })
      and nominee.party == party
      and extra >= needs {
    not is_elected(winner.party, winner.place, after.winners)
      and is_elected(party, nominee.place, after.winners)
  }

  // Fewer votes for any party leave the winner elected.
  claim if shown is none or extra < (shown?.needs else 0) {
    is_elected(winner.party, winner.place, after.winners)
  }

  recount_agrees(rules, seats, before, after, seat, party, extra)
}

// The server's own results meet those conditions, if the votes put no other party under a
// threshold.
pub proof fn list_votes_make_a_recount(
  election: Election,
  region: Region,
  tallies: (Tally, Tally),
  nations: (NationalVotes, NationalVotes),
  before: Outcome,
  after: Outcome,
  party: Size,
  extra: Votes,
) {
  require tallies.0.size == region.choices.size
  require adds_list_votes(region, tallies.0, tallies.1, party, extra)
  require adds_national_votes(nations.0, nations.1, region.lists[party].party, extra)
  require identical(before, outcome_of(election, nations.0, region, tallies.0))
  require identical(after, outcome_of(election, nations.1, region, tallies.1))
  require every other, contender in before.contenders {
    other == party or after.contenders.get(other)?.seat_limit == contender.seat_limit
  }

  claim is_awarded(election.rules, region.seats, before)
  claim is_awarded(election.rules, region.seats, after)
  claim is_recount(before, after, party, extra)

  outcome_is_awarded(election, nations.0, region, tallies.0, before)
  outcome_is_awarded(election, nations.1, region, tallies.1, after)
  prove every other in 0..region.lists.size {
    after.contenders[other].votes
      == before.contenders[other].votes + (if other == party { extra } else { 0 })
  } by {
    only_one_list_gains(region, tallies.0, tallies.1, party, extra, other)
  }

  prove every other, list in region.lists { after.rankings[other] == before.rankings[other] } by {
    only_one_list_gains(region, tallies.0, tallies.1, party, extra, other)
    votes = region.candidate_votes(list, tallies.0)
    ranking_is_unique(before.rankings[other], after.rankings[other], votes, votes.size)
  }

  only_one_list_gains(region, tallies.0, tallies.1, party, extra, party)
  prove covers(0, after.shortfalls[party]) == covers(extra, before.shortfalls[party])
}

spec fn adds_list_votes(
  region: Region,
  tally: Tally,
  later: Tally,
  party: Size,
  extra: Int,
) -> Bool {
  list = region.lists.get(party) else return false
  later.size == tally.size and every choice, count in tally {
    later[choice] == count + if region.choices.get(list.party) == choice { extra } else { 0 }
  }
}

spec fn adds_national_votes(
  nation: NationalVotes,
  later: NationalVotes,
  party: Id,
  extra: Int,
) -> Bool {
  later.total == nation.total + extra
    and (later.by_party.get(party) else 0) == (nation.by_party.get(party) else 0) + extra
}

// ## List votes change no ranking

proof fn only_one_list_gains(
  region: Region,
  tally: Tally,
  later: Tally,
  party: Size,
  extra: Int,
  other: Size,
) {
  require adds_list_votes(region, tally, later, party, extra)
  require other < region.lists.size, tally.size == region.choices.size

  spec list = region.lists[other]
  claim later.sum() == tally.sum() + extra
  claim region.candidate_votes(list, later) == region.candidate_votes(list, tally)
  claim region.party_votes(list, later)
    == region.party_votes(list, tally) + (if other == party { extra } else { 0 })

  at = region.lists[party].first_choice
  prove later == tally.with_item_at(at, later[at])
}

proof fn ranking_is_unique(one: Ranking, another: Ranking, votes: [Int], top: Size) {
  require is_ranking(one, votes), is_ranking(another, votes), top <= one.size
  decreases top

  claim every rank in 0..top { one[rank] == another[rank] }

  if top > 0 {
    ranking_is_unique(one, another, votes, top - 1)
    prove another.has(one[top - 1]) and one.has(another[top - 1])
  }
}

// ## Awarding the seats again

// A party's bid for its next seat, once it has `won` some.
spec data Bid { party: Int, votes: Int, won: Int }

spec fn bid(contenders: [Contender], party: Int, won: Int) -> Bid {
  Bid { party, votes: contenders.get(party)?.votes else 0, won }
}

spec fn beats(rules: Rules, first: Bid, second: Bid) -> Bool {
  opaque
  lead = first.votes * divisor_after(rules.method, second.won)
    - second.votes * divisor_after(rules.method, first.won)
  wins_tie = if rules.tie_rule is :most_votes and first.votes != second.votes {
    first.votes > second.votes
  } else {
    first.party < second.party
  }

  lead > 0 or (lead == 0 and wins_tie)
}

// A party's bids only fall as it wins seats.
proof fn bids_fall(rules: Rules, first: Bid, second: Bid, fewer: Int, more: Int) {
  require first.votes >= 0, second.votes >= 0
  claim if beats(rules, first, second) and fewer <= first.won and more >= second.won {
    beats(rules, Bid { ..first, won: fewer }, Bid { ..second, won: more })
      and not beats(rules, Bid { ..second, won: more }, Bid { ..first, won: fewer })
  }
}

spec fn are_in_order(rules: Rules, contenders: [Contender], awards: [Average]) -> Bool {
  every seat, award in awards { is_right_award(rules, contenders, awards[..seat], award) }
}

// After any number of seats, one party's last winning bid beats another's next.
proof fn last_beats_next(
  rules: Rules,
  contenders: [Contender],
  awards: [Average],
  done: Size,
  first: Size,
  second: Size,
) {
  require are_in_order(rules, contenders, awards), done <= awards.size
  require first != second, first < contenders.size, second < contenders.size
  decreases done

  spec mine = seats_of(first, awards[..done])
  spec theirs = seats_of(second, awards[..done])
  claim if mine > 0 and theirs < contenders[second].seat_limit {
    beats(rules, bid(contenders, first, mine - 1), bid(contenders, second, theirs))
  }

  if done > 0 {
    last_beats_next(rules, contenders, awards, done - 1, first, second)
  }
}

spec fn seats_by_party(parties: Int, awards: [Average]) -> [Int] {
  range_list(0, parties).map(party => seats_of(party, awards))
}

proof fn seats_add_up(parties: Size, awards: [Average]) {
  require every award in awards { award.party < parties }
  decreases awards.size
  claim seats_by_party(parties, awards).sum() == awards.size

  if awards.last() is some(last) {
    earlier = awards[..awards.size - 1]
    seats_add_up(parties, earlier)
    prove seats_by_party(parties, awards) == seats_by_party(parties, earlier)
      .with_item_at(last.party, seats_of(last.party, earlier) + 1)
  }
}

// No party has a bid left that beats one which won a seat.
spec fn is_fair(rules: Rules, contenders: [Contender], won: [Int]) -> Bool {
  won.size == contenders.size and every first in 0..won.size {
    0 <= won[first] <= contenders[first].seat_limit and every second in 0..won.size {
      if first != second and won[first] > 0 and won[second] < contenders[second].seat_limit {
        beats(rules, bid(contenders, first, won[first] - 1), bid(contenders, second, won[second]))
      }
    }
  }
}

proof fn first_seats_are_fair(rules: Rules, outcome: Outcome, done: Size) {
  spec contenders = outcome.contenders
  spec awards = outcome.allocation.awards

  require are_in_order(rules, contenders, awards), done <= awards.size

  spec won = seats_by_party(contenders.size, awards[..done])
  claim is_fair(rules, contenders, won)
  claim won.sum() == done

  seats_add_up(contenders.size, awards[..done])
  prove every first in 0..won.size {
    every second in 0..won.size {
      if first != second and won[first] > 0 and won[second] < contenders[second].seat_limit {
        beats(rules, bid(contenders, first, won[first] - 1), bid(contenders, second, won[second]))
      }
    }
  } by {
    last_beats_next(rules, contenders, awards, done, first, second)
  }
}

spec fn differs_only_at(before: [Contender], after: [Contender], party: Int) -> Bool {
  before.size == after.size
    and 0 <= party < before.size
    and every other in 0..before.size { other == party or before[other] == after[other] }
}

// If `holder` has more seats than it had, the other unchanged parties have at least theirs.
proof fn holder_gains(
  rules: Rules,
  before: [Contender],
  had: [Int],
  after: [Contender],
  won: [Int],
  party: Size,
  holder: Size,
) {
  require is_fair(rules, before, had), is_fair(rules, after, won)
  require differs_only_at(before, after, party), holder < before.size, holder != party

  claim if won[holder] > had[holder] { won.sum() - won[party] > had.sum() - had[party] }

  if won[holder] > had[holder] {
    prove every other in 0..won.size {
      if other != party { won[other] >= had[other] }
    }

    least = had.with_item_at(party, won[party]).with_item_at(holder, won[holder])
    prove least.sum() <= won.sum()
  }
}

// Whether its seats were awarded by these rules.
spec fn is_awarded(rules: Rules, seats: Seats, outcome: Outcome) -> Bool {
  awards = outcome.allocation.awards
  are_in_order(rules, outcome.contenders, awards)
    and outcome.has_highest_averages(rules)
    and (every seat, award in awards {
      is_next_in_line(outcome.winners[seat], outcome.rankings, award, awards[..seat])
    })
    and outcome.winners.size <= seats
    and (outcome.winners.size == seats or every party, contender in outcome.contenders {
      outcome.allocation.won[party] == contender.seat_limit
    })
}

proof fn outcome_is_awarded(
  election: Election,
  nation: NationalVotes,
  region: Region,
  tally: Tally,
  outcome: Outcome,
) {
  require tally.size == region.choices.size
  require identical(outcome, outcome_of(election, nation, region, tally))

  claim is_awarded(election.rules, region.seats, outcome)
}

// Whether `after` is the result with `extra` list votes for one party, while the others qualify or
// not as they did `before`.
spec fn is_recount(before: Outcome, after: Outcome, party: Size, extra: Int) -> Bool {
  differs_only_at(before.contenders, after.contenders, party)
    and after.rankings == before.rankings
    and after.contenders[party].votes == before.contenders[party].votes + extra
    and (after.shortfalls[party] == 0) == covers(extra, before.shortfalls[party])
}

proof fn recount_agrees(
  rules: Rules,
  seats: Seats,
  before: Outcome,
  after: Outcome,
  seat: Size,
  party: Size,
  extra: Votes,
) {
  require is_awarded(rules, seats, before), is_awarded(rules, seats, after)
  require is_recount(before, after, party, extra), seat < before.winners.size
  require party != before.winners[seat].party

  spec awards = before.allocation.awards
  spec holder = awards[seat].party
  spec kept = seats_of(holder, awards[..seat])
  spec rank = rank_to_take(seats, before, seat, party)
  claim takes_seat(rules, seats, before, seat, party, extra)
    == (after.allocation.won[holder] <= kept)
  claim if after.allocation.won[holder] <= kept { after.allocation.won[party] > rank }

  parties = before.contenders.size
  without = seats_by_party(parties, awards[..seat])
  including = seats_by_party(parties, awards[..seat + 1])
  won = seats_by_party(parties, after.allocation.awards[..after.winners.size])
  first_seats_are_fair(rules, before, seat)
  first_seats_are_fair(rules, before, seat + 1)
  first_seats_are_fair(rules, after, after.winners.size)
  prove won[holder] == after.allocation.won[holder] and won[party] == after.allocation.won[party]
  prove without[holder] == kept and including[holder] == kept + 1
  prove including[party] == without[party] == rank - seats + seat + 1

  held = bid(after.contenders, holder, kept)
  rising = bid(after.contenders, party, rank)
  prove is_right_award(rules, before.contenders, awards[..seat], awards[seat])
  prove takes_seat(rules, seats, before, seat, party, extra)
    == (rank < after.contenders[party].seat_limit and not beats(rules, held, rising))
  if won[holder] > kept {
    // The winner stays, and so do the other parties' earlier winners, which leaves too few seats.
    holder_gains(rules, before.contenders, without, after.contenders, won, party, holder)
    prove won[party] <= rank  // So the challenger isn't elected.
    bids_fall(
      rules,
      bid(after.contenders, holder, won[holder] - 1),
      bid(after.contenders, party, won[party]),
      kept,
      rank,
    )
  } else {
    // The winner is out, and so are the other parties' later winners, so the party has their seats.
    holder_gains(rules, after.contenders, won, before.contenders, including, party, holder)
    prove won[party] > rank  // So the challenger is elected.
    bids_fall(
      rules,
      bid(after.contenders, party, won[party] - 1),
      bid(after.contenders, holder, won[holder]),
      rank,
      kept,
    )
  }
}
