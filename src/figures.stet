// The numbers in each listing, before they're turned into text, and the proof that they agree.
part of views

data RegionRow { reported: Size, filled: Size, votes: Int }
data PartyRow { party: Id, votes: Votes, list_votes: Votes, qualifies: Bool, seats: Seats }
data NationalRow { party: Party, votes: Votes, seats: Int }

// `seat` is a position in the region's awards.
data CandidateRow { nominee: Nominee, votes: Votes, seat: Size? }

// ## What a reader can rely on

// REGIONS, PARTIES, CANDIDATES and AWARDS agree about a region. Nothing calls this, but it's
// proved.
pub fn regional_pages_agree(results: Results, region: Region) -> ProofOnly<Bool> fails nothing {
  claim result

  summary = results.region_row(region)
  parties = results.party_rows(region)
  candidates = results.candidate_rows(region)
  winners = results.outcome_in(region).winners

  spec totals_agree = summary.votes == parties.sum(row => row.votes)
    and summary.filled == parties.sum(row => row.seats)
    and summary.filled == winners.size
  spec parties_agree = parties.size == candidates.size and every party, row in parties {
    row.votes == row.list_votes + candidates[party].sum(each => each.votes)
      and row.seats == candidates[party].count(each => each.seat is not none)
      and row.seats == winners.count(winner => winner.party == party)
  }

  spec seats_agree = every rows in candidates {
    every row in rows { shows_seat(row, winners) }
  }

  spec winners_are_listed = every winner in winners {
    any row in candidates[winner.party] { row.nominee == winner }
  }

  prove totals_agree
  prove parties_agree
  prove seats_agree
  prove winners_are_listed
  proof_only(totals_agree and parties_agree and seats_agree and winners_are_listed)
}

// A candidate is shown with a seat exactly when that seat's award names them.
spec fn shows_seat(row: CandidateRow, winners: [Nominee]) -> Bool {
  (if row.seat is some(seat) { seat < winners.size })
    and every seat, winner in winners { (row.seat == seat) == (winner == row.nominee) }
}

// ## The rows

fn Results.outcome_in(self, region: Region) -> Outcome {
  // The other claims here call this, so a slip in it would otherwise change them too.
  spec nation = outcomes.national_votes(@election, @totals)
  claim identical(
    result,
    outcomes.outcome_of(@election, nation, region, @totals[region.position].tally),
  )

  outcomes.outcome_of(@election, @nation, region, @totals[region.position].tally)
}

fn Results.region_row(self, region: Region) -> RegionRow {
  claim result.reported == @totals[region.position].precincts_reported
  claim result.votes == @totals[region.position].tally.sum()
  claim result.filled == @outcome_in(region).winners.size

  total = @totals[region.position]
  filled = @outcome_in(region).allocation.awards.size
  RegionRow { reported: total.precincts_reported, filled, votes: total.tally.sum() }
}

fn Results.party_rows(self, region: Region) -> List<PartyRow> {
  claim result.size == region.lists.size
  claim result.sum(row => row.votes) == @totals[region.position].tally.sum()
  claim result.sum(row => row.seats) == @outcome_in(region).winners.size
  claim every party, list in region.lists {
    result[party].party == list.party
      and result[party].list_votes == region.votes_for(list.party, @totals[region.position].tally)
      and result[party].seats == @outcome_in(region).allocation.won[party]
      and result[party].qualifies == (@outcome_in(region).contenders[party].seat_limit > 0)
      and result[party].votes == region.party_votes(list, @totals[region.position].tally)
  }

  outcome = @outcome_in(region)
  List.filled_by(region.lists.size, party => PartyRow {
    party: region.lists[party].party,
    votes: outcome.contenders[party].votes,
    list_votes: region.lists[party].list_votes(@totals[region.position].tally),
    qualifies: outcome.contenders[party].seat_limit > 0,
    seats: outcome.allocation.won[party],
  })
}

// Returns each party's candidates, in the order of its ranking.
fn Results.candidate_rows(self, region: Region) -> List<List<CandidateRow>> {
  claim result.size == region.lists.size
  claim every party, rows in result {
    rows.sum(row => row.votes)
        == region.candidate_votes(region.lists[party], @totals[region.position].tally).sum()
      and lists_ranking(rows, @outcome_in(region), party)
  }

  outcome = @outcome_in(region)
  tally = @totals[region.position].tally
  List.filled_by(
    region.lists.size,
    party => ranked_rows(outcome, party, region.lists[party].personal_votes(tally)),
  )
}

fn ranked_rows(outcome: Outcome, party: Size, personal_votes: [Votes]) -> List<CandidateRow> {
  proved require party < outcome.rankings.size
    and is_ranking(outcome.rankings[party], personal_votes)

  claim lists_ranking(result, outcome, party)
  claim every row in result { row.votes == personal_votes[row.nominee.place] }
  claim result.sum(row => row.votes) == personal_votes.sum()

  var rows = List<CandidateRow>()
  for rank, place in outcome.rankings[party] {
    invariant rows.sum(row => row.votes)
      == outcome.rankings[party][..rank].sum(each => personal_votes.get(each) else 0)
    invariant rows.count(row => row.seat is not none) == min(rank, outcome.allocation.won[party])

    nominee = Nominee { party, place }
    seat = if rank < outcome.allocation.won[party] { outcome.winners.find(nominee) } else { none }
    rows.push(CandidateRow { nominee, votes: personal_votes[place], seat })
  }

  rows
}

spec fn lists_ranking(rows: [CandidateRow], outcome: Outcome, party: Size) -> Bool {
  ranking = outcome.rankings.get(party) else return false
  rows.size == ranking.size
    and rows.count(row => row.seat is not none) == outcome.allocation.won[party]
    and every rank, row in rows {
      row.nominee == Nominee { party, place: ranking[rank] } and shows_seat(row, outcome.winners)
    }
}

fn Results.national_rows(self) -> List<NationalRow> {
  // A party's votes and seats are the sums of what its regions show.
  claim result.map(row => row.party) == @election.parties
  claim every row in result {
    row.votes == @election.regions.sum(region => votes_in(@party_rows(region), row.party.id))
      and row.seats == @election.regions.sum(region => seats_in(@party_rows(region), row.party.id))
  }

  regional = @election.regions.map(region => @party_rows(region))
  var rows = Map.of(@election.parties, party => (party.id, (0, 0)))
  for at, party_rows in regional {
    invariant every id: Id {
      (rows.get(id)?.0 else 0) == regional[..at].sum(each => votes_in(each, id))
    }

    invariant every id: Id {
      (rows.get(id)?.1 else 0) == regional[..at].sum(each => seats_in(each, id))
    }

    for done, row in party_rows {
      invariant every id: Id {
        (rows.get(id)?.0 else 0)
          == regional[..at].sum(each => votes_in(each, id)) + votes_in(party_rows[..done], id)
      }

      invariant every id: Id {
        (rows.get(id)?.1 else 0)
          == regional[..at].sum(each => seats_in(each, id)) + seats_in(party_rows[..done], id)
      }

      (votes, seats) = rows[row.party]
      rows[row.party] = (votes + row.votes, seats + row.seats)
    }
  }

  @election.parties.map(party => NationalRow {
    party,
    votes: rows[party.id].0,
    seats: rows[party.id].1,
  })
}

spec fn votes_in(rows: [PartyRow], party: Id) -> Int {
  rows.sum(row => if row.party == party { row.votes } else { 0 })
}

spec fn seats_in(rows: [PartyRow], party: Id) -> Int {
  rows.sum(row => if row.party == party { row.seats } else { 0 })
}
