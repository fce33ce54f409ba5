// The listings of results. Each is worked out from one set of regional totals alone.
part figures

import cores
import json
import ./challengers
import ./election { Election, Region }
import ./election_file { Id, Party }
import ./handovers { Handover }
import ./outcomes { NationalVotes, Outcome }
import ./paging { Page }
import ./rejection { Rejection }
import ./seats { Seats }
import ./state { RegionTotal }
import ./votes { Votes }
import ./winners { Nominee, is_ranking }

pub type View =
  | regions
  | national_parties
  | regional_parties(region: Id)
  | candidates(region: Id)
  | awards(region: Id?)

// `heading` tells the client which votes these are.
pub type Results {
  election: read Election,
  totals: [RegionTotal],
  heading: Str,
  nation: NationalVotes,
}
  claim outcomes.fits(@election, @totals)
  claim identical(@nation, outcomes.national_votes(@election, @totals))

pub fn Results.new(election: Election, totals: [RegionTotal], heading: Str) -> Results {
  Results { election, totals, heading, nation: outcomes.national_votes(election, totals) }
}

// Seats are worked out on a helper thread, so that busy readers don't hold up the loaders.
pub fn compute(listing: pure fn() -> Text fails Rejection) -> Text {
  cores.compute(listing) else fail Rejection.try_later
}

pub fn Results.list(self, view: View, page: Page) -> Text {
  match view {
    :regions => @list_regions(page)
    :national_parties => @list_national_parties(page)
    :regional_parties(region) => @list_regional_parties(@election.region(region), page)
    :candidates(region) => @list_candidates(@election.region(region), page)
    :awards(region) => @list_awards(@regions_in(region), page)
  }
}

// With no id, this is every region.
fn Results.regions_in(self, id: Id?) -> [Region] {
  position = @election.region(id else return @election.regions).position
  @election.regions[position..position + 1]
}

fn Results.list_regions(self, page: Page) -> Text {
  page.reply(@heading, @election.regions, region => {
    row = @region_row(region)
    "region={region.id} precincts={region.precincts.size} reported={row.reported} "
      + "seats={region.seats} filled={row.filled} votes={row.votes}"
  })
}

fn Results.list_national_parties(self, page: Page) -> Text {
  page.reply(@heading, @national_rows(), row => {
    "party={row.party.id} name={json.quote(row.party.name)} votes={row.votes} seats={row.seats}"
  })
}

fn Results.list_regional_parties(self, region: Region, page: Page) -> Text {
  page.reply(@heading, @party_rows(region), row => {
    "party={row.party} votes={row.votes} list-votes={row.list_votes} "
      + "qualifies={row.qualifies} seats={row.seats}"
  })
}

fn Results.list_candidates(self, region: Region, page: Page) -> Text {
  page.reply(@heading, @candidate_rows(region).flat_map(rows => rows), row => {
    seat: Text = if row.seat is some(index) { "{index + 1}" } else { "none" }
    "{describe("candidate", region, row.nominee)} votes={row.votes} seat={seat}"
  })
}

fn Results.list_awards(self, regions: [Region], page: Page) -> Text {
  regional = regions.map(region => @outcome_in(region))
  var filled_seats = List<(Size, Size)>()
  for at, outcome in regional {
    for seat in 0..outcome.winners.size { filled_seats.push((at, seat)) }
  }

  page.reply(@heading, filled_seats, ((at, seat)) => @award_row(regions[at], regional[at], seat))
}

fn Results.award_row(self, region: Region, outcome: Outcome, seat: Size) -> Text {
  proved require outcome.has_highest_averages(@election.rules)
  proved require region.position < @totals.size
    and outcome.has_rankings_of(region, @totals[region.position].tally)

  // The challenger and the rival are this seat's.
  claim before challengers.from_other_party(rules, seats, given, contested) {
    rules == @election.rules
      and seats == region.seats
      and identical(given, outcome)
      and contested == seat
  }

  claim before challengers.from_same_party(_, tally, given, contested) {
    tally == @totals[region.position].tally and identical(given, outcome) and contested == seat
  }

  var row =
    "region={region.id} seat={seat + 1} {describe("winner", region, outcome.winners[seat])} "
      + "average={outcome.allocation.awards[seat]} "

  if challengers.from_other_party(@election.rules, region.seats, outcome, seat)
      is some(challenger) {
    row.add("{describe("challenger", region, challenger.nominee)} ")
    row.add("challenger-average={challenger.average} challenger-needs={challenger.needs} ")
  } else {
    row.add("challenger=none ")
  }

  tally = @totals[region.position].tally
  if challengers.from_same_party(region, tally, outcome, seat) is some(rival) {
    row.add("{describe("rival", region, rival.nominee)} rival-needs={rival.needs}")
  } else {
    row.add("rival=none")
  }

  row
}

// Lists the seats that change hands from `published` to these results.
pub fn Results.list_changes(self, published: Results, region_id: Id?, page: Page) -> Text {
  var changes = List<(Size, Handover)>()
  for region in @regions_in(region_id) {
    before = published.outcome_in(region).winners
    for handover in handovers.between(before, @outcome_in(region).winners) {
      changes.push((region.position, handover))
    }
  }

  page.reply(@heading, changes, ((position, handover)) => {
    region = @election.regions[position]
    "region={region.id} {describe("from", region, handover.from)} "
      + describe("to", region, handover.to)
  })
}

// Returns fields such as `winner=heron/ada winner-name="Ada Quill"`, or `winner=none`.
fn describe(role: Str, region: Region, nominee: Nominee?) -> Text {
  Nominee { party, place } = nominee else return "{role}=none"
  list = region.lists[party]
  candidate = list.candidates[place]
  "{role}={list.party}/{candidate.id} {role}-name={json.quote(candidate.name)}"
}
