// The listings that show a scenario: WHATIF, CHANGES, ASSUMED, GUESSES and SOURCES.
part of scenario

pub type Listing = results(View) | assumed | guesses | sources(region: Id) | changes(region: Id?)

// The positions of the regions where this listing has to know which precincts have reported.
pub fn Scenario.regions_to_fill(self, election: Election, listing: Listing) -> List<Size> {
  if listing is :assumed { return [] }
  if listing is :guesses or @baseline is none { return @guesses.regions() }
  election.regions.map(region => region.position)
}

// Its one port can't keep or send anything, so only the connection that asks sees these votes.
pub fn Scenario.list(
  self,
  election: Election,
  count: Count,
  reported: Reported,
  listing: Listing,
  page: Page,
) -> Text uses tasks {
  // A scenario's votes are never shown as published.
  claim before Page.reply(used, shown, _, _) {
    used == page and shown == "count={count.number} view=scenario"
  }

  // WHATIF shows the pinned count with this scenario's votes added.
  claim before Results.new(_, totals, _) {
    if listing is :results(_) {
      totals == @applied_to(count.totals, @estimate(election, count, reported))
    }
  }

  heading = "count={count.number} view=scenario"
  match listing {
    :results(view) => views.compute(() => {
      Results(election, @totals(election, count, reported), heading).list(view, page)
    })
    :changes(region) => views.compute(() => {
      published = Results(election, count.totals, count.heading())
      totals = @totals(election, count, reported)
      Results(election, totals, heading).list_changes(published, region, page)
    })
    :assumed => @list_assumed(election, heading, page)
    :guesses => views.compute(() => @list_guesses(election, reported, heading, page))
    :sources(region) =>
      views.compute(() => @list_sources(election, count, reported, region, heading, page))
  }
}

fn Scenario.list_assumed(self, election: Election, heading: Str, page: Page) -> Text {
  var assumptions = List<(Size, Size)>()
  for position in @assumed.keys().sorted() {
    for choice, count in @assumed[position] {
      if count > 0 { assumptions.push((position, choice)) }
    }
  }

  page.reply(heading, assumptions, ((position, choice)) => {
    region = election.regions[position]
    "region={region.id} choice={region.choices.key_at(choice)} votes={@assumed[position][choice]}"
  })
}

fn Scenario.list_guesses(
  self,
  election: Election,
  reported: Reported,
  heading: Str,
  page: Page,
) -> Text {
  sources = @guesses.sources(reported)
  page.reply(heading, @guesses.locations(), at => {
    "precinct={election.regions[at.region].precincts[at.precinct]} "
      + "votes={@guesses.precinct_votes(at)} used={sources[at.region][at.precinct] is :guess}"
  })
}

fn Scenario.list_sources(
  self,
  election: Election,
  count: Count,
  reported: Reported,
  region_id: Id,
  heading: Str,
  page: Page,
) -> Text {
  region = election.region(region_id)
  rows = @source_rows(region, count.totals, @estimate(election, count, reported))
  page.reply(heading, rows, row => {
    "party={row.party} counted={row.counted} guessed={row.guessed} "
      + "projected={row.projected} assumed={row.assumed} votes={row.votes()}"
  })
}

data SourceRow { party: Id, counted: Votes, guessed: Votes, projected: Votes, assumed: Votes }

fn SourceRow.votes(self) -> Int { @counted + @guessed + @projected + @assumed }

fn Scenario.source_rows(
  self,
  region: Region,
  published: [RegionTotal],
  estimate: Estimate,
) -> List<SourceRow> {
  guessed = tally_in(estimate.guessed, region)
  projected = tally_in(estimate.projected, region)
  assumed = tally_in(@assumed, region)
  region.lists.map(list => SourceRow {
    party: list.party,
    counted: list.party_votes(published[region.position].tally),
    guessed: list.party_votes(guessed),
    projected: list.party_votes(projected),
    assumed: list.party_votes(assumed),
  })
}

fn tally_in(tallies: Tallies, region: Region) -> Tally {
  tallies.get(region.position) else region.empty_tally()
}
