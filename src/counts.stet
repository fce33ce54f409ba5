// A published count that a reader has pinned, and the precinct reports behind it.
import server/saved_state
import server/store
import ./arrivals { Arrivals }
import ./election { Election }
import ./election_file { Id }
import ./paging { Page }
import ./rejection { Rejection }
import ./state { database, RegionTotal, State }
import ./views { Results, View }

// `totals` is in the order of the election's regions.
pub type Count { pub readonly number: Int, pub readonly totals: List<RegionTotal> }

pub type Listing = results(View) | precincts(region: Id) | precinct(Id)

// Whether each precinct has reported, for some of the regions, which are keyed by their position.
pub type Reported = Map<Size, List<Bool>>

// Pins the latest count, unless it's given a number.
pub fn pin(election: Election, wanted: Int?) -> Count {
  claim before State.totals_at(state, _, count) {
    count == (wanted else state.latest) and count <= state.latest
  }

  claim if succeeds {
    any State.totals_at(_, _, count) returned totals {
      count == result.number and totals == result.totals
    }
  }

  // However old a count is, it isn't refused.
  claim if fails Rejection(_) {
    any saved_state.Database<State>.state(_) returned state {
      wanted is some(count) and count > state.latest
    }
  }

  snapshot = database.state()
  number = wanted else snapshot.latest
  if number > snapshot.latest { fail Rejection.no_such_count }

  totals = store.read_state(snapshot, state => state.totals_at(election, number))
  Count { number, totals }
}

pub fn Count.heading(self) -> Text { "count={@number} view=published" }

// PIN leaves this for the listings that need it, so that other readers don't wait for it.
pub fn Count.reported(self, election: Election, regions: [Size]) -> Reported {
  claim before Arrivals.reported(_, count) { count == @number }

  if not regions.is_empty() { arrivals.catch_up(election, @number) }

  var reported = Reported()
  for position in regions {
    precincts = Arrivals.reported(position, @number)
    if precincts.count(each => each) != @totals[position].precincts_reported {
      panic("the index of reports disagrees with the region's totals")
    }

    reported[position] = precincts
  }

  reported
}

// This is never given a scenario, so nothing that it returns can depend on one.
pub fn Count.list(self, election: Election, listing: Listing, page: Page) -> Text {
  claim before Page.reply(used, _, _, _) { used == page }

  // Every listing is of this count, whichever is the latest by now.
  claim before Results.new(_, totals, _) { totals == @totals }
  claim before State.report_at(_, _, count) { count == @number }

  match listing {
    :results(view) => views.compute(() => Results(election, @totals, @heading()).list(view, page))
    :precincts(region) => @list_precincts(election, region, page)
    :precinct(precinct) => @list_report(election, precinct, page)
  }
}

fn Count.list_precincts(self, election: Election, region_id: Id, page: Page) -> Text {
  region = election.region(region_id)
  store.read_state(database.state(), state => page.reply(@heading(), region.precincts, precinct => {
    report = state.report_at(precinct, @number)?.report
    "precinct={precinct} version={report?.version else 0} votes={report?.tally.sum() else 0}"
  }))
}

fn Count.list_report(self, election: Election, precinct: Id, page: Page) -> Text {
  region = election.region_of(precinct)
  counted = store.read_state(database.state(), state => state.report_at(precinct, @number))
  report = counted?.report else fail Rejection.not_reported
  heading = "{@heading()} version={report.version}"
  page.reply(heading, region.choices.entry_list(), choice => {
    "choice={choice.key} votes={report.tally[choice.value]}"
  })
}
