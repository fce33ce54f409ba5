// The listings of results. Each is worked out from one count alone.
import ./counts { Count }
import ./election { Election }
import ./paging { Page }

pub type View = regions

pub fn render(election: Election, count: Count, view: View, page: Page) -> Text {
  match view {
    :regions => page.reply(count.heading(), election.regions, region => {
      total = count.totals[region.position]
      "region={region.id} precincts={region.precincts.size} reported={total.precincts_reported} "
        + "votes={total.tally.sum()}"
    })
  }
}
