import sim
import ./helpers { example_election }

test "in every count, the precincts that have reported are those with a report" (limit: u8) {
  election = Election.parse(example_election.replace(`"s2"`, `"s10", "s2", "a"`))
  precincts = election.regions.flat_map(region => region.precincts)
  var saved = state.empty(), first_counts = FirstCounts(election)
  for version in 1..=12 {
    _ = saved.commit(election, sim.one_of(precincts), version, [0])
  }

  while first_counts.known() < saved.latest {
    batch = saved.precincts_after(first_counts.known(), 1 + limit % 16)
    first_counts.record(batch.filter_map(id => election.locate(id)))
    for region in election.regions {
      for count in 0..=first_counts.known() {
        expect first_counts.reported(region.position, count)
          == region.precincts.map(precinct => saved.report_at(precinct, count) is not none)
      }
    }
  }
}
