import sim
import ./helpers { example_election }

test "in every count, the precincts that have reported are those with a report" (limit: u8) {
  election = Election.parse(example_election.replace(`"s2"`, `"s10", "s2", "a"`))
  precincts = election.regions.flat_map(region => region.precincts)
  var saved = state.empty(), timelines = Timelines(election)
  for version in 1..=12 {
    _ = saved.commit(election, sim.one_of(precincts), version, [0])
    other = sim.one_of(precincts)
    if Sim.below(2) == 0 and saved.report_at(other, saved.latest) is some(counted) {
      _ = saved.withdraw(election, other, counted.report.version)
    }
  }

  while timelines.known() < saved.latest {
    batch = saved.causes_after(timelines.known(), 1 + limit % 16)
    timelines.record(located(batch, election))
    for region in election.regions {
      for count in 0..=timelines.known() {
        expect timelines.reported(region.position, count)
          == region.precincts.map(precinct => saved.report_at(precinct, count) is not none)
      }
    }
  }
}
