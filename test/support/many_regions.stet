// Elections with the most regions allowed, and no thresholds.
import net
import tasks
import ./built_server { connect_loader }
import ./election_files { Shape }

pub const regions = 1_000

// Reports the first precincts of each region, with votes for every candidate.
pub fn load(port: net.Port, shape: Shape, reported_each: Size) {
  tasks.each_index(shape.regions, max_tasks: 8, region => {
    var loader = connect_loader(port)
    candidates = List.filled_by(shape.lists, list => shape.candidates(region, list)).flatten()
    votes = List.filled_by(candidates.size, at => "{candidates[at]}={1 + at}").join(" ")
    for number in 0..reported_each {
      loader.ask("REPORT {shape.precinct(region, number)} 1 {votes}", "added")
    }
  })
}
