// Elections with the most regions allowed, and no thresholds.
import net
import tasks
import ./built_server { connect_loader }

pub const regions = 1_000

// What each region has.
pub data Shape { seats: Size, precincts: Size, lists: Size, list_size: Size }

pub fn precinct(region: Int, number: Int) -> Text { "r{region}-{number}" }

fn Shape.candidates(self, region: Int, list: Int) -> List<Text> {
  List.filled_by(@list_size, place => "c{region}-{list}-{place}")
}

fn named(ids: [Text]) -> Text { ids.map(id => "\{\"id\":\"{id}\",\"name\":\"N\"}").join(",") }

fn Shape.region_json(self, region: Int) -> Text {
  precincts = List.filled_by(@precincts, number => "\"{precinct(region, number)}\"")
  lists = List.filled_by(@lists, list => {
    "\{\"party\":\"p{list}\",\"candidates\":[{named(@candidates(region, list))}]}"
  })

  """
    \{"id":"r{region}","seats":{@seats},"threshold":\{"share":0,"of":1},
    "precincts":[{precincts.join(",")}],"lists":[{lists.join(",")}]}
    """
}

pub fn Shape.election_json(self) -> Text {
  """
    \{"method":"dhondt","tie_rule":"most_votes","national_threshold":\{"share":0,"of":1},
    "parties":[{named(List.filled_by(@lists, list => "p{list}"))}],
    "regions":[{List.filled_by(regions, region => @region_json(region)).join(",")}]}
    """
}

// Each precinct has votes for that many of the parties, which take turns.
pub fn Shape.baseline_json(self, parties_each: Size) -> Text {
  members = List.filled_by(regions * @precincts, at => {
    votes = List.filled_by(parties_each, party => "\"p{(at * parties_each + party) % @lists}\":9")
    "\"{precinct(at / @precincts, at % @precincts)}\":\{{votes.join(",")}}"
  })

  "\{{members.join(",")}}"
}

// Reports the first precincts of each region, with votes for every candidate.
pub fn Shape.load(self, port: net.Port, reported_each: Size) {
  tasks.each_index(regions, max_tasks: 8, region => {
    var loader = connect_loader(port)
    candidates = List.filled_by(@lists, list => @candidates(region, list)).flatten()
    votes = List.filled_by(candidates.size, at => "{candidates[at]}={1 + at}").join(" ")
    for number in 0..reported_each {
      loader.ask("REPORT {precinct(region, number)} 1 {votes}", "added")
    }
  })
}
