// Writes the election file and the baseline for a made-up election, whose regions are all alike.

pub data Shape {
  regions: Size,
  // What each region has. Every party has a list in every region.
  seats: Size,
  precincts: Size,
  lists: Size,
  list_size: Size,
  // The ids of precincts, parties and candidates are padded to this many bytes.
  id_size: Size = 0,
  name_size: Size = 1,
  // A share and what it's of. Regions have no threshold.
  national_threshold: (Size, Size) = (0, 1),
}

fn Shape.id(self, text: Str) -> Text { text.pad_end(@id_size, '-') }
pub fn Shape.party(self, list: Int) -> Text { @id("p{list}") }
pub fn Shape.precinct(self, region: Int, number: Int) -> Text { @id("r{region}-{number}") }

pub fn Shape.candidates(self, region: Int, list: Int) -> List<Text> {
  List.filled_by(@list_size, place => @id("c{region}-{list}-{place}"))
}

fn Shape.named(self, ids: [Text]) -> Text {
  ids.map(id => "\{\"id\":\"{id}\",\"name\":\"{"n".repeat(@name_size)}\"}").join(",")
}

fn Shape.region_json(self, region: Int) -> Text {
  precincts = List.filled_by(@precincts, number => "\"{@precinct(region, number)}\"")
  lists = List.filled_by(@lists, list => {
    "\{\"party\":\"{@party(list)}\",\"candidates\":[{@named(@candidates(region, list))}]}"
  })

  """
    \{"id":"r{region}","seats":{@seats},"threshold":\{"share":0,"of":1},
    "precincts":[{precincts.join(",")}],"lists":[{lists.join(",")}]}
    """
}

pub fn Shape.election_json(self) -> Text {
  (share, of) = @national_threshold
  """
    \{"method":"dhondt","tie_rule":"most_votes","national_threshold":\{"share":{share},"of":{of}},
    "parties":[{@named(List.filled_by(@lists, list => @party(list)))}],
    "regions":[{List.filled_by(@regions, region => @region_json(region)).join(",")}]}
    """
}

// Each precinct has the same votes for that many of the parties, which take turns.
pub fn Shape.baseline_json(self, parties_each: Size, votes: Size) -> Text {
  members = List.filled_by(@regions * @precincts, at => {
    usual = List.filled_by(parties_each, turn => {
      "\"{@party((at * parties_each + turn) % @lists)}\":{votes}"
    })

    "\"{@precinct(at / @precincts, at % @precincts)}\":\{{usual.join(",")}}"
  })

  "\{{members.join(",")}}"
}
