// The election, indexed for lookups. It never changes while the server runs.
import ./election_file { Candidate, Id, Party }
import ./rejection { Rejection }
import ./seats { Rules, Seats }
import ./thresholds { Threshold }
import ./votes { Tally, Votes }

pub type Election {
  pub readonly fingerprint: Text,
  pub readonly rules: Rules,
  pub readonly national_threshold: Threshold,
  pub readonly parties: List<Party>,
  pub readonly regions: List<Region>,
  region_positions: Map<Id, Size>,
  precinct_locations: Map<Id, Location>,
}
  claim indexes_regions(@region_positions, @regions)
  claim indexes_precincts(@precinct_locations, @regions)

// A voter chooses either a party's list as a whole, or one of its candidates. `choices` has the
// position of each on the ballot, where a party is followed by its candidates.
pub type Region {
  pub readonly id: Id,
  pub readonly position: Size,
  pub readonly seats: Seats,
  pub readonly threshold: Threshold,
  pub readonly precincts: List<Id>,
  pub readonly lists: List<PartyList>,
  pub readonly choices: Map<Id, Size>,
}
  claim is_ballot_of(@choices, @lists)

pub data PartyList { party: Id, first_choice: Size, candidates: List<Candidate> }

// The position of a precinct's region, and its own among that region's precincts.
pub data Location { region: Size, precinct: Size }

// ## What the indexes hold

spec fn indexes_regions(positions: Map<Id, Size>, regions: [Region]) -> Bool {
  (every at, region in regions { region.position == at and positions.get(region.id) == at })
    and every id, at in positions { at < regions.size and regions[at].id == id }
}

// Each precinct is listed once, in one region.
spec fn indexes_precincts(locations: Map<Id, Location>, regions: [Region]) -> Bool {
  (every at, region in regions {
    region.precincts.all_distinct(id => id) and every precinct, id in region.precincts {
      locations.get(id) == Location { region: at, precinct }
    }
  })
    and every id, at in locations {
      at.region < regions.size and regions[at.region].precincts.get(at.precinct) == id
    }
}

// The lists fill the ballot with no gap or overlap, and each id leads to its own line.
spec fn is_ballot_of(choices: Map<Id, Size>, lists: [PartyList]) -> Bool {
  choices.size == lines_of(lists) and is_numbered(choices) and every party, list in lists {
    list.first_choice == lines_of(lists[..party])
      and choices.get(list.party) == list.first_choice
      and every place, candidate in list.candidates {
        choices.get(candidate.id) == list.first_choice + 1 + place
      }
  }
}

spec fn lines_of(lists: [PartyList]) -> Int { lists.sum(list => 1 + list.candidates.size) }

spec fn is_numbered(choices: Map<Id, Size>) -> Bool {
  every at, entry in choices.entry_list() { entry.value == at }
}

// ## Indexing

pub fn Election.parse(source: [u8]) -> Election {
  file = election_file.parse(source)
  var regions = List<Region>()
  var region_positions = Map<Id, Size>(), precinct_locations = Map<Id, Location>()
  for position, region in file.regions {
    invariant regions.size == position
    invariant indexes_regions(region_positions, regions)
    invariant indexes_precincts(precinct_locations, regions)

    regions.push(Region(region, position))
    add_id(edit region_positions, region.id, position)
    add_precincts(edit precinct_locations, region.precincts, position)
  }

  Election {
    fingerprint: file.fingerprint(),
    rules: Rules { method: file.method, tie_rule: file.tie_rule },
    national_threshold: file.national_threshold,
    parties: file.parties,
    regions,
    region_positions,
    precinct_locations,
  }
}

fn add_precincts(edit locations: Map<Id, Location>, precincts: [Id], region: Size) {
  claim precincts.all_distinct(id => id)
  claim every id in precincts { not (old locations).has(id) }
  claim every precinct, id in precincts { locations.get(id) == Location { region, precinct } }
  claim every id: Id {
    precincts.has(id) or locations.get(id) == (old locations).get(id)
  }

  for precinct, id in precincts {
    invariant every earlier, _ in old locations { locations.has(earlier) }

    add_id(edit locations, id, Location { region, precinct })
  }
}

fn add_id<T: Plain>(edit positions: Map<Id, T>, id: Id, position: T) {
  if positions.has(id) { panic("the election file's ids were checked to be unique") }
  positions[id] = position
}

fn Region.new(region: election_file.Region, position: Size) -> Region {
  claim result.id == region.id and result.position == position
  claim result.precincts == region.precincts

  var lists = List<PartyList>(), choices = Map<Id, Size>()
  for list in region.lists { lists.push(add_list(edit choices, list)) }

  Region {
    id: region.id,
    position,
    seats: region.seats,
    threshold: region.threshold,
    precincts: region.precincts,
    lists,
    choices,
  }
}

fn add_list(edit choices: Map<Id, Size>, list: election_file.PartyList) -> PartyList {
  proved require is_numbered(choices)

  claim is_numbered(choices)
  claim result.first_choice == (old choices).size
  claim choices.size == result.first_choice + 1 + result.candidates.size
  claim every id, at in old choices { choices.get(id) == at }
  claim choices.get(result.party) == result.first_choice
  claim every place, candidate in result.candidates {
    choices.get(candidate.id) == result.first_choice + 1 + place
  }

  first_choice = choices.size
  add_id(edit choices, list.party, first_choice)
  for place, candidate in list.candidates {
    add_id(edit choices, candidate.id, first_choice + 1 + place)
  }

  PartyList { party: list.party, first_choice, candidates: list.candidates }
}

// ## Lookups

pub fn Election.region(self, id: Id) -> read Region {
  claim succeeds == any region in @regions { region.id == id }
  claim if succeeds { result.id == id and @has_region(result) }

  @regions[@region_positions.get(id) else fail Rejection.no_such_region(id)]
}

pub fn Election.region_of(self, precinct: Id) -> read Region {
  claim succeeds == any region in @regions { region.precincts.has(precinct) }
  claim if succeeds {
    @has_region(result)
      and every region in @regions { region.precincts.has(precinct) == (region.id == result.id) }
  }

  @regions[(@locate(precinct) else fail Rejection.no_such_precinct(precinct)).region]
}

pub fn Election.locate(self, precinct: Str) -> Location? { @precinct_locations.get(precinct) }

pub spec fn Election.has_region(self, region: Region) -> Bool {
  region.position < @regions.size and identical(@regions[region.position], region)
}

pub fn Region.empty_tally(self) -> Tally { List.filled(@choices.size, 0) }

// A choice that isn't named gets no votes.
pub fn Region.tally_of(self, named_votes: Map<Id, Votes>) -> Tally {
  claim succeeds == every choice, _ in named_votes { @choices.has(choice) }
  claim if succeeds { @is_tally_of(result, named_votes) }

  var tally = @empty_tally()
  for choice, count in named_votes {
    invariant every id, at in @choices {
      tally.get(at) == if _rest.has(id) { 0 } else { named_votes.get(id) else 0 }
    }

    position = @choices.get(choice) else fail Rejection.no_such_choice(choice)
    tally[position] = count
  }

  tally
}

pub spec fn Region.is_tally_of(self, tally: Tally, named_votes: Map<Id, Votes>) -> Bool {
  tally.size == @choices.size
    and every choice, at in @choices { tally.get(at) == (named_votes.get(choice) else 0) }
}

// The votes for the list as a whole, which name no candidate.
pub fn PartyList.list_votes(self, tally: Tally) -> Votes { tally[@first_choice] }

pub fn PartyList.personal_votes(self, tally: Tally) -> [Votes] {
  tally[@first_choice + 1..@first_choice + 1 + @candidates.size]
}

// A vote for a candidate counts for their party too.
pub fn PartyList.party_votes(self, tally: Tally) -> Votes {
  @list_votes(tally) + @personal_votes(tally).sum()
}

// ## Votes, as the claims state them
// These go by ids, where the code above goes by positions.

pub spec fn Region.votes_for(self, choice: Id, tally: Tally) -> Int {
  position = @choices.get(choice) else return 0
  tally.get(position) else 0
}

pub spec fn Region.candidate_votes(self, list: PartyList, tally: Tally) -> [Int] {
  list.candidates.map(candidate => @votes_for(candidate.id, tally))
}

pub spec fn Region.party_votes(self, list: PartyList, tally: Tally) -> Int {
  @votes_for(list.party, tally) + @candidate_votes(list, tally).sum()
}

// This is 0 for a party that doesn't stand here.
pub spec fn Region.votes_for_party(self, party: Id, tally: Tally) -> Int {
  @lists.sum(list => if list.party == party { @party_votes(list, tally) } else { 0 })
}

pub proof fn positions_match_ids(region: Region, party: Size, tally: Tally) {
  require party < region.lists.size, tally.size == region.choices.size

  spec list = region.lists[party]
  claim list.first_choice + list.candidates.size < tally.size
  claim tally[list.first_choice] == region.votes_for(list.party, tally)
  claim tally[list.first_choice + 1..list.first_choice + 1 + list.candidates.size]
    == region.candidate_votes(list, tally)
}

// Every vote counts for exactly one party.
pub proof fn parties_share_the_votes(region: Region, tally: Tally) {
  require tally.size == region.choices.size

  claim region.lists.sum(list => region.party_votes(list, tally)) == tally.sum()

  first_parties_share(region, region.lists.size, tally)
}

proof fn first_parties_share(region: Region, parties: Size, tally: Tally) {
  require parties <= region.lists.size, tally.size == region.choices.size

  claim lines_of(region.lists[..parties]) <= tally.size
  claim region.lists[..parties].sum(list => region.party_votes(list, tally))
    == tally[..lines_of(region.lists[..parties])].sum()

  if parties > 0 {
    first_parties_share(region, parties - 1, tally)
    positions_match_ids(region, parties - 1, tally)
  }
}
