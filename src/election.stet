// The election, indexed for lookups. It never changes while the server runs.
import ./election_file { Candidate, Id, Party }
import ./rejection { Rejection }
import ./seats { Rules, Seats }
import ./thresholds { Threshold }
import ./votes { Tally, Votes }

pub type Election {
  pub readonly fingerprint: Text,
  pub readonly rules: Rules,
  pub readonly national_threshold: Threshold,
  pub readonly parties: List<Party>,
  pub readonly regions: List<Region> = [],
  region_positions: Map<Id, Size> = Map(),
  precinct_regions: Map<Id, Size> = Map(),
}

// A voter chooses either a party's list as a whole, or one of its candidates. `choices` has the
// position of each on the ballot, where a party is followed by its candidates.
pub data Region {
  id: Id,
  position: Size,
  seats: Seats,
  threshold: Threshold,
  precincts: List<Id>,
  lists: List<PartyList>,
  choices: Map<Id, Size>,
}

pub data PartyList { party: Id, first_choice: Size, candidates: List<Candidate> }

pub fn Election.parse(source: [u8]) -> Election {
  file = election_file.parse(source)
  var election = Election {
    fingerprint: file.fingerprint(),
    rules: Rules { method: file.method, tie_rule: file.tie_rule },
    national_threshold: file.national_threshold,
    parties: file.parties,
  }

  for position, region in file.regions {
    election.regions.push(Region(region, position))
    election.region_positions[region.id] = position
    for precinct in region.precincts { election.precinct_regions[precinct] = position }
  }

  election
}

fn Region.new(region: election_file.Region, position: Size) -> Region {
  var lists = List<PartyList>(), choices = Map<Id, Size>()
  for list in region.lists {
    first_choice = choices.size
    lists.push(PartyList { party: list.party, first_choice, candidates: list.candidates })
    choices[list.party] = first_choice
    for place, candidate in list.candidates { choices[candidate.id] = first_choice + 1 + place }
  }

  Region {
    id: region.id,
    position,
    seats: region.seats,
    threshold: region.threshold,
    precincts: region.precincts,
    lists,
    choices,
  }
}

pub fn Election.region(self, id: Id) -> read Region {
  @regions[@region_positions.get(id) else fail Rejection.no_such_region(id)]
}

pub fn Election.region_of(self, precinct: Id) -> read Region {
  @regions[@precinct_regions.get(precinct) else fail Rejection.no_such_precinct(precinct)]
}

pub fn Region.empty_tally(self) -> Tally { List.filled(@choices.size, 0) }

// A choice that isn't named gets no votes.
pub fn Region.tally_of(self, named_votes: Map<Id, Votes>) -> Tally {
  var tally = @empty_tally()
  for choice, count in named_votes {
    position = @choices.get(choice) else fail Rejection.no_such_choice(choice)
    tally[position] = count
  }

  tally
}

// The votes for the list as a whole, which name no candidate.
pub fn PartyList.list_votes(self, tally: Tally) -> Votes { tally[@first_choice] }

pub fn PartyList.personal_votes(self, tally: Tally) -> [Votes] {
  tally[@first_choice + 1..@first_choice + 1 + @candidates.size]
}

// A vote for a candidate counts for their party too.
pub fn PartyList.party_votes(self, tally: Tally) -> Votes {
  @list_votes(tally) + @personal_votes(tally).sum()
}
