// Compares the whole server with a plain model, on generated elections. The model calls none of the
// server's code: it keeps each precinct's latest report, and sorts every average that there could
// be. Votes are few, so ties and thresholds come up all the time.
import sim
import server/scenarios { kill, start }
import ./helpers { field, send, sign_in, with_baseline, with_server }

with scenarios

const parties = ["x", "y", "z"]

// A list's candidates are named by region, party and place, as in "ax0".
data Slate { party: Text, candidates: List<Text> }
data District { id: Text, seats: Int, tenths: Int, slates: List<Slate> }
data Law { is_dhondt: Bool, favors_votes: Bool, tenths: Int, districts: List<District> }

// Each vote is an item, named for its region and its choice, as in "a/x" or "a/ax0".
type Ballots = List<Text>

// One count: each precinct's latest report.
data Filed { version: Int, ballots: Ballots }
type Filings = Map<Text, Filed>

fn ballots_in(filings: Filings) -> Ballots { filings.values().flat_map(filed => filed.ballots) }

fn random_district(id: Str) -> District {
  first = Sim.below(3)
  slates = List.filled_by(2 + Sim.below(2), i => {
    party = parties[(first + i) % 3]
    Slate { party, candidates: List.filled_by(1 + Sim.below(3), place => "{id}{party}{place}") }
  })

  District { id, seats: 1 + Sim.below(4), tenths: Sim.below(4), slates }
}

fn District.as_json(self) -> Text {
  lists = @slates.map(slate => {
    candidates = slate.candidates.map(id => "\{\"id\":\"{id}\",\"name\":\"N\"}").join(",")
    "\{\"party\":\"{slate.party}\",\"candidates\":[{candidates}]}"
  })

  """
    \{"id":"{@id}","seats":{@seats},"threshold":\{"share":{@tenths},"of":10},
    "precincts":["{@id}0","{@id}1"],"lists":[{lists.join(",")}]}
    """
}

fn Law.as_json(self) -> Text {
  method = if @is_dhondt { "dhondt" } else { "sainte_lague" }
  tie_rule = if @favors_votes { "most_votes" } else { "ballot_order" }
  """
    \{"method":"{method}","tie_rule":"{tie_rule}","national_threshold":\{"share":{@tenths},"of":10},
    "parties":[{parties.map(id => "\{\"id\":\"{id}\",\"name\":\"N\"}").join(",")}],
    "regions":[{@districts.map(district => district.as_json()).join(",")}]}
    """
}

fn District.precincts(self) -> List<Text> { ["{@id}0", "{@id}1"] }

fn District.choices(self) -> List<Text> {
  @slates.flat_map(slate => [slate.party] + slate.candidates)
}

// Returns the votes, and the words that send them.
fn District.random_votes(self) -> (Ballots, Text) {
  var ballots = Ballots(), words = ""
  for choice in @choices() {
    count = [0, 0, 1, 2, 4][Sim.below(5)]
    ballots.grow_by(count, "{@id}/{choice}")
    words.add(" {choice}={count}")
  }

  (ballots, words)
}

// ## The model's count

fn District.votes_for(self, choice: Str, ballots: Ballots) -> Int {
  ballots.count(ballot => ballot == "{@id}/{choice}")
}

fn District.party_votes(self, party: Str, ballots: Ballots) -> Int {
  slate = @slates.first_where(each => each.party == party) else return 0
  @votes_for(party, ballots) + slate.candidates.sum(id => @votes_for(id, ballots))
}

fn District.all_votes(self, ballots: Ballots) -> Int {
  ballots.count(ballot => ballot.starts_with(@id))
}

fn District.ranking(self, slate: Slate, ballots: Ballots) -> List<Text> {
  slate.candidates.sorted_by(id => -@votes_for(id, ballots))
}

fn Law.party_votes(self, party: Str, ballots: Ballots) -> Int {
  @districts.sum(district => district.party_votes(party, ballots))
}

data Bid { slate: Int, party: Text, candidate: Text, votes: Int, divisor: Int }

// Lower keys come first. Every divisor that three candidates can have divides 30.
fn Law.sort_key(self, bid: Bid) -> (Int, Int, Int) {
  (-bid.votes * 30 / bid.divisor, if @favors_votes { -bid.votes } else { 0 }, bid.slate)
}

// A party's votes and all the votes, in one district and in the nation.
data Standing { here: Int, cast_here: Int, nationwide: Int, cast: Int }

fn Law.standing(self, district: District, party: Str, ballots: Ballots) -> Standing {
  Standing {
    here: district.party_votes(party, ballots),
    cast_here: district.all_votes(ballots),
    nationwide: @party_votes(party, ballots),
    cast: ballots.size,
  }
}

fn Law.admits(self, district: District, standing: Standing, extra: Int) -> Bool {
  standing.here + extra > 0
    and (standing.here + extra) * 10 >= district.tenths * (standing.cast_here + extra)
    and (standing.nationwide + extra) * 10 >= @tenths * (standing.cast + extra)
}

fn Law.bids(self, district: District, at: Int, ballots: Ballots) -> List<Bid> {
  slate = district.slates[at]
  votes = district.party_votes(slate.party, ballots)
  var bids = List<Bid>()
  for n, candidate in district.ranking(slate, ballots) {
    divisor = if @is_dhondt { [1, 2, 3][n] } else { [1, 3, 5][n] }
    bids.push(Bid { slate: at, party: slate.party, candidate, votes, divisor })
  }

  bids
}

// Every candidate of every party that qualifies, in the order that they would be seated.
fn Law.queue(self, district: District, ballots: Ballots) -> List<Bid> {
  var bids = List<Bid>()
  for at, slate in district.slates {
    if @admits(district, @standing(district, slate.party, ballots), extra: 0) {
      bids.append(@bids(district, at, ballots))
    }
  }

  bids.sorted_by(bid => @sort_key(bid))
}

fn Law.seated(self, district: District, ballots: Ballots) -> List<Bid> {
  copy @queue(district, ballots).first_items(district.seats)
}

// ## The model's listings

fn Bid.fields(self, role: Str) -> Text { "{role}={@party}/{@candidate} {role}-name=\"N\"" }

// Gives a party one vote after another, until the winner is out. Five times all the votes would
// beat any threshold and any average here.
fn Law.need(self, district: District, at: Int, winner: Bid, ballots: Ballots) -> Int? {
  standing = @standing(district, district.slates[at].party, ballots)
  own = @bids(district, at, ballots)
  others = @queue(district, ballots).filter(bid => bid.slate != at)
  for extra in 1..=5 * ballots.size + 1 {
    if not @admits(district, standing, extra) { continue }
    bids = others + own.map(bid => Bid { ..bid, votes: bid.votes + extra })
    if bids.count(bid => @sort_key(bid) < @sort_key(winner)) >= district.seats { return extra }
  }

  none
}

fn Law.challenger_fields(self, district: District, seat: Int, ballots: Ballots) -> Text {
  seated = @seated(district, ballots)
  var tries = List<(Int, Int)>()
  for at in 0..district.slates.size {
    if at == seated[seat].slate { continue }
    tries.push((@need(district, at, seated[seat], ballots) else continue, at))
  }

  (needs, slate) = tries.min() else return "challenger=none"
  held = seated.count(each => each.slate == slate)
  empty = district.seats - seated.size
  taken_first = seated[seat + 1..].count(each => each.slate != slate)
  bid = @bids(district, slate, ballots)[held + empty + taken_first]
  "{bid.fields("challenger")} challenger-average={bid.votes}/{bid.divisor} challenger-needs={needs}"
}

fn District.rival_fields(self, winner: Bid, unseated: [Bid], ballots: Ballots) -> Text {
  bid = unseated.first_where(each => each.party == winner.party) else return "rival=none"
  target = (-@votes_for(winner.candidate, ballots), winner.candidate)
  var needs = 0
  while (-@votes_for(bid.candidate, ballots) - needs, bid.candidate) > target { needs += 1 }
  "{bid.fields("rival")} rival-needs={needs}"
}

fn Law.award_rows(self, district: District, ballots: Ballots) -> List<Text> {
  queue = @queue(district, ballots)
  filled = min(district.seats, queue.size)
  List.filled_by(filled, seat => {
    (winner, unseated) = (queue[seat], queue[filled..])
    "region={district.id} seat={seat + 1} {winner.fields("winner")} "
      + "average={winner.votes}/{winner.divisor} {@challenger_fields(district, seat, ballots)} "
      + district.rival_fields(winner, unseated, ballots)
  })
}

fn Law.region_row(self, district: District, filings: Filings, ballots: Ballots) -> Text {
  reported = district.precincts().count(precinct => filings.has(precinct))
  "region={district.id} precincts=2 reported={reported} seats={district.seats} "
    + "filled={@seated(district, ballots).size} votes={district.all_votes(ballots)}"
}

fn Law.national_party_row(self, party: Str, ballots: Ballots) -> Text {
  seats = @districts.sum(district => @seated(district, ballots).count(bid => bid.party == party))
  "party={party} name=\"N\" votes={@party_votes(party, ballots)} seats={seats}"
}

fn Law.regional_party_rows(self, district: District, ballots: Ballots) -> List<Text> {
  (queue, seated) = (@queue(district, ballots), @seated(district, ballots))
  district.slates.map(slate => {
    "party={slate.party} votes={district.party_votes(slate.party, ballots)} "
      + "list-votes={district.votes_for(slate.party, ballots)} "
      + "qualifies={queue.any(bid => bid.party == slate.party)} "
      + "seats={seated.count(bid => bid.party == slate.party)}"
  })
}

fn Law.candidate_rows(self, district: District, ballots: Ballots) -> List<Text> {
  seated = @seated(district, ballots)
  district.slates.flat_map(slate => district.ranking(slate, ballots).map(id => {
    seat = seated.find_where(bid => bid.candidate == id).map(at => "{at + 1}") else "none"
    "candidate={slate.party}/{id} candidate-name=\"N\" "
      + "votes={district.votes_for(id, ballots)} seat={seat}"
  }))
}

fn without(bids: [Bid], others: [Bid]) -> List<Bid> {
  bids.filter(bid => not others.any(other => other.candidate == bid.candidate))
}

// A party's nth loser swaps with its nth gainer.
fn swap_partner(bids: [Bid], at: Int, others: [Bid]) -> Bid? {
  nth = bids[..at].count(bid => bid.party == bids[at].party)
  others.filter(other => other.party == bids[at].party).get(nth)
}

fn Law.change_rows(self, district: District, ballots: Ballots, added: Ballots) -> List<Text> {
  (before, after) = (@seated(district, ballots), @seated(district, ballots + added))
  (losers, gainers) = (without(before, after), without(after, before))
  var from = List<Bid>(), to = List<Bid>()
  for at, gainer in gainers {
    from.push(swap_partner(gainers, at, losers) else continue)
    to.push(gainer)
  }

  from.append(without(losers, from))
  to.append(without(gainers, to))
  List.filled_by(max(from.size, to.size), at => {
    "region={district.id} {from.get(at)?.fields("from") else "from=none"} "
      + (to.get(at)?.fields("to") else "to=none")
  })
}

fn District.assumed_rows(self, assumed: Ballots) -> List<Text> {
  @choices()
    .filter(choice => @votes_for(choice, assumed) > 0)
    .map(choice => "region={@id} choice={choice} votes={@votes_for(choice, assumed)}")
}

// ## The model's scenario

// Each precinct's usual votes, as list votes.
type Usual = Map<Text, Ballots>

// A party often has no votes in one of a district's precincts, so that every kind of pace is used.
fn Law.random_baseline(self) -> Usual {
  var usual = Usual()
  for district in @districts {
    for slate in district.slates {
      counts = [[0, 3], [2, 0], [3, 1], [2, 3]][Sim.below(4)]
      for at, precinct in district.precincts() {
        usual.get_or_insert(precinct, []).grow_by(counts[at], "{district.id}/{slate.party}")
      }
    }
  }

  usual
}

fn Law.baseline_json(self, usual: Usual) -> Text {
  members = @districts.flat_map(district => district.precincts().map(precinct => {
    counts = district.slates.map(slate => {
      "\"{slate.party}\":{district.votes_for(slate.party, usual[precinct])}"
    })

    "\"{precinct}\":\{{counts.reversed().join(",")}}"
  }))

  "\{{members.reversed().join(",")}}"
}

// A connection, and what the model remembers of it. It has a baseline while it's projecting.
data Reader {
  name: Text,
  count: Int = 0,
  assumed: Ballots = [],
  guesses: Map<Text, Ballots> = Map(),
  baseline: Usual? = none,
}

fn ballots_where(precincts: Map<Text, Ballots>, is_wanted: fn(Text) -> Bool) -> Ballots {
  precincts.keys().filter(is_wanted).flat_map(precinct => precincts[precinct])
}

fn Reader.guessed(self, filings: Filings) -> Ballots {
  ballots_where(@guesses, precinct => not filings.has(precinct))
}

fn Law.projected(self, reader: Reader, filings: Filings) -> Ballots {
  usual = reader.baseline else return []
  published = ballots_in(filings)
  behind = ballots_where(usual, id => filings.has(id))
  ahead = ballots_where(usual, id => not filings.has(id) and not reader.guesses.has(id))
  var ballots = Ballots()
  for district in @districts {
    for Slate { party, candidates } in district.slates {
      counted = district.party_votes(party, published)
      paces = [
        (counted, district.party_votes(party, behind)),
        (@party_votes(party, published), @party_votes(party, behind)),
      ]
      (votes, divisor) = paces.first_where(pace => pace.1 != 0) else (1, 1)
      projected = district.party_votes(party, ahead) * votes / divisor
      end = ballots.size + projected
      for id in candidates {
        own = district.votes_for(id, published)
        if own > 0 {
          ballots.grow_by(projected * own / counted, "{district.id}/{id}")
        }
      }

      ballots.grow_to(end, "{district.id}/{party}")
    }
  }

  ballots
}

fn Law.added_by(self, reader: Reader, filings: Filings) -> Ballots {
  reader.guessed(filings) + @projected(reader, filings) + reader.assumed
}

fn Law.source_rows(self, district: District, reader: Reader, filings: Filings) -> List<Text> {
  sources: List<Ballots> = [
    ballots_in(filings),
    reader.guessed(filings),
    @projected(reader, filings),
    reader.assumed,
  ]
  district.slates.map(slate => {
    votes = sources.map(ballots => district.party_votes(slate.party, ballots))
    "party={slate.party} counted={votes[0]} guessed={votes[1]} projected={votes[2]} "
      + "assumed={votes[3]} votes={votes.sum()}"
  })
}

fn Law.guess_rows(self, reader: Reader, filings: Filings) -> List<Text> {
  @districts.flat_map(district => district.precincts()).filter_map(id => {
    reader.guesses.get(id)
      .map(ballots => "precinct={id} votes={ballots.size} used={not filings.has(id)}")
  })
}

// ## The comparison

// Follows a listing to its end in pages of a random size, and compares each whole reply.
fn Reader.expect_pages(self, listing: Str, view: Str, expected: [Text]) {
  limit = [1, 2, 3, 100][Sim.below(4)]
  for skip in 0..max(expected.size, 1) by limit {
    page = expected[skip..].first_items(limit)
    next = if skip + limit < expected.size { "{skip + limit}" } else { "none" }
    heading = "OK count={@count} view={view} rows={page.size} of={expected.size} next={next}"
    expect send(@name, "{listing} skip={skip} limit={limit}") == ([heading] + page).join("\n")
  }
}

fn Law.expect_results(self, reader: Reader, filings: Filings, is_scenario: Bool) {
  (prefix, view) = if is_scenario { ("WHATIF ", "scenario") } else { ("", "published") }
  ballots = if is_scenario {
    ballots_in(filings) + @added_by(reader, filings)
  } else {
    ballots_in(filings)
  }

  var listings: List<(Text, List<Text>)> = [
    ("REGIONS", @districts.map(district => @region_row(district, filings, ballots))),
    ("PARTIES", parties.map(party => @national_party_row(party, ballots))),
    ("AWARDS", @districts.flat_map(district => @award_rows(district, ballots))),
  ]
  for district in @districts {
    listings.push(("PARTIES {district.id}", @regional_party_rows(district, ballots)))
    listings.push(("CANDIDATES {district.id}", @candidate_rows(district, ballots)))
    listings.push(("AWARDS {district.id}", @award_rows(district, ballots)))
  }

  for (listing, expected) in listings { reader.expect_pages("{prefix}{listing}", view, expected) }
}

fn Law.expect_scenario(self, reader: Reader, filings: Filings) {
  assumed_rows = @districts.flat_map(district => district.assumed_rows(reader.assumed))
  reader.expect_pages("ASSUMED", "scenario", assumed_rows)
  reader.expect_pages("GUESSES", "scenario", @guess_rows(reader, filings))

  added = @added_by(reader, filings)
  changes = @districts.map(district => @change_rows(district, ballots_in(filings), added))
  reader.expect_pages("CHANGES", "scenario", changes.flat_map(rows => rows))
  for at, district in @districts {
    reader.expect_pages("CHANGES {district.id}", "scenario", changes[at])
    reader.expect_pages(
      "SOURCES {district.id}",
      "scenario",
      @source_rows(district, reader, filings),
    )
  }
}

fn District.expect_precincts(self, reader: Reader, filings: Filings) {
  reader.expect_pages("PRECINCTS {@id}", "published", @precincts().map(precinct => {
    filed = filings.get(precinct) else Filed { version: 0, ballots: [] }
    "precinct={precinct} version={filed.version} votes={filed.ballots.size}"
  }))

  for precinct in @precincts() {
    if filings.get(precinct) is some(filed) {
      rows = @choices().map(choice => "choice={choice} votes={@votes_for(choice, filed.ballots)}")
      reader.expect_pages("PRECINCT {precinct}", "published version={filed.version}", rows)
    } else {
      expect send(reader.name, "PRECINCT {precinct}") == "ERR not-reported"
    }
  }
}

fn Law.expect_every_listing(self, reader: Reader, filings: Filings) {
  @expect_results(reader, filings, is_scenario: true)
  @expect_scenario(reader, filings)
  @expect_results(reader, filings, is_scenario: false)
  for district in @districts { district.expect_precincts(reader, filings) }
}

// Sends a report of any version, and then perhaps a withdrawal and a late copy of an earlier
// report. `history` has the reports in each count so far.
fn Law.report_at_random(self, loader: Str, edit history: List<Filings>) {
  district = @districts[Sim.below(2)]
  filed = Filed { version: 1 + Sim.below(5), ballots: district.random_votes().0 }
  district.report(loader, sim.one_of(district.precincts()), filed, edit history)

  precinct = sim.one_of(district.precincts())
  if Sim.below(3) == 0 { withdraw_at_random(loader, precinct, edit history) }

  past = history.filter_map(filings => filings.get(precinct))
  if not past.is_empty() {
    district.report(loader, precinct, sim.one_of(past), edit history)
  }
}

fn withdraw_at_random(loader: Str, precinct: Str, edit history: List<Filings>) {
  var filings = copy history[history.size - 1]
  present = filings.swap_remove(precinct)?.version else 0
  version = sim.one_of([max(present, 1), 1 + Sim.below(5)])
  reply = send(loader, "WITHDRAW {precinct} {version}")
  if version == present {
    expect reply == "OK count={history.size} report=withdrawn"
    history.push(filings)
  } else {
    expect reply == if present == 0 { "ERR not-reported" } else { "ERR wrong-version {present}" }
  }
}

// A version was withdrawn if its precinct has no report in the next count.
fn highest_withdrawn(precinct: Str, history: [Filings]) -> Int {
  var highest = 0
  for count in 1..history.size {
    if history[count - 1].get(precinct) is some(filed) and not history[count].has(precinct) {
      highest = max(highest, filed.version)
    }
  }

  highest
}

fn District.report(self, loader: Str, precinct: Str, filed: Filed, edit history: List<Filings>) {
  words = @choices().map(choice => "{choice}={@votes_for(choice, filed.ballots)}")
  reply = send(loader, "REPORT {precinct} {filed.version} {words.join(" ")}")

  var filings = copy history[history.size - 1]
  (earlier, version) = (filings.get(precinct)?.version else 0, filed.version)
  withdrawn = highest_withdrawn(precinct, history)
  if earlier < version <= withdrawn {
    expect reply == "ERR withdrawn {withdrawn}"
  } else if version > earlier {
    effect = if earlier == 0 { "added" } else { "replaced" }
    expect reply == "OK count={history.size} report={effect}"
    filings[precinct] = filed
    history.push(filings)
  } else if version < earlier {
    expect reply == "ERR stale {earlier}"
  } else if filings[precinct] != filed {
    expect reply == "ERR conflict"
  } else {
    first = history.find_where(each => each.get(precinct) == filed) else panic("it's in a count")
    expect reply == "OK count={first} report=repeated"
  }
}

fn Reader.pin(edit self, count: Int) {
  expect send(@name, "PIN {count}") == "OK count={count}"
  @count = count
}

fn Reader.assume_at_random(edit self, law: Law) {
  district = law.districts[Sim.below(2)]
  (ballots, words) = district.random_votes()
  expect send(@name, "ASSUME {district.id}{words}") == "OK"
  @assumed.append(ballots)
}

fn Reader.guess_at_random(edit self, law: Law) {
  district = law.districts[Sim.below(2)]
  precinct = district.precincts()[Sim.below(2)]
  (ballots, words) = district.random_votes()
  expect send(@name, "GUESS {precinct}{words}") == "OK"
  @guesses[precinct] = ballots
}

fn Reader.project(edit self, baseline: Usual?) {
  expect send(@name, if baseline is none { "PROJECT off" } else { "PROJECT on" }) == "OK"
  @baseline = baseline
}

fn Reader.clear(edit self) {
  expect send(@name, "CLEAR") == "OK"
  self = Reader { name: @name, count: @count }
}

test "any count, with or without a scenario, agrees with the model" (
  is_dhondt: Bool,
  favors_votes: Bool,
  restarts: Bool,
) {
  set_time_limit(120s)
  districts: List<District> = [random_district("a"), random_district("b")]
  law = Law { is_dhondt, favors_votes, tenths: Sim.below(4), districts }
  with_server(law.as_json(), () => {
    var history: List<Filings> = [Filings()]
    for _ in 0..8 { law.report_at_random("loader", edit history) }
    if restarts {
      kill()
      start([])
    }

    var readers: List<Reader> = [Reader { name: "ann" }, Reader { name: "bo" }]
    for reader in readers { sign_in(reader.name) }
    readers[0].pin(history.size - 1)
    readers[1].pin(Sim.below(history.size))

    // Both readers are loaders too, so they report with a pin and a scenario in place.
    for _ in 0..8 {
      edit reader = readers[Sim.below(2)]
      reader.assume_at_random(law)
      match Sim.below(6) {
        0 => reader.clear()
        1 => reader.pin(Sim.below(history.size))
        2 | 3 => law.report_at_random(reader.name, edit history)
        else => {}
      }
    }

    for reader in readers { law.expect_every_listing(reader, history[reader.count]) }

    readers[0].pin(history.size - 1)
    law.expect_results(readers[0], history[history.size - 1], is_scenario: false)
  })
}

test "an early count, with guesses and a projection, agrees with the model" (
  is_dhondt: Bool,
  favors_votes: Bool,
) {
  set_time_limit(120s)
  districts: List<District> = [random_district("a"), random_district("b")]
  law = Law { is_dhondt, favors_votes, tenths: Sim.below(4), districts }
  usual = law.random_baseline()
  with_baseline(law.as_json(), law.baseline_json(usual), () => {
    var history: List<Filings> = [Filings()], reader = Reader { name: "loader" }
    reader.project(usual)
    for _ in 0..Sim.below(4) { law.report_at_random(reader.name, edit history) }
    reader.pin(history.size - 1)
    for _ in 0..5 {
      match Sim.below(20) {
        0 => reader.clear()
        1 => reader.project(none)
        2..=5 => reader.project(usual)
        6..=9 => reader.guess_at_random(law)
        10..=12 => reader.assume_at_random(law)
        13..=15 => reader.pin(sim.one_of([history.size - 1, Sim.below(history.size)]))
        else => law.report_at_random(reader.name, edit history)
      }
    }

    law.expect_every_listing(reader, history[reader.count])
  })
}

// ## Trying the margins
// This asks the server itself what the votes would do, and not the model.

// Returns none if those list votes put another party under a threshold.
fn District.winners_with(self, party: Str, extra: Int) -> List<Text>? {
  expect send("reader", "CLEAR") == "OK"
  expect send("reader", "ASSUME {@id} {party}={extra}") == "OK"
  before = helpers.rows("reader", "PARTIES {@id}")
  for at, row in helpers.rows("reader", "WHATIF PARTIES {@id}") {
    if @slates[at].party != party and field(row, "qualifies") != field(before[at], "qualifies") {
      return none
    }
  }

  helpers.rows("reader", "WHATIF AWARDS {@id}").filter_map(row => field(row, "winner"))
}

fn District.expect_margin(self, award: Str) {
  winner = field(award, "winner") else panic("an award has a winner")
  challenger = field(award, "challenger") else panic("an award has a challenger, or says none")
  needs = field(award, "challenger-needs")?.to_int()
  if needs is some(enough) and @winners_with(challenger.cut('/').0, enough) is some(winners) {
    expect winners.has(challenger) and not winners.has(winner)
  }

  too_few = needs.map(enough => enough - 1) else 1_000_000_000
  for slate in @slates {
    if @winners_with(slate.party, too_few) is some(winners) { expect winners.has(winner) }
  }
}

test "assuming what a challenger needs takes the seat, and fewer votes for any party don't" (
  is_dhondt: Bool,
  favors_votes: Bool,
) {
  set_time_limit(120s)
  districts: List<District> = [random_district("a"), random_district("b")]
  law = Law { is_dhondt, favors_votes, tenths: Sim.below(4), districts }
  with_server(law.as_json(), () => {
    for district in districts {
      helpers.report("{district.id}0 1{district.random_votes().1}")
    }

    expect send("reader", "PIN") == "OK count=2"
    for award in helpers.rows("reader", "AWARDS a") { districts[0].expect_margin(award) }
  })
}
