// Compares the whole server with a plain model, on generated elections. The model calls none of the
// server's code: it keeps each precinct's latest report, and sorts every average that there could
// be. Votes are few, so ties and thresholds come up all the time.
import sim
import server/scenarios { kill, start }
import ./helpers { rows, send, with_server }

with scenarios

const parties = ["x", "y", "z"]

// A list's candidates are named by region, party and place, as in "ax0".
data Slate { party: Text, candidates: List<Text> }
data District { id: Text, seats: Int, tenths: Int, slates: List<Slate> }
data Law { is_dhondt: Bool, favors_votes: Bool, tenths: Int, districts: List<District> }

// Each vote is an item, named for its region and its choice, as in "a/x" or "a/ax0".
type Ballots = List<Text>

fn random_district(id: Str) -> District {
  first = Sim.below(3)
  slates = List.filled_by(2 + Sim.below(2), i => {
    party = parties[(first + i) % 3]
    Slate { party, candidates: List.filled_by(1 + Sim.below(3), place => "{id}{party}{place}") }
  })

  District { id, seats: 1 + Sim.below(4), tenths: Sim.below(4), slates }
}

fn District.as_json(self) -> Text {
  lists = @slates.map(slate => {
    candidates = slate.candidates.map(id => "\{\"id\":\"{id}\",\"name\":\"N\"}").join(",")
    "\{\"party\":\"{slate.party}\",\"candidates\":[{candidates}]}"
  })

  """
    \{"id":"{@id}","seats":{@seats},"threshold":\{"share":{@tenths},"of":10},
    "precincts":["{@id}0","{@id}1"],"lists":[{lists.join(",")}]}
    """
}

fn Law.as_json(self) -> Text {
  method = if @is_dhondt { "dhondt" } else { "sainte_lague" }
  tie_rule = if @favors_votes { "most_votes" } else { "ballot_order" }
  """
    \{"method":"{method}","tie_rule":"{tie_rule}","national_threshold":\{"share":{@tenths},"of":10},
    "parties":[{parties.map(id => "\{\"id\":\"{id}\",\"name\":\"N\"}").join(",")}],
    "regions":[{@districts.map(district => district.as_json()).join(",")}]}
    """
}

// Returns the votes, and the words that send them.
fn District.random_votes(self) -> (Ballots, Text) {
  var ballots = Ballots(), words = ""
  for choice in @slates.flat_map(slate => [slate.party] + slate.candidates) {
    count = [0, 0, 1, 2, 4][Sim.below(5)]
    ballots.grow_by(count, "{@id}/{choice}")
    words.add(" {choice}={count}")
  }

  (ballots, words)
}

// ## The model's count

fn District.votes_for(self, choice: Str, ballots: Ballots) -> Int {
  ballots.count(ballot => ballot == "{@id}/{choice}")
}

fn District.party_votes(self, party: Str, ballots: Ballots) -> Int {
  slate = @slates.first_where(each => each.party == party) else return 0
  @votes_for(party, ballots) + slate.candidates.sum(id => @votes_for(id, ballots))
}

fn Law.party_votes(self, party: Str, ballots: Ballots) -> Int {
  @districts.sum(district => district.party_votes(party, ballots))
}

data Bid { slate: Int, party: Text, candidate: Text, votes: Int, divisor: Int }

// Lower keys come first. Every divisor that three candidates can have divides 30.
fn Law.sort_key(self, bid: Bid) -> (Int, Int, Int) {
  (-bid.votes * 30 / bid.divisor, if @favors_votes { -bid.votes } else { 0 }, bid.slate)
}

// Every candidate of every party that qualifies, in the order that they would be seated.
fn Law.queue(self, district: District, ballots: Ballots) -> List<Bid> {
  cast_here = ballots.count(ballot => ballot.starts_with(district.id))
  var bids = List<Bid>()
  for at, slate in district.slates {
    votes = district.party_votes(slate.party, ballots)
    if votes == 0 or votes * 10 < district.tenths * cast_here { continue }
    if @party_votes(slate.party, ballots) * 10 < @tenths * ballots.size { continue }
    for n, candidate in slate.candidates.sorted_by(id => -district.votes_for(id, ballots)) {
      divisor = if @is_dhondt { [1, 2, 3][n] } else { [1, 3, 5][n] }
      bids.push(Bid { slate: at, party: slate.party, candidate, votes, divisor })
    }
  }

  bids.sorted_by(bid => @sort_key(bid))
}

fn Law.seated(self, ballots: Ballots) -> List<Bid> {
  @districts.flat_map(district => copy @queue(district, ballots).first_items(district.seats))
}

fn Bid.fields(self, role: Str) -> Text { "{role}={@party}/{@candidate} {role}-name=\"N\"" }

fn Law.challenger_fields(self, winner: Bid, unseated: [Bid]) -> Text {
  bid = unseated.first_where(each => each.party != winner.party) else return "challenger=none"
  var needs = 0
  while @sort_key(Bid { ..bid, votes: bid.votes + needs }) > @sort_key(winner) { needs += 1 }
  "{bid.fields("challenger")} challenger-average={bid.votes}/{bid.divisor} challenger-needs={needs}"
}

fn District.rival_fields(self, winner: Bid, unseated: [Bid], ballots: Ballots) -> Text {
  bid = unseated.first_where(each => each.party == winner.party) else return "rival=none"
  target = (-@votes_for(winner.candidate, ballots), winner.candidate)
  var needs = 0
  while (-@votes_for(bid.candidate, ballots) - needs, bid.candidate) > target { needs += 1 }
  "{bid.fields("rival")} rival-needs={needs}"
}

fn Law.award_rows(self, district: District, ballots: Ballots) -> List<Text> {
  queue = @queue(district, ballots)
  filled = min(district.seats, queue.size)
  List.filled_by(filled, seat => {
    (winner, unseated) = (queue[seat], queue[filled..])
    "region={district.id} seat={seat + 1} {winner.fields("winner")} "
      + "average={winner.votes}/{winner.divisor} {@challenger_fields(winner, unseated)} "
      + district.rival_fields(winner, unseated, ballots)
  })
}

// ## The comparison

// Returns one field of each row, leaving out those where it's none.
fn column(table_rows: [Text], name: Str) -> List<Text> {
  words = table_rows.flat_map(row => row.words().map(word => "{word}"))
  words.filter_map(word => "{try word.strip_prefix("{name}=")}").filter(value => value != "none")
}

fn Law.winners(self, ballots: Ballots) -> List<Text> {
  @seated(ballots).map(bid => "{bid.party}/{bid.candidate}").sorted()
}

fn Law.expect_results(self, prefix: Str, ballots: Ballots) {
  expect rows("reader", "{prefix} AWARDS")
    == @districts.flat_map(district => @award_rows(district, ballots))

  seated = @seated(ballots)
  expect rows("reader", "{prefix} PARTIES") == List.filled_by(parties.size, at => {
    party = parties[at]
    seats = seated.count(bid => bid.party == party)
    "party={party} name=\"N\" votes={@party_votes(party, ballots)} seats={seats}"
  })

  candidates = @districts.flat_map(district => rows("reader", "{prefix} CANDIDATES {district.id}"))
  elected = candidates.filter(row => not row.ends_with("seat=none"))
  expect column(elected, "candidate").sorted() == @winners(ballots)
}

fn Law.expect_scenario(self, ballots: Ballots) {
  district = @districts[Sim.below(2)]
  (assumed, words) = district.random_votes()
  expect send("reader", "ASSUME {district.id}{words}") == "OK"
  @expect_results("WHATIF", ballots + assumed)

  (before, after) = (@winners(ballots), @winners(ballots + assumed))
  changes = rows("reader", "CHANGES")
  expect column(changes, "from").sorted() == before.filter(winner => not after.has(winner))
  expect column(changes, "to").sorted() == after.filter(winner => not before.has(winner))
}

// Sends reports of any version in any order. Returns the votes in each count that they make.
fn Law.load_at_random(self) -> List<Ballots> {
  var latest = Map<Text, (Int, Ballots)>(), history: List<Ballots> = [[]]
  for _ in 0..8 {
    district = @districts[Sim.below(2)]
    (precinct, version) = ("{district.id}{Sim.below(2)}", 1 + Sim.below(3))
    (ballots, words) = district.random_votes()
    reply = send("loader", "REPORT {precinct} {version}{words}")
    if version > (latest.get(precinct)?.0 else 0) {
      expect reply.starts_with("OK count={history.size} ")
      latest[precinct] = (version, ballots)
      history.push(latest.values().flat_map(report => report.1))
    } else {
      expect reply.starts_with("ERR ") == (latest[precinct] != (version, ballots))
    }
  }

  history
}

test "any count, with or without a scenario, agrees with the model" (
  is_dhondt: Bool,
  favors_votes: Bool,
  restarts: Bool,
) {
  set_time_limit(120s)
  districts: List<District> = [random_district("a"), random_district("b")]
  law = Law { is_dhondt, favors_votes, tenths: Sim.below(4), districts }
  with_server(law.as_json(), () => {
    history = law.load_at_random()
    if restarts {
      kill()
      start([])
    }

    for count in [history.size - 1, Sim.below(history.size)] {
      expect send("reader", "PIN {count}") == "OK count={count}"
      expect send("reader", "CLEAR") == "OK"
      law.expect_scenario(history[count])
      law.expect_results("", history[count])
    }
  })
}
