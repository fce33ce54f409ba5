// Carries out one connection's requests. Each has a section with its work, and then a term for
// what's proved of it. The sections for ASSUME, GUESS and PROJECT are in scenario.stet.
import net
import server/config
import ./baseline { Baseline }
import ./capacity { Capacity }
import ./counts { Count }
import ./election { Election }
import ./election_file { Id }
import ./loading { Loader }
import ./paging { Page }
import ./protocol { Request }
import ./rejection { Rejection }
import ./scenario { Scenario }
import ./state { Version }
import ./votes { Votes }

// What all connections share. None of it changes.
pub data Context {
  election: Election,
  baseline: Frozen<Baseline>?,
  loader_tokens: config.Tokens,
  capacity: Capacity,
}

// What the server knows of one connection.
pub type Session { loader: Loader? = none, pinned: Count? = none, scenario: Scenario = Scenario() }

pub fn Session.new() -> Session { Session {} }

pub fn Session.respond(edit self, context: Context, socket: net.Conn, request: Request) -> Text {
  spec was = old self
  claim @does_nothing_else(was, request)
  claim if fails { identical(@scenario, was.scenario) }
  claim match request {
    :sign_in(token) => @signs_in(was, token, context.loader_tokens)
    :report(precinct, version, named_votes) =>
      was.reports(context.election, precinct, version, named_votes, succeeds)
    :withdraw(precinct, version) => was.withdraws(context.election, precinct, version, succeeds)
    :pin(wanted) => @pins(was, context.election, wanted, succeeds)
    :assume(region, named_votes) =>
      fails or @scenario.adds_assumption(was.scenario, region, named_votes)
    :guess(precinct, named_votes) =>
      fails or @scenario.adds_guess(was.scenario, context.election, precinct, named_votes)
    :project(is_on) => @scenario.sets_projection(was.scenario, is_on, context.baseline, fails)
    :clear => succeeds and @scenario.is_empty()
    :list_published(listing, page) => {
      reply = if succeeds { some(result) } else { none }
      refusal = if fails Rejection(reason) { some(reason) } else { none }
      was.lists_published(context.election, listing, page, reply, refusal)
    }
    :list_scenario(listing, page) => was.lists_scenario(listing, page)
  }

  election = context.election
  match request {
    :sign_in(token) => @sign_in(socket, token, context.loader_tokens)
    :report(precinct, version, named_votes) =>
      return @report(election, precinct, version, named_votes)
    :withdraw(precinct, version) => return @withdraw(election, precinct, version)
    :pin(wanted) => return @pin(election, wanted)
    :assume(region, named_votes) => @scenario.assume(election, region, named_votes)
    :guess(precinct, named_votes) => @scenario.guess(election, precinct, named_votes)
    :project(is_on) => @scenario.set_projection(is_on, context.baseline)
    :clear => @scenario = Scenario()
    :list_published(listing, page) => return @list_published(election, listing, page)
    :list_scenario(listing, page) => return @list_scenario(election, listing, page)
  }

  "OK"
}

// No request does another's work. So only REPORT and WITHDRAW reach the published count, only PIN
// moves the pin, and only ASSUME, GUESS, PROJECT and CLEAR change the scenario.
spec fn Session.does_nothing_else(self, was: Session, request: Request) -> Bool {
  (request is :sign_in(_) or (identical(@loader, was.loader) and loading.authenticate never called))
    and (request is :report(_, _, _) or Loader.commit never called)
    and (request is :withdraw(_, _) or Loader.withdraw never called)
    and (request is :pin(_) or identical(@pinned, was.pinned))
    and (request is :assume(_, _) | :guess(_, _) | :project(_) | :clear
      or identical(@scenario, was.scenario))
    and (request is :list_published(_, _) or Count.list never called)
    and (request is :list_scenario(_, _)
      or (Scenario.list never called and Count.reported never called))
}

// ## AUTH

fn Session.sign_in(edit self, socket: net.Conn, token: Str, tokens: config.Tokens) {
  claim @signs_in(old self, token, tokens)

  @loader = loading.authenticate(socket, token, tokens)
}

// A connection becomes a loader only if the token that it sent is among the server's.
spec fn Session.signs_in(self, was: Session, token: Str, tokens: config.Tokens) -> Bool {
  (identical(@loader, was.loader) or loading.authenticate returned _)
    and loading.authenticate.calls.size == 1
    and loading.authenticate(_, token, tokens) called
}

// ## REPORT

fn Session.report(
  self,
  election: Election,
  precinct: Id,
  version: Version,
  named_votes: Map<Id, Votes>,
) -> Text {
  claim @reports(election, precinct, version, named_votes, succeeds)

  // No other report is committed, even by a request that then panics.
  claim before Loader.commit(_, for_election, for_precinct, for_version, for_votes) {
    identical(for_election, election)
      and for_precinct == precinct
      and for_version == version
      and identical(for_votes, named_votes)
  }

  loader = @loader else fail Rejection.not_a_loader
  receipt = loader.commit(election, precinct, version, named_votes)
  "OK count={receipt.count} report={receipt.effect.name}"
}

// A loader's report is committed once, as it was sent, and is confirmed only then.
spec fn Session.reports(
  self,
  election: Election,
  precinct: Id,
  version: Version,
  named_votes: Map<Id, Votes>,
  is_confirmed: Bool,
) -> Bool {
  Loader.commit.calls.size == (if @loader is none { 0 } else { 1 })
    and (@loader is none or Loader.commit(_, election, precinct, version, named_votes) called)
    and is_confirmed == (Loader.commit returned _)
}

// ## WITHDRAW

fn Session.withdraw(self, election: Election, precinct: Id, version: Version) -> Text {
  claim @withdraws(election, precinct, version, succeeds)

  // No other withdrawal is made, even by a request that then panics.
  claim before Loader.withdraw(_, for_election, for_precinct, for_version) {
    identical(for_election, election) and for_precinct == precinct and for_version == version
  }

  loader = @loader else fail Rejection.not_a_loader
  count = loader.withdraw(election, precinct, version)
  "OK count={count} report=withdrawn"
}

// A loader's withdrawal is made once, as it was sent, and is confirmed only then.
spec fn Session.withdraws(
  self,
  election: Election,
  precinct: Id,
  version: Version,
  is_confirmed: Bool,
) -> Bool {
  Loader.withdraw.calls.size == (if @loader is none { 0 } else { 1 })
    and (@loader is none or Loader.withdraw(_, election, precinct, version) called)
    and is_confirmed == (Loader.withdraw returned _)
}

// ## PIN

fn Session.pin(edit self, election: Election, wanted: Int?) -> Text {
  claim @pins(old self, election, wanted, succeeds)

  count = counts.pin(election, wanted)
  reply = "OK count={count.number}"
  @pinned = count
  reply
}

// The pin comes from code that's given no scenario. A refusal leaves it where it was.
spec fn Session.pins(
  self,
  was: Session,
  election: Election,
  wanted: Int?,
  is_confirmed: Bool,
) -> Bool {
  counts.pin(election, wanted) called
    and is_confirmed == (counts.pin returned _)
    and if is_confirmed {
      any counts.pin(_, _) returned count { identical(@pinned, some(count)) }
    } else {
      identical(@pinned, was.pinned)
    }
}

fn Session.count(self) -> read Count { @pinned else fail Rejection.not_pinned }

// ## Published listings

fn Session.list_published(self, election: Election, listing: counts.Listing, page: Page) -> Text {
  claim @lists_published(
    election,
    listing,
    page,
    reply: if succeeds { some(result) } else { none },
    refusal: if fails Rejection(reason) { some(reason) } else { none },
  )

  @count().list(election, listing, page)
}

// A listing needs a pin. Its reply, or any other refusal, comes from the pinned count, which is
// given no scenario.
spec fn Session.lists_published(
  self,
  election: Election,
  listing: counts.Listing,
  page: Page,
  reply: Text?,
  refusal: Rejection?,
) -> Bool {
  if @pinned is some(count) {
    Count.list.calls.size == 1
      and Count.list(count, election, listing, page) called
      and if reply is some(sent) {
        any Count.list(_, _, _, _) returned listed { listed == sent }
      } else if refusal is some(reason) {
        any Count.list(_, _, _, _) failed Rejection(passed) { passed == reason }
      } else {
        Count.list failed _
      }
  } else {
    Count.list never called and refusal is some(:not_pinned)
  }
}

// ## A scenario's listings

fn Session.list_scenario(self, election: Election, listing: scenario.Listing, page: Page) -> Text {
  claim @lists_scenario(listing, page)

  reported = @count().reported(election, @scenario.regions_to_fill(election, listing))
  @scenario.list(election, @count(), reported, listing, page)
}

// The listing and the page are those that were asked for, of this connection's scenario and pin.
spec fn Session.lists_scenario(self, listing: scenario.Listing, page: Page) -> Bool {
  if @pinned is some(count) {
    Count.reported.calls.size == Count.reported(count).calls.size
      and Scenario.list.calls.size
        == Scenario.list(@scenario, _, count, _, listing, page).calls.size
  } else {
    Count.reported never called and Scenario.list never called
  }
}
