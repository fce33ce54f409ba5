// Carries out one connection's requests.
import net
import server/config
import ./baseline { Baseline }
import ./capacity { Capacity }
import ./counts { Count }
import ./election { Election }
import ./loading { Loader }
import ./protocol { Request }
import ./rejection { Rejection }
import ./scenario { Scenario }

// What all connections share. None of it changes.
pub data Context {
  election: Election,
  baseline: Frozen<Baseline>?,
  loader_tokens: config.Tokens,
  capacity: Capacity,
}

// What the server knows of one connection.
pub type Session { loader: Loader? = none, pinned: Count? = none, scenario: Scenario = Scenario() }

pub fn Session.new() -> Session { Session {} }

pub fn Session.respond(edit self, context: Context, socket: net.Conn, request: Request) -> Text {
  // Only REPORT and WITHDRAW reach the published count, only PIN moves the pin, and only ASSUME,
  // GUESS, PROJECT and CLEAR change the scenario.
  claim if request is not :report(_, _, _) { Loader.commit never called }
  claim if request is not :withdraw(_, _) { Loader.withdraw never called }
  claim if request is not :pin(_) { identical(@pinned, old @pinned) }
  claim if request is not :assume(_, _) | :guess(_, _) | :project(_) | :clear {
    identical(@scenario, old @scenario)
  }

  // A connection becomes a loader only by signing in.
  claim if not identical(@loader, old @loader) { loading.authenticate returned _ }
  claim before loading.authenticate(_, token, known) {
    request is :sign_in(sent) and token == sent and identical(known, context.loader_tokens)
  }

  // A loader's report is committed as it was sent, whatever the scenario, and is confirmed only
  // then.
  claim before Loader.commit(_, election, precinct, version, named_votes) {
    identical(election, context.election)
      and identical(request, :report(precinct, version, named_votes))
  }

  claim if request is :report(_, _, _) {
    Loader.commit.calls.size == (if old @loader is none { 0 } else { 1 })
      and succeeds == (Loader.commit returned _)
  }

  // The same goes for a withdrawal.
  claim before Loader.withdraw(_, election, precinct, version) {
    identical(election, context.election) and identical(request, :withdraw(precinct, version))
  }

  claim if request is :withdraw(_, _) {
    Loader.withdraw.calls.size == (if old @loader is none { 0 } else { 1 })
      and succeeds == (Loader.withdraw returned _)
  }

  // The pin and a published listing come from code that's given no scenario. So does a refusal.
  claim if request is :pin(wanted) {
    counts.pin(context.election, wanted) called
      and succeeds == (counts.pin returned _)
      and if succeeds {
        any counts.pin(_, _) returned count { identical(@pinned, some(count)) }
      } else {
        identical(@pinned, old @pinned)
      }
  }

  claim before Count.list(count, election, listing, page) {
    identical(old @pinned, some(count))
      and identical(election, context.election)
      and identical(request, :list_published(listing, page))
  }

  claim if request is :list_published(_, _) {
    if old @pinned is none {
      fails Rejection.not_pinned
    } else if succeeds {
      any Count.list(_, _, _, _) returned reply { reply == result }
    } else {
      Count.list failed _
    }
  }

  claim if request is :list_published(_, _)
      and old @pinned is not none
      and fails Rejection(reason) {
    any Count.list(_, _, _, _) failed Rejection(passed) { passed == reason }
  }

  // A scenario's listings use this connection's scenario and pin.
  claim before Scenario.list(assumed, _, count, _, listing, page) {
    identical(assumed, old @scenario)
      and identical(old @pinned, some(count))
      and identical(request, :list_scenario(listing, page))
  }

  claim before Count.reported(count, _, _) { identical(old @pinned, some(count)) }

  claim if request is :assume(region, named_votes) and succeeds {
    @scenario.adds_assumption(old @scenario, region, named_votes)
  }

  claim if request is :guess(precinct, named_votes) and succeeds {
    @scenario.adds_guess(old @scenario, context.election, precinct, named_votes)
  }

  claim if request is :project(is_on) {
    @scenario.sets_projection(old @scenario, is_on, context.baseline, is_refused: fails)
  }

  claim if fails { identical(@scenario, old @scenario) }
  claim if request is :clear { succeeds and @scenario.is_empty() }

  election = context.election
  match request {
    :sign_in(token) => {
      @loader = loading.authenticate(socket, token, context.loader_tokens)
      "OK"
    }
    :report(precinct, version, named_votes) => {
      loader = @loader else fail Rejection.not_a_loader
      receipt = loader.commit(election, precinct, version, named_votes)
      "OK count={receipt.count} report={receipt.effect.name}"
    }
    :withdraw(precinct, version) => {
      loader = @loader else fail Rejection.not_a_loader
      count = loader.withdraw(election, precinct, version)
      "OK count={count} report=withdrawn"
    }
    :pin(wanted) => {
      count = counts.pin(election, wanted)
      reply = "OK count={count.number}"
      @pinned = count
      reply
    }
    :assume(region, named_votes) => {
      @scenario.assume(election, region, named_votes)
      "OK"
    }
    :guess(precinct, named_votes) => {
      @scenario.guess(election, precinct, named_votes)
      "OK"
    }
    :project(is_on) => {
      @scenario.set_projection(is_on, context.baseline)
      "OK"
    }
    :clear => {
      @scenario = Scenario()
      "OK"
    }
    :list_published(listing, page) => @count().list(election, listing, page)
    :list_scenario(listing, page) => {
      reported = @count().reported(election, @scenario.regions_to_fill(election, listing))
      @scenario.list(election, @count(), reported, listing, page)
    }
  }
}

fn Session.count(self) -> read Count { @pinned else fail Rejection.not_pinned }
