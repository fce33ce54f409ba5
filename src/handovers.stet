// Which seats change hands between two results for one region. Someone who wins in both keeps their
// seat, even if it's awarded in another round.
import ./winners { Nominee }

// `from` is none if the seat was empty, and `to` is none if it's left empty.
pub data Handover { from: Nominee?, to: Nominee? }

// Swaps within a party come first, so the rest are exactly the seats that move between parties.
pub fn between(before: [Nominee], after: [Nominee]) -> List<Handover> {
  // Everyone who loses or gains a seat is named for it, and nobody else is.
  claim every nominee: Nominee {
    result.count(each => each.from == nominee)
      == if after.has(nominee) { 0 } else { before.count_of(nominee) }
  }

  claim every nominee: Nominee {
    result.count(each => each.to == nominee)
      == if before.has(nominee) { 0 } else { after.count_of(nominee) }
  }

  claim every handover in result { handover.from is not none or handover.to is not none }

  // After the swaps, no party both loses and gains, and each side is in the order of its awards.
  claim has_swaps_first(result, result.count(each => each.is_swap()))
  claim every j in 0..result.size {
    every i in 0..j {
      result[i].is_swap()
        or (comes_first(result[i].from, result[j].from, before)
          and comes_first(result[i].to, result[j].to, after))
    }
  }

  var handovers = List<Handover>(), losers = only_in(before, after), gainers = List<Nominee>()
  spec all_losers = losers
  newcomers = only_in(after, before)
  for done, newcomer in newcomers {
    invariant every handover in handovers { handover.is_swap() }
    invariant every nominee: Nominee {
      handovers.count(each => each.from == nominee) + losers.count_of(nominee)
        == all_losers.count_of(nominee)
    }

    invariant every nominee: Nominee {
      handovers.count(each => each.to == nominee) + gainers.count_of(nominee)
        == newcomers[..done].count_of(nominee)
    }

    invariant every loser in losers {
      every gainer in gainers { loser.party != gainer.party }
    }

    invariant keeps_order(losers, before) and keeps_order(gainers, after)
    invariant every gainer in gainers { newcomers[..done].has(gainer) }

    if losers.find_where(loser => loser.party == newcomer.party) is some(at) {
      handovers.push(Handover { from: losers.remove(at), to: newcomer })
    } else {
      gainers.push(newcomer)
    }
  }

  handovers + paired(losers, gainers)
}

fn paired(losers: [Nominee], gainers: [Nominee]) -> List<Handover> {
  claim result.size == max(losers.size, gainers.size)
  claim every at, handover in result {
    handover.from == losers.get(at) and handover.to == gainers.get(at)
  }

  claim every nominee: Nominee {
    result.count(each => each.from == nominee) == losers.count_of(nominee)
  }

  claim every nominee: Nominee {
    result.count(each => each.to == nominee) == gainers.count_of(nominee)
  }

  var handovers = List<Handover>()
  for at in 0..max(losers.size, gainers.size) {
    invariant every nominee: Nominee {
      handovers.count(each => each.from == nominee)
        == losers[..min(at, losers.size)].count_of(nominee)
    }

    invariant every nominee: Nominee {
      handovers.count(each => each.to == nominee)
        == gainers[..min(at, gainers.size)].count_of(nominee)
    }

    handovers.push(Handover { from: losers.get(at), to: gainers.get(at) })
  }

  handovers
}

fn only_in(these: [Nominee], others: [Nominee]) -> List<Nominee> {
  claim every nominee: Nominee {
    result.count_of(nominee) == if others.has(nominee) { 0 } else { these.count_of(nominee) }
  }

  claim keeps_order(result, these)

  excluded = Set.of(others)
  these.filter(nominee => not excluded.has(nominee))
}

spec fn Handover.is_swap(self) -> Bool {
  @from is some(loser) and @to is some(gainer) and loser.party == gainer.party
}

spec fn has_swaps_first(handovers: [Handover], swaps: Int) -> Bool {
  0 <= swaps <= handovers.size
    and (every handover in handovers[..swaps] { handover.is_swap() })
    and every one in handovers[swaps..] {
      every other in handovers[swaps..] { not Handover { from: one.from, to: other.to }.is_swap() }
    }
}

// An empty seat comes after everyone.
spec fn comes_first(one: Nominee?, other: Nominee?, winners: [Nominee]) -> Bool {
  later = other else return true
  earlier = one else return false
  any j in 0..winners.size {
    winners[j] == later and any i in 0..j { winners[i] == earlier }
  }
}

spec fn keeps_order(nominees: [Nominee], winners: [Nominee]) -> Bool {
  every j in 0..nominees.size {
    every i in 0..j { comes_first(nominees[i], nominees[j], winners) }
  }
}
