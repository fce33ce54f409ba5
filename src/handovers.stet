// Which seats change hands between two results for one region. Someone who wins in both keeps their
// seat, even if it's awarded in another round.
import ./winners { Nominee }

// `from` is none if the seat was empty, and `to` is none if it's left empty.
pub data Handover { from: Nominee?, to: Nominee? }

// Swaps within a party come first, so the rest are exactly the seats that move between parties.
pub fn between(before: [Nominee], after: [Nominee]) -> List<Handover> {
  var handovers = List<Handover>(), losers = only_in(before, after), gainers = List<Nominee>()
  for newcomer in only_in(after, before) {
    if losers.find_where(loser => loser.party == newcomer.party) is some(at) {
      handovers.push(Handover { from: losers.remove(at), to: newcomer })
    } else {
      gainers.push(newcomer)
    }
  }

  for at in 0..max(losers.size, gainers.size) {
    handovers.push(Handover { from: losers.get(at), to: gainers.get(at) })
  }

  handovers
}

fn only_in(these: [Nominee], others: [Nominee]) -> List<Nominee> {
  excluded = Set.of(others)
  these.filter(nominee => not excluded.has(nominee))
}
