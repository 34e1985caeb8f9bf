// Why trading by the rules keeps the promises about a single outcome.
//
// `reassign` only says that some ledger records a run with its outcome. So the lemmas that the
// promises cite, whose names begin with `run_`, are about every such ledger.
part of promises

spec fn is_complete(market: Market, ledger: Ledger) -> Bool {
  market.is_consistent() and follows_rules(market, ledger) and is_finished(market, ledger)
}

spec fn is_run(market: Market, ledger: Ledger, outcome: Outcome) -> Bool {
  is_complete(market, ledger) and reports(market, ledger, outcome)
}

// The circle in which a person traded, or for one who didn't, a number past the last.
spec fn circle_of(ledger: Ledger, name: Text) -> Int {
  ledger.by_person.get(name)?.circle else ledger.circles.size
}

// A person gets something that they'd accept, and all that's better is closed or had gone to
// an earlier circle.
proof fn gets_best_remaining(market: Market, ledger: Ledger, person: Person) {
  require is_complete(market, ledger) and market.people.has(person)

  spec position = rank(person, item_of(ledger, person.name))
  claim position <= person.ranking.size and position <= rank(person, person.holds)
  claim every better in 0..position {
    is_gone(market, ledger, person, person.ranking[better], circle_of(ledger, person.name))
  }

  claim if item_of(ledger, person.name) is some(item) { not market.is_closed_to(person, item) }

  holder_trades_first(market, ledger, person)
}

proof fn run_hurts_nobody(market: Market, outcome: Outcome, person: Person) {
  require market.people.has(person)
  claim every ledger: Ledger {
    if is_run(market, ledger, outcome) {
      rank(person, outcome.holdings.get(person.name)) <= rank(person, person.holds)
    }
  } by {
    gets_best_remaining(market, ledger, person)
  }
}

proof fn run_allocates(market: Market, outcome: Outcome) {
  claim every ledger: Ledger {
    if is_run(market, ledger, outcome) { is_allocation(market, outcome.holdings) }
  } by {
    prove every name, trade in ledger.by_person {
      market.items.has(trade.item)
        and market.priority.has(name)
        and holders_of(outcome.holdings, trade.item).size <= market.places_of(trade.item)
    } by {
      prove is_allowed(market, ledger, trade)
      fills_at_its_places(market, ledger, trade.item)
      counts_holders(market, ledger, outcome, trade.item)
    }
  }
}

proof fn run_respects_closing(market: Market, outcome: Outcome) {
  claim every ledger: Ledger {
    if is_run(market, ledger, outcome) { respects_closing(market, outcome.holdings) }
  } by {
    prove every _, trade in ledger.by_person { is_allowed(market, ledger, trade) }
  }
}

proof fn run_only_keeps_closed_items(market: Market, outcome: Outcome) {
  claim every ledger: Ledger {
    if is_run(market, ledger, outcome) { only_keeps_closed_items(market, outcome) }
  } by {
    maps_agree(ledger)
    prove every _, trade in ledger.by_person {
      if market.closed.has(trade.item) {
        trade.offered_by == trade.person and trade.right is :holder
      }
    } by {
      keeps_own_place(market, ledger, trade)
    }
  }
}

// Someone in the circle points at the closed item's holder. If that's through the item, it's the
// holder themselves. If it's by priority, the holder is first, so the item points at them too.
proof fn keeps_own_place(market: Market, ledger: Ledger, trade: Trade) {
  require is_complete(market, ledger) and ledger.has(trade) and market.closed.has(trade.item)
  claim trade.offered_by == trade.person and trade.right is :holder

  maps_agree(ledger)
  offers_once(ledger, trade)
  offerer_trades_too(ledger, trade)
  prove is_allowed(market, ledger, trade)
  prove trade.right is :holder
  prove every _, offer in ledger.by_person {
    if offer.offered_by == trade.person and offer.circle == trade.circle {
      trade.offered_by == trade.person
    }
  } by {
    prove is_allowed(market, ledger, offer)
    prove ledger.has_in_order(trade.item)
    if offer.right is :holder { prove offer.item == trade.item }
  }
}

// Some different names from a list are no more than it has, and if they're as many, they're all.
proof fn fits_in(names: [Text], all: [Text]) {
  require is_distinct(names) and every name in names { all.has(name) }
  claim names.size <= all.size
  claim if names.size == all.size {
    every name in all { names.has(name) }
  }

  pigeonhole(names, name => name, all)
}

proof fn counts_holders(market: Market, ledger: Ledger, outcome: Outcome, item: Text) {
  require is_run(market, ledger, outcome)
  claim holders_of(outcome.holdings, item).size == ledger.trades_for(item).size

  takers_hold_it(ledger, item)
  fits_in(takers(ledger, item), holders_of(outcome.holdings, item))
  fits_in(holders_of(outcome.holdings, item), takers(ledger, item))
}

proof fn run_fills_missed_item(market: Market, outcome: Outcome, person: Person, item: Text) {
  require market.people.has(person) and not market.closed.has(item)
  claim every ledger: Ledger {
    if is_run(market, ledger, outcome)
        and rank(person, item) < rank(person, outcome.holdings.get(person.name)) {
      holders_of(outcome.holdings, item).size == market.places_of(item)
    }
  } by {
    // It's open, so it was taken.
    gets_best_remaining(market, ledger, person)
    fills_at_its_places(market, ledger, item)
    counts_holders(market, ledger, outcome, item)
  }
}

proof fn run_fills_roster(market: Market, outcome: Outcome, position: Size) {
  require position < market.items.size
  claim every ledger: Ledger {
    if is_run(market, ledger, outcome) {
      outcome.rosters.size == market.items.size
        and is_right_roster(market, outcome, market.items[position], outcome.rosters[position])
    }
  } by {
    takers_hold_it(ledger, market.items[position])
    fills_at_its_places(market, ledger, market.items[position])
  }
}

proof fn run_is_efficient(market: Market, outcome: Outcome, other: Map<Text, Text>) {
  require is_allocation(market, other) and respects_closing(market, other)
  claim every ledger: Ledger {
    if is_run(market, ledger, outcome) and not helps_someone(market, other, outcome.holdings) {
      not helps_someone(market, outcome.holdings, other)
    }
  } by {
    prove every person in market.people {
      other.get(person.name) == item_of(ledger, person.name)
    } by {
      keeps_same_item(market, ledger, other, person)
    }
  }
}

// If nobody may lose, then nobody can gain, since a better item was filled by people in earlier
// circles, who by the same argument have to keep it.
proof fn keeps_same_item(market: Market, ledger: Ledger, other: Map<Text, Text>, person: Person) {
  require is_complete(market, ledger) and is_allocation(market, other) and market.people.has(person)
  require respects_closing(market, other)
  require every each in market.people {
    rank(each, other.get(each.name)) <= rank(each, item_of(ledger, each.name))
  }

  decreases circle_of(ledger, person.name)
  claim other.get(person.name) == item_of(ledger, person.name)

  gets_best_remaining(market, ledger, person)
  position = rank(person, other.get(person.name))
  if position < rank(person, item_of(ledger, person.name)) {
    item = person.ranking[position]
    takers_hold_it(ledger, item)
    prove every name in takers(ledger, item) { other.get(name) == item } by {
      prove is_allowed(market, ledger, ledger.by_person[name])
      if market.people.first_where(each => each.name == name) is some(taker) {
        keeps_same_item(market, ledger, other, taker)
      }
    }

    fills_at_its_places(market, ledger, item)
    fits_in(takers(ledger, item), holders_of(other, item))
  }
}

proof fn run_explains(market: Market, outcome: Outcome, person: Person) {
  require market.people.has(person)
  claim every ledger: Ledger {
    if is_run(market, ledger, outcome) { is_explained(market, outcome, person) }
  } by {
    maps_agree(ledger)
    gets_best_remaining(market, ledger, person)
    prove every _, trade in ledger.by_person { took_place(outcome, trade) }
    prove every item: Text {
      if ledger.filled_by(item) is some(last) {
        last.item == item and ledger.has(last) and is_last_for_its_item(outcome, last)
      }
    } by {
      prove ledger.has_in_order(item)
    }

    if outcome.explanations.get(person.name) is some(explanation) {
      prove every trade in explanation.missed {
        ledger.has(trade) and trade.circle < circle_of(ledger, person.name)
      } by {
        position = rank(person, trade.item)
        prove position < rank(person, item_of(ledger, person.name))
        better = person.ranking[position]
        prove is_gone(market, ledger, person, better, circle_of(ledger, person.name))
      }
    }
  }
}
