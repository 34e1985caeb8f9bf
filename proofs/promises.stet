// Why trading by the rules keeps the promises about a single outcome.
part of promises

spec fn is_complete(market: Market, ledger: Ledger) -> Bool {
  market.is_consistent() and follows_rules(market, ledger) and is_finished(market, ledger)
}

spec fn is_run(market: Market, ledger: Ledger, outcome: Outcome) -> Bool {
  is_complete(market, ledger) and reports(market, ledger, outcome)
}

// The circle in which a person traded, or for one who didn't, a number past the last.
spec fn circle_of(ledger: Ledger, name: Text) -> Int {
  ledger.by_person.get(name)?.circle else ledger.circles.size
}

// A person gets something that they'd accept, and all that's better had gone to an earlier circle.
proof fn gets_best_remaining(market: Market, ledger: Ledger, person: Person) {
  require is_complete(market, ledger) and market.people.has(person)

  spec place = rank(person, item_of(ledger, person.name))
  claim place <= person.ranking.size and place <= rank(person, person.holds)
  claim every better in 0..place {
    ledger.filled_by(person.ranking[better]) is some(trade)
      and trade.circle < circle_of(ledger, person.name)
  }

  holder_trades_first(market, ledger, person)
}

proof fn run_allocates(market: Market, ledger: Ledger, outcome: Outcome) {
  require is_run(market, ledger, outcome)
  claim is_allocation(market, outcome.holdings)

  maps_agree(ledger)
  prove every name, trade in ledger.by_person {
    market.items.has(trade.item) and market.priority.has(name)
  } by {
    prove is_allowed(market, ledger, trade)
  }
}

proof fn run_is_efficient(
  market: Market,
  ledger: Ledger,
  outcome: Outcome,
  other: Map<Text, Text>,
) {
  require is_run(market, ledger, outcome) and is_allocation(market, other)
  require not helps_someone(market, other, outcome.holdings)
  claim not helps_someone(market, outcome.holdings, other)

  prove every person in market.people {
    other.get(person.name) == item_of(ledger, person.name)
  } by {
    keeps_same_item(market, ledger, other, person)
  }
}

// If nobody may lose, then nobody can gain, since a better item went to someone in an earlier
// circle, who by the same argument has to keep it.
proof fn keeps_same_item(market: Market, ledger: Ledger, other: Map<Text, Text>, person: Person) {
  require is_complete(market, ledger) and is_allocation(market, other) and market.people.has(person)
  require every each in market.people {
    rank(each, other.get(each.name)) <= rank(each, item_of(ledger, each.name))
  }

  decreases circle_of(ledger, person.name)
  claim other.get(person.name) == item_of(ledger, person.name)

  maps_agree(ledger)
  gets_best_remaining(market, ledger, person)
  place = rank(person, other.get(person.name))
  if place < rank(person, item_of(ledger, person.name))
      and ledger.filled_by(person.ranking[place]) is some(trade) {
    prove is_allowed(market, ledger, trade)
    if market.people.first_where(each => each.name == trade.person) is some(winner) {
      keeps_same_item(market, ledger, other, winner)
    }
  }
}

proof fn run_explains(market: Market, ledger: Ledger, outcome: Outcome, person: Person) {
  require is_run(market, ledger, outcome) and market.people.has(person)
  claim is_explained(outcome, person)

  maps_agree(ledger)
  gets_best_remaining(market, ledger, person)
  prove every _, trade in ledger.by_person { took_place(outcome, trade) }
}
