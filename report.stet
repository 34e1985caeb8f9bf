// Makes the caller's outcome from what the search found.

import ./ledger { Ledger, maps_agree }
import ./market { Market }
import ./misses { Misses }
import ./outcome { Explanation, Outcome, Roster }
import ./rules { explains, follows_rules, is_allowed, is_roster, item_of, rank, reports }

// Whether each person's misses are all that they ranked above what they got, and are true.
internal spec fn lists_all_misses(market: Market, ledger: Ledger, misses: [Misses]) -> Bool {
  misses.size == market.people.size and every position, person in market.people {
    misses[position].are_true(market, ledger, person)
      and misses[position].count() == rank(person, item_of(ledger, person.name))
  }
}

// `misses` is in the order of the market's people.
internal fn report(market: Market, take ledger: Ledger, take misses: List<Misses>) -> Outcome {
  proved require market.is_consistent() and follows_rules(market, ledger)
  proved require lists_all_misses(market, ledger, misses)
  claim reports(market, old ledger, result)

  proof maps_agree(ledger)
  prove every name, trade in ledger.by_person {
    any person in market.people { person.name == name }
  } by {
    prove is_allowed(market, ledger, trade)
  }

  var holdings = Map<Text, Text>(), explanations = Map<Text, Explanation>()
  for position, own in take misses {
    invariant every name, item in holdings { item_of(ledger, name) == item }
    invariant every name, _ in explanations { market.has_person(name) }
    invariant every person in market.people[..position] {
      holdings.get(person.name) == item_of(ledger, person.name)
        and explanations.get(person.name) is some(explanation)
        and explains(market, ledger, person, explanation)
    }

    name = market.people[position].name
    got = ledger.by_person.get(name)?.value
    if got is some(trade) { holdings[name] = trade.item }
    stays_in_closed_item = got is some(trade) and market.closed.has(trade.item)
    Misses { trades, closed } = take own
    explanations[name] = Explanation {
      person: name,
      got,
      missed: trades,
      closed,
      stays_in_closed_item,
    }
  }

  vacant = market.items.filter(item => not ledger.by_item.has(item) and not market.closed.has(item))
  rosters = market.items.map(item => roster_of(market, ledger, item))
  Outcome { holdings, circles: ledger.circles, explanations, vacant, rosters }
}

fn roster_of(market: Market, ledger: Ledger, item: Str) -> Roster {
  proved require market.places_of(item) >= 1
  claim is_roster(market, ledger, item, result)

  places = market.count_places(item)
  is_closed = market.closed.has(item)
  trades = ledger.by_item.get(item) else return Roster { item, people: [], free: places, is_closed }
  Roster { item, people: trades.map(trade => trade.person), free: places - trades.size, is_closed }
}
