// The rules of trading, as the spec words them. These definitions are only used in proofs, and
// share no code with the search. The module is public so that callers' claims can use `rank`.

pub module

part proofs/rules

import ./circles { Explanation, Market, Outcome, Person, Roster, Trade }
import ./ledger { Ledger, maps_agree, offerer_trades_too }
import ./market { count_holders, has_sound_holdings, is_distinct }
import ./misses { covers_choices }

// How much a person wants an item, or to have none. Lower is better. After their ranking comes what
// they brought, then having nothing, and then any item that they didn't list.
pub spec fn rank(person: Person, item: Text?) -> Int {
  if item is some(name) and person.ranking.find(name) is some(position) { return position }
  person.ranking.size + if item == person.holds { 0 } else if item is none { 1 } else { 2 }
}

// Whether trading by the rules, until nobody is left, can give this outcome.
pub spec fn is_outcome(market: Market, outcome: Outcome) -> Bool {
  any ledger: Ledger {
    follows_rules(market, ledger)
      and is_finished(market, ledger)
      and reports(market, ledger, outcome)
  }
}

// Whether an outcome says just what happened.
internal spec fn reports(market: Market, ledger: Ledger, outcome: Outcome) -> Bool {
  opaque

  outcome.circles == ledger.circles
    and (every name: Text { outcome.holdings.get(name) == item_of(ledger, name) })
    and outcome.vacant == market.items.filter(item => {
      not ledger.by_item.has(item) and not market.closed.has(item)
    })
    and outcome.rosters.size == market.items.size
    and (every position, item in market.items {
      is_roster(market, ledger, item, outcome.rosters[position])
    })
    and (every name, _ in outcome.explanations { market.has_person(name) })
    and every person in market.people {
      outcome.explanations.get(person.name) is some(explanation)
        and explains(market, ledger, person, explanation)
    }
}

internal spec fn item_of(ledger: Ledger, name: Text) -> Text? { ledger.by_person.get(name)?.item }

internal spec fn is_roster(market: Market, ledger: Ledger, item: Text, roster: Roster) -> Bool {
  roster.item == item
    and roster.people == takers(ledger, item)
    and roster.free == market.places_of(item) - roster.people.size
    and roster.is_closed == market.closed.has(item)
}

// The people who have taken an item's places, in the order of their circles.
internal spec fn takers(ledger: Ledger, item: Text) -> [Text] {
  ledger.trades_for(item).map(trade => trade.person)
}

internal spec fn explains(
  market: Market,
  ledger: Ledger,
  person: Person,
  explanation: Explanation,
) -> Bool {
  explanation.person == person.name
    and explanation.got == ledger.by_person.get(person.name)
    and explanation.stays_in_closed_item
      == (item_of(ledger, person.name) is some(item) and market.closed.has(item))
    and explanation.missed.size + explanation.closed.size
      == rank(person, item_of(ledger, person.name))
    and covers_choices(person.ranking, market.closed, explanation.missed, explanation.closed)
    and every trade in explanation.missed { ledger.filled_by(trade.item) == trade }
}

// Whether the circles so far are ones that the rules allow. It doesn't say which of several circles
// trades first.
internal spec fn follows_rules(market: Market, ledger: Ledger) -> Bool {
  ledger.is_indexed() and every _, trade in ledger.by_person { is_allowed(market, ledger, trade) }
}

// Whether nobody is left pointing at anything.
internal spec fn is_finished(market: Market, ledger: Ledger) -> Bool {
  every person in market.people { has_left(market, ledger, person, ledger.circles.size) }
}

internal spec fn is_allowed(market: Market, ledger: Ledger, trade: Trade) -> Bool {
  opaque

  (any person in market.people {
    person.name == trade.person and is_favorite(market, ledger, person, trade)
  })
    and trade.places == market.places_of(trade.item)
    and is_rightly_offered(market, ledger, trade)
}

// Each person points at their favorite remaining item.
internal spec fn is_favorite(market: Market, ledger: Ledger, person: Person, trade: Trade) -> Bool {
  position = rank(person, trade.item)
  position <= person.ranking.size
    and not market.is_closed_to(person, trade.item)
    and every better in 0..position {
      is_gone(market, ledger, person, person.ranking[better], trade.circle)
    }
}

// Each item points at its first remaining holder, or else at the first person in priority.
internal spec fn is_rightly_offered(market: Market, ledger: Ledger, trade: Trade) -> Bool {
  match trade.right {
    :holder => any person in market.people {
      person.name == trade.offered_by
        and is_first_holder(market, ledger, person, trade.item, trade.circle)
    }
    :first_in_priority => is_unheld(market, ledger, trade.item, trade.circle)
      and is_first(market, ledger, trade.offered_by, trade.circle)
  }
}

// The rest describe the market as it was just before a circle traded.

internal spec fn is_first_holder(
  market: Market,
  ledger: Ledger,
  holder: Person,
  item: Text,
  circle: Int,
) -> Bool {
  holder.holds == item and every person in market.people {
    if person.holds == item and turn(market, person.name) < turn(market, holder.name) {
      has_traded(ledger, person.name, circle)
    }
  }
}

internal spec fn is_unheld(market: Market, ledger: Ledger, item: Text, circle: Int) -> Bool {
  every person in market.people {
    if person.holds == item { has_traded(ledger, person.name, circle) }
  }
}

internal spec fn is_first(market: Market, ledger: Ledger, name: Text, circle: Int) -> Bool {
  every person in market.people {
    if turn(market, person.name) < turn(market, name) { has_left(market, ledger, person, circle) }
  }
}

internal spec fn turn(market: Market, name: Text) -> Int {
  market.priority.find(name) else market.priority.size
}

// A newcomer also leaves once all that they'd accept is gone.
internal spec fn has_left(market: Market, ledger: Ledger, person: Person, circle: Int) -> Bool {
  has_traded(ledger, person.name, circle)
    or (person.holds is none
      and every item in person.ranking { is_gone(market, ledger, person, item, circle) })
}

internal spec fn has_traded(ledger: Ledger, name: Text, circle: Int) -> Bool {
  ledger.by_person.get(name) is some(trade) and trade.circle < circle
}

internal spec fn is_gone(
  market: Market,
  ledger: Ledger,
  person: Person,
  item: Text,
  circle: Int,
) -> Bool {
  market.is_closed_to(person, item) or was_taken(ledger, item, circle)
}

internal spec fn was_taken(ledger: Ledger, item: Text, circle: Int) -> Bool {
  ledger.filled_by(item) is some(trade) and trade.circle < circle
}
