// What follows from the rules, whatever search finds the circles.
part of rules

// An item remains just while it has fewer takers than places.
internal proof fn fills_at_its_places(market: Market, ledger: Ledger, item: Text) {
  require market.is_consistent() and follows_rules(market, ledger)
  claim ledger.trades_for(item).size <= market.places_of(item)
  claim (ledger.filled_by(item) is none) == (ledger.trades_for(item).size < market.places_of(item))
}

// Nobody's item goes before they do. While they stay, each of its places takes another of its
// holders with it, and there are too few of those to fill it.
internal proof fn holder_trades_first(market: Market, ledger: Ledger, person: Person) {
  require market.is_consistent() and follows_rules(market, ledger) and market.people.has(person)
  claim if person.holds is some(item) and ledger.filled_by(item) is some(trade) {
    has_traded(ledger, person.name, trade.circle + 1)
  }

  if person.holds is some(item)
      and ledger.filled_by(item) is some(last)
      and not has_traded(ledger, person.name, last.circle + 1) {
    holders = holder_names(market, item)
    prove ledger.has_in_order(item)
    maps_agree(ledger)
    prove every trade in ledger.trades_for(item) {
      trade.circle <= last.circle
        and holders.has(trade.offered_by)
        and ledger.by_person.get(trade.offered_by)?.circle == trade.circle
    } by {
      offerer_trades_too(ledger, trade)
      prove is_allowed(market, ledger, trade)
    }

    fills_at_its_places(market, ledger, item)
    pigeonhole(ledger.trades_for(item), trade => trade.offered_by, holders)
  }
}

spec fn holder_names(market: Market, item: Text) -> [Text] {
  opaque

  require market.is_consistent()
  claim result.size <= market.places_of(item)
  claim every person in market.people {
    if person.holds == item { result.has(person.name) }
  }

  proof holders_fit(market, item, market.people.size)
  proof filter_is(market.people, person => person.holds == item)

  market.people.filter(person => person.holds == item).map(person => person.name)
}

proof fn holders_fit(market: Market, item: Text, count: Int) {
  require has_sound_holdings(market)
    and market.places_of(item) >= 0
    and 0 <= count <= market.people.size
  decreases count
  claim count_holders(market.people[..count], item) <= market.places_of(item)

  if count > 0 { holders_fit(market, item, count - 1) }
}

// An item's takers are just those who traded for it, once each.
internal proof fn takers_hold_it(ledger: Ledger, item: Text) {
  require ledger.is_indexed()
  claim is_distinct(takers(ledger, item))
  claim every name: Text {
    takers(ledger, item).has(name) == (item_of(ledger, name) == item)
  }

  claim if ledger.filled_by(item) is some(last) {
    every name in takers(ledger, item) { has_traded(ledger, name, last.circle + 1) }
  }

  maps_agree(ledger)
}

// A later circle changes nothing about the earlier ones.
internal proof fn past_is_kept(market: Market, before: Ledger, after: Ledger, trades: [Trade]) {
  require follows_rules(market, before) and after.is_indexed() and after.extends(before, trades)
  require every trade in trades { is_allowed(market, before, trade) }
  claim follows_rules(market, after)
  claim every person in market.people {
    if has_left(market, before, person, before.circles.size) {
      has_left(market, after, person, after.circles.size)
    }
  }

  prove every _, trade in after.by_person { is_allowed(market, after, trade) } by {
    prove is_allowed(market, before, trade)
  }
}
