// What follows from the rules, whatever search finds the circles.
part of rules

// Nobody's item goes before they do.
internal proof fn holder_trades_first(market: Market, ledger: Ledger, person: Person) {
  require market.is_consistent() and follows_rules(market, ledger) and market.people.has(person)
  claim if person.holds is some(item) and ledger.filled_by(item) is some(trade) {
    has_traded(ledger, person.name, trade.circle + 1)
  }

  if person.holds is some(item) and ledger.filled_by(item) is some(trade) {
    offerer_trades_too(ledger, trade)
  }
}

// A later circle changes nothing about the earlier ones.
internal proof fn past_is_kept(market: Market, before: Ledger, after: Ledger, trades: [Trade]) {
  require follows_rules(market, before) and after.is_indexed() and after.extends(before, trades)
  require every trade in trades { is_allowed(market, before, trade) }
  claim follows_rules(market, after)
  claim every person in market.people {
    if has_left(before, person, before.circles.size) { has_left(after, person, after.circles.size) }
  }

  prove every _, trade in after.by_person { is_allowed(market, after, trade) } by {
    prove is_allowed(market, before, trade)
  }
}
