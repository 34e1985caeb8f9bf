// The circles that have traded so far.

import ./outcome { Circle, Trade }

// Each trade is also kept under its person and its item. Both have then left the market.
internal data Ledger {
  circles: List<Circle> = [],
  by_person: Map<Text, Trade> = Map(),
  by_item: Map<Text, Trade> = Map(),
}

internal fn Ledger.record(edit self, take trades: List<Trade>) {
  for trade in trades {
    @by_person[trade.person] = trade
    @by_item[trade.item] = trade
  }

  @circles.push(Circle { trades })
}
