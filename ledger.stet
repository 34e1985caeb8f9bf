// The circles that have traded so far.

import ./outcome { Circle, Trade }

// Each trade is also kept under its person, who has then left the market, and under its item. The
// two maps share one copy of it with everyone who misses that item.
internal data Ledger {
  circles: List<Circle> = [],
  by_person: Map<Text, Frozen<Trade>> = Map(),
  by_item: Map<Text, List<Frozen<Trade>>> = Map(),
}

// The trades that have taken an item's places, in the order of their circles.
internal spec fn Ledger.trades_for(self, item: Text) -> [Frozen<Trade>] {
  @by_item.get(item) else []
}

// The trade that took an item's last place, or none if the item remains.
internal spec fn Ledger.filled_by(self, item: Text) -> Frozen<Trade>? {
  last = @trades_for(item).last() else return none
  if @trades_for(item).size == last.places { last } else { none }
}

internal fn Ledger.filling_trade(self, item: Str) -> Frozen<Trade>? {
  claim result == @filled_by(item)

  trades = try @by_item.get(item)
  latest = try trades.last()
  if trades.size == latest.places { latest } else { none }
}

internal spec fn Ledger.has_room_for(self, trade: Trade) -> Bool {
  @filled_by(trade.item) is none and @trades_for(trade.item).size < trade.places
}

// Whether some trades form one loop, with no person or item in it twice.
internal spec fn is_circle(trades: [Trade], number: Int) -> Bool {
  trades.size > 0 and every seat, trade in trades {
    trade.circle == number
      and trade.offered_by == trades[next_seat(seat, trades.size)].person
      and every other in 0..seat {
        trades[other].person != trade.person and trades[other].item != trade.item
      }
  }
}

internal spec fn next_seat(seat: Int, seats: Int) -> Int {
  if seat + 1 < seats { seat + 1 } else { 0 }
}

// Whether each circle is a loop, and the two maps hold just the circles' trades.
internal spec fn Ledger.is_indexed(self) -> Bool {
  opaque

  (every number, circle in @circles {
    is_circle(circle.trades, number) and every trade in circle.trades { @has(trade) }
  })
    and (every name, trade in @by_person { trade.person == name and @lists(trade) })
    and every item: Text { @has_in_order(item) }
}

// Whether an item's trades are really for it, one to a circle, and no more than it has places.
internal spec fn Ledger.has_in_order(self, item: Text) -> Bool {
  every position, trade in @trades_for(item) {
    trade.item == item
      and @by_person.get(trade.person) == trade
      and position < trade.places
      and every earlier in 0..position { @trades_for(item)[earlier].circle < trade.circle }
  }
}

internal spec fn Ledger.has(self, trade: Trade) -> Bool {
  @by_person.get(trade.person) is some(kept) and kept == trade and @trades_for(trade.item).has(kept)
}

spec fn Ledger.lists(self, trade: Trade) -> Bool {
  trade.circle < @circles.size and @circles[trade.circle].trades.has(trade)
}

// Whether this is an earlier ledger with just these trades added.
internal spec fn Ledger.extends(self, before: Ledger, trades: [Trade]) -> Bool {
  @circles.size == before.circles.size + 1
    and (every trade in trades { @has(trade) })
    and adds(before.by_person, @by_person, trades)
    and every item: Text {
      before.filled_by(item) is none or @filled_by(item) == before.filled_by(item)
    }
}

spec fn adds(
  before: Map<Text, Frozen<Trade>>,
  after: Map<Text, Frozen<Trade>>,
  trades: [Trade],
) -> Bool {
  (every key, trade in before { after.get(key) == trade })
    and every key, trade in after { before.has(key) or trades.has(trade) }
}

internal fn Ledger.record(edit self, take trades: List<Trade>) {
  proved require @is_indexed() and is_circle(trades, @circles.size)
  proved require every trade in trades { not @by_person.has(trade.person) and @has_room_for(trade) }

  claim @is_indexed() and @extends(old self, old trades)

  proof maps_agree(self)
  for seat, trade in trades {
    invariant every earlier in trades[..seat] { @has(earlier) }
    invariant adds(old @by_person, @by_person, trades[..seat])
    invariant every name, each in @by_person { each.person == name }
    invariant every item: Text { @has_in_order(item) }
    invariant every item: Text {
      @trades_for(item) == (old self).trades_for(item)
        or any earlier in trades[..seat] { earlier.item == item }
    }

    invariant every _, each in @by_person { @has(each) }

    @index(Frozen.of(trade))
  }

  @circles.push(Circle { trades })
}

// Adds a trade to both maps.
fn Ledger.index(edit self, trade: Frozen<Trade>) {
  proved require every item: Text { @has_in_order(item) }
  proved require every _, each in @by_person { @has(each) }
  proved require not @by_person.has(trade.person) and @trades_for(trade.item).size < trade.places
  proved require every earlier in @trades_for(trade.item) { earlier.circle < trade.circle }
  claim every item: Text { @has_in_order(item) }
  claim every _, each in @by_person { @has(each) }
  claim every item: Text {
    item == trade.item or @trades_for(item) == (old self).trades_for(item)
  }

  @by_person[trade.person] = trade
  @by_item.get_or_insert(trade.item, []).push(trade)
  prove @trades_for(trade.item) == (old self).trades_for(trade.item) + [trade]
  prove every item: Text {
    item == trade.item or @trades_for(item) == (old self).trades_for(item)
  }
}

// A trade that's in one map is in the other, and its circle has traded.
internal proof fn maps_agree(ledger: Ledger) {
  require ledger.is_indexed()
  claim every name, trade in ledger.by_person {
    trade.person == name and ledger.has(trade) and trade.circle < ledger.circles.size
  }

  claim every item: Text {
    every trade in ledger.trades_for(item) {
      trade.item == item and ledger.has(trade) and trade.circle < ledger.circles.size
    }
  }
}

// Whoever offers an item trades in the same circle.
internal proof fn offerer_trades_too(ledger: Ledger, trade: Trade) {
  require ledger.is_indexed() and ledger.has(trade)
  claim ledger.by_person.get(trade.offered_by) is some(next) and next.circle == trade.circle
}

// Whoever trades offers exactly one item, to their own circle.
internal proof fn offers_once(ledger: Ledger, own: Trade) {
  require ledger.is_indexed() and ledger.has(own)
  claim any _, offer in ledger.by_person {
    offer.offered_by == own.person and offer.circle == own.circle
  }

  claim every _, one in ledger.by_person {
    every _, other in ledger.by_person {
      if one.offered_by == own.person and other.offered_by == own.person { one == other }
    }
  }

  prove every _, offer in ledger.by_person {
    if offer.offered_by == own.person { offer.circle == own.circle }
  }

  trades = ledger.circles[own.circle].trades
  if trades.find(own) is some(seat) {
    offer = trades[if seat == 0 { trades.size - 1 } else { seat - 1 }]
    prove every _, other in ledger.by_person {
      if other.offered_by == own.person { other == offer }
    }
  }
}
