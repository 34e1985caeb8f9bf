// What holds between the search's steps, and why.
part of search

spec fn Search.is_sound(self, market: Market) -> Bool {
  market.is_consistent()
    and @joined_at.size == market.people.size
    and @misses.size == market.people.size
    and follows_rules(market, @ledger)
    and @tracks_everyone(market)
    and @is_linked(market)
    and (every position, person in market.people {
      has_missed(market, @ledger, person, @misses[position])
    })
    and if @path.first() is some(first) {
      is_first(market, @ledger, market.people[first].name, @ledger.circles.size)
    }
}

// Everyone has yet to join the path, or is on it once, or is done.
spec fn Search.tracks_everyone(self, market: Market) -> Bool {
  (every depth, position in @path {
    position < market.people.size
      and @joined_at[position] == depth
      and not @has_traded(market, position)
  })
    and every position, joined in @joined_at {
      match joined {
        none => not @has_traded(market, position)
        some(depth) => @path.get(depth) == position
          or @has_traded(market, position)
          or @choice(market, position) is none
      }
    }
}

// Each person on the path points at an item whose first remaining holder is the next one.
spec fn Search.is_linked(self, market: Market) -> Bool {
  every depth in 1..@path.size {
    @choice(market, @path[depth - 1]) is some(item)
      and not market.is_closed_to(market.people[@path[depth - 1]], item)
      and is_first_holder(market, @ledger, market.people[@path[depth]], item, @ledger.circles.size)
  }
}

// These are a person's best choices, and why each is gone. Once they've traded, that's all of them.
spec fn has_missed(market: Market, ledger: Ledger, person: Person, misses: Misses) -> Bool {
  misses.count() <= person.ranking.size
    and misses.are_true(market, ledger, person)
    and (every position in 0..misses.count() {
      is_gone(market, ledger, person, person.ranking[position], ledger.circles.size)
    })
    and if ledger.by_person.get(person.name) is some(own) {
      rank(person, own.item) == misses.count()
    }
}

// The person at this depth of the path points at an item that's still there.
spec fn Search.is_pointing(self, market: Market, depth: Size) -> Bool {
  @choice(market, @path[depth]) is some(item)
    and @ledger.filled_by(item) is none
    and not market.is_closed_to(market.people[@path[depth]], item)
}

// Following the last pointer leads back to this depth of the path.
spec fn Search.leads_back(self, market: Market, start: Size) -> Bool {
  start < @path.size
    and @is_pointing(market, @path.size - 1)
    and @choice(market, @path[@path.size - 1]) is some(item)
    and (is_first_holder(market, @ledger, market.people[@path[start]], item, @ledger.circles.size)
      or (start == 0 and is_unheld(market, @ledger, item, @ledger.circles.size)))
}

// An item stays in the market for as long as its holder does.
proof fn Search.held_items_remain(self, market: Market) {
  require @is_sound(market)
  claim every person in market.people {
    if person.holds is some(item) and @ledger.filled_by(item) is not none {
      @ledger.by_person.has(person.name)
    }
  } by {
    holder_trades_first(market, @ledger, person)
  }
}

spec fn nobody_rejoins(before: [Size?], after: [Size?]) -> Bool {
  after.size == before.size
    and every position, joined in before { joined is none or after[position] == joined }
}

spec fn unjoined(joined_at: [Size?]) -> Int { joined_at.count(joined => joined is none) }

// This is the trade for one depth of the path, in a circle that begins at `start`.
spec fn Search.is_trade_at(self, market: Market, start: Int, depth: Int, trade: Trade) -> Bool {
  person = market.people[@path[depth]]
  next = market.people[@path[if depth + 1 < @path.size { depth + 1 } else { start }]]
  trade.circle == @ledger.circles.size
    and trade.person == person.name
    and trade.offered_by == next.name
    and (depth + 1 == @path.size or trade.right is :holder)
    and (if trade.right is :holder {
      next.holds == trade.item
    } else {
      is_unheld(market, @ledger, trade.item, trade.circle)
    })
    and @ledger.has_room_for(trade)
    and rank(person, trade.item) == @misses[@path[depth]].count()
    and is_allowed(market, @ledger, trade)
}

// Each pointer in the circle is one that the rules allow.
proof fn Search.pointer_is_allowed(self, market: Market, start: Size, depth: Size) {
  require @is_sound(market) and @leads_back(market, start)
  require start <= depth < @path.size
  claim @is_pointing(market, depth)
  claim if @trade_at(market, start, depth) returns trade {
    @is_trade_at(market, start, depth, trade)
  }

  @held_items_remain(market)
  if @choice(market, @path[depth]) is some(item) { fills_at_its_places(market, @ledger, item) }
}

spec fn Search.are_trades_from(self, market: Market, start: Int, trades: [Trade]) -> Bool {
  0 <= start < @path.size
    and trades.size == @path.size - start
    and every seat, trade in trades { @is_trade_at(market, start, start + seat, trade) }
}

// The trades form a loop of people who haven't traded before, and items that have room.
proof fn Search.forms_a_circle(self, market: Market, start: Size, trades: [Trade]) {
  require @is_sound(market) and @are_trades_from(market, start, trades)
  claim is_circle(trades, @ledger.circles.size)
  claim every trade in trades {
    not @ledger.by_person.has(trade.person) and @ledger.has_room_for(trade)
  }

  // An item points at one person, and nobody is on the path twice, so no item is in the loop twice.
  prove every seat, trade in trades {
    every other in 0..seat { trades[other].item != trade.item }
  } by {
    @items_differ(market, start, other, seat, trades)
  }
}

proof fn Search.items_differ(
  self,
  market: Market,
  start: Size,
  one: Int,
  other: Int,
  trades: [Trade],
) {
  require @is_sound(market) and @are_trades_from(market, start, trades)
  require 0 <= one < other < trades.size
  claim trades[one].item != trades[other].item

  prove @is_trade_at(market, start, start + one, trades[one])
  prove @is_trade_at(market, start, start + other, trades[other])
  prove trades[one].offered_by != trades[other].offered_by
  prove is_rightly_offered(market, @ledger, trades[one])
  prove is_rightly_offered(market, @ledger, trades[other])
}

// Recording the circle and cutting it off the path leaves the search sound.
proof fn stays_sound(market: Market, before: Search, after: Search, trades: [Trade]) {
  require before.is_sound(market) and before.are_trades_from(market, after.path.size, trades)
  require after.path == before.path[..after.path.size]
  require after.joined_at == before.joined_at and after.misses == before.misses
  require after.ledger.is_indexed() and after.ledger.extends(before.ledger, trades)
  claim after.is_sound(market)

  past_is_kept(market, before.ledger, after.ledger, trades)
}
