// Finds the circles, by following pointers from the first person in priority.
//
// The people who've been passed form a path, on which each points at an item whose first remaining
// holder is the next one. When a pointer leads back into the path, its end is a circle, which
// trades. The rest of the path is still good, so the search goes on from there. Each person joins
// the path once, and goes down their ranking once, so the work is linear in the size of the market.

part proofs/search

import ./check { lists_priority }
import ./holders { Holders }
import ./ledger { Ledger, is_circle, maps_agree }
import ./market { Market, Person }
import ./misses { Misses, covers_one_more }
import ./outcome { Trade }
import ./report { lists_all_misses }
import ./rules {
  fills_at_its_places, follows_rules, holder_trades_first, is_allowed, is_finished, is_first,
  is_first_holder, is_gone, is_rightly_offered, is_unheld, past_is_kept, rank,
}

// A person is a position in the market's `people`.
type Search {
  ledger: Ledger = Ledger {},
  path: List<Size> = [],
  // Where each person joined the path, or none if they haven't yet.
  joined_at: List<Size?>,
  // The choices that each person has missed so far. They point at their next one.
  misses: List<Misses>,
}

// Trades until everyone has left. Returns the circles, and the choices that each person missed.
internal fn trade_all(market: Market, priority: [Size]) -> (Ledger, List<Misses>) {
  proved require market.is_consistent() and lists_priority(priority, market)
  claim terminates
  claim follows_rules(market, result.0) and is_finished(market, result.0)
  claim lists_all_misses(market, result.0, result.1)

  count = market.people.size
  var search = Search { joined_at: List.filled(count, none), misses: List.filled(count, Misses {}) }
  var holders = Holders(market, priority)
  for turn, first in priority {
    invariant holders.describes(market, search.ledger)
    invariant search.is_sound(market) and search.path.is_empty()
    invariant every earlier in priority[..turn] { search.joined_at[earlier] is not none }

    // Someone who joined an earlier path has left already.
    if search.joined_at[first] is none { search.follow_from(market, edit holders, first) }
  }

  prove every joined in search.joined_at { joined is not none }
  proof maps_agree(search.ledger)
  Search { ledger, misses, .. } = take search
  (ledger, misses)
}

// Trades circles until the first person in priority has left.
fn Search.follow_from(edit self, market: Market, edit holders: Holders, first: Size) {
  proved require @is_sound(market) and @path.is_empty()
  proved require holders.describes(market, @ledger)
  proved require first < market.people.size and @joined_at[first] is none
  proved require is_first(market, @ledger, market.people[first].name, @ledger.circles.size)
  claim terminates
  claim @is_sound(market) and holders.describes(market, @ledger) and @path.is_empty()
  claim @joined_at[first] is not none and nobody_rejoins(old @joined_at, @joined_at)

  @join(first)
  while not @path.is_empty() {
    // Each step keeps the rules, and either brings in someone new or shortens the path.
    invariant @is_sound(market) and holders.describes(market, @ledger)
    decreases (unjoined(@joined_at), @path.size)

    @step(market, edit holders)
  }
}

fn Search.join(edit self, person: Size) {
  require person < @joined_at.size

  @joined_at[person] = @path.size
  @path.push(person)
}

// Follows one pointer from the end of the path.
fn Search.step(edit self, market: Market, edit holders: Holders) {
  proved require @is_sound(market) and holders.describes(market, @ledger) and not @path.is_empty()
  claim terminates
  claim @is_sound(market) and nobody_rejoins(old @joined_at, @joined_at)
  claim holders.describes(market, @ledger)
  claim unjoined(@joined_at) < unjoined(old @joined_at)
    or (@joined_at == old @joined_at and @path.size < old @path.size)

  person = @path[@path.size - 1]
  @skip_gone(market)
  item = @choice(market, person) else {
    // This is a newcomer with nothing left to point at.
    _ = @path.pop()
    return
  }

  // The path starts at the first person in priority.
  next = holders.first(market, @ledger, item) else @path[0]
  if @joined_at[next] is some(start) { @trade_circle(market, start) } else { @join(next) }
}

fn Search.has_traded(self, market: Market, person: Size) -> Bool {
  require person < market.people.size

  @ledger.by_person.has(market.people[person].name)
}

// Returns the best item that a person isn't yet known to have missed.
fn Search.choice(self, market: Market, person: Size) -> Str? {
  from market
  require person < market.people.size, person < @misses.size

  market.people[person].choice(@misses[person].count())
}

// Moves the person at the end of the path on to their favorite remaining item.
fn Search.skip_gone(edit self, market: Market) {
  proved require @is_sound(market) and not @path.is_empty()
  claim terminates
  claim @is_sound(market) and @path == old @path and @joined_at == old @joined_at
  claim @is_pointing(market, @path.size - 1) or @choice(market, @path[@path.size - 1]) is none

  proof @held_items_remain(market)
  proof maps_agree(@ledger)
  person = @path[@path.size - 1]
  while @choice(market, person) is some(item) {
    invariant @misses.size == market.people.size
      and has_missed(market, @ledger, market.people[person], @misses[person])
    invariant every other in 0..@misses.size {
      other == person or @misses[other] == (old @misses)[other]
    }

    decreases market.people[person].ranking.size - @misses[person].count()

    spec before = @misses[person]
    edit own = @misses[person]
    if market.turns_away(market.people[person], item) {
      own.add_closed(item)
    } else {
      own.add_taken(@ledger.filling_trade(item) else break)
    }

    proof covers_one_more(market.people[person].ranking, market.closed, before, own)
  }
}

// Gives everyone on the path from `start` on the item that they point at.
fn Search.trade_circle(edit self, market: Market, start: Size) {
  proved require @is_sound(market) and @leads_back(market, start)
  claim @is_sound(market) and @joined_at == old @joined_at and @path.size == start
  claim every name, _ in old @ledger.by_person { @ledger.by_person.has(name) }

  var trades = List<Trade>()
  for depth in start..@path.size {
    // Each trade so far is one that the rules allow.
    invariant every seat, trade in trades { @is_trade_at(market, start, start + seat, trade) }

    proof @pointer_is_allowed(market, start, depth)
    trades.push(@trade_at(market, start, depth))
  }

  spec made = trades
  proof @forms_a_circle(market, start, trades)
  @ledger.record(trades)
  @path.truncate(start)
  proof stays_sound(market, old self, self, made)
}

// Returns the trade for one depth of the path, in a circle that begins at `start`.
fn Search.trade_at(self, market: Market, start: Size, depth: Size) -> Trade {
  proved require @is_sound(market) and start <= depth < @path.size
  proved require @choice(market, @path[depth]) is not none

  item = @choice(market, @path[depth]) else panic("everyone in a circle points")
  next = market.people[@path[if depth + 1 < @path.size { depth + 1 } else { start }]]
  Trade {
    circle: @ledger.circles.size,
    person: market.people[@path[depth]].name,
    item,
    offered_by: next.name,
    right: if next.holds == item { :holder } else { :first_in_priority },
    places: market.count_places(item),
  }
}
