// Finds the circles, by following pointers from the first person in priority.
//
// The people who've been passed form a path, on which each points at an item that the next one
// holds. When a pointer leads back into the path, its end is a circle, which trades. The rest of
// the path is still good, so the search goes on from there. Each person joins the path once, and
// goes down their ranking once, so the work is linear in the size of the market.

import ./ledger { Ledger }
import ./market { Market, Roster }
import ./outcome { Explanation, Outcome, Right, Trade }

// A person is a position in the market's `people`.
type Search {
  ledger: Ledger = Ledger {},
  path: List<Size> = [],
  // Where each person joined the path, or none if they haven't yet.
  joined_at: List<Size?>,
  // The trades that each person has lost a choice to, best first. They point at their next choice.
  missed: List<List<Trade>>,
}

internal fn trade_all(market: Market, roster: Roster) -> Outcome {
  count = market.people.size
  var search = Search { joined_at: List.filled(count, none), missed: List.filled(count, []) }
  for first in roster.priority {
    if search.joined_at[first] is none { search.join(first) }
    while not search.path.is_empty() { search.step(market, roster) }
  }

  search.into_outcome(market)
}

fn Search.into_outcome(take self, market: Market) -> Outcome {
  Search { ledger, missed, .. } = take self
  var holdings = Map<Text, Text>(), explanations = Map<Text, Explanation>()
  for position, lost_to in take missed {
    name = market.people[position].name
    got = ledger.by_person.get(name)
    if got is some(trade) { holdings[name] = trade.item }
    explanations[name] = Explanation { person: name, got, missed: lost_to }
  }

  vacant = market.items.filter(item => not ledger.by_item.has(item))
  Outcome { holdings, circles: ledger.circles, explanations, vacant }
}

fn Search.join(edit self, person: Size) {
  @joined_at[person] = @path.size
  @path.push(person)
}

// Follows one pointer from the end of the path.
fn Search.step(edit self, market: Market, roster: Roster) {
  person = @path[@path.size - 1]
  @skip_gone(market, person)
  item = @choice(market, person) else {
    // This is a newcomer with nothing left to point at.
    _ = @path.pop()
    return
  }

  (next, _) = @target(market, roster, item)
  if @joined_at[next] is some(start) { @close_circle(market, roster, start) } else { @join(next) }
}

fn Search.choice(self, market: Market, person: Size) -> Str? {
  market.people[person].choice(@missed[person].size)
}

// Moves a person on to their favorite remaining item.
fn Search.skip_gone(edit self, market: Market, person: Size) {
  while @choice(market, person) is some(item) and @ledger.by_item.get(item) is some(trade) {
    @missed[person].push(trade)
  }
}

// Returns who an item points at. The path starts at the first person in priority.
fn Search.target(self, market: Market, roster: Roster, item: Str) -> (Size, Right) {
  if roster.holders.get(item) is some(holder)
      and not @ledger.by_person.has(market.people[holder].name) {
    (holder, :holder)
  } else {
    (@path[0], :first_in_priority)
  }
}

// Gives everyone on the path from `start` on the item that they point at.
fn Search.close_circle(edit self, market: Market, roster: Roster, start: Size) {
  trades = @path[start..].map(person => @trade_of(market, roster, person))
  @ledger.record(trades)
  @path.truncate(start)
}

fn Search.trade_of(self, market: Market, roster: Roster, person: Size) -> Trade {
  item = @choice(market, person) else panic("everyone in a circle points")
  (next, right) = @target(market, roster, item)
  Trade {
    circle: @ledger.circles.size,
    person: market.people[person].name,
    item,
    offered_by: market.people[next].name,
    right,
  }
}
