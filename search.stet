// Finds the circles, by following pointers from the first person in priority.
//
// The people who've been passed form a path, on which each points at an item that the next one
// holds. When a pointer leads back into the path, its end is a circle, which trades. The rest of
// the path is still good, so the search goes on from there. Each person joins the path once, and
// goes down their ranking once, so the work is linear in the size of the market.

import ./ledger { Ledger }
import ./market { Market, Roster }
import ./outcome { Right, Trade }

// A person is a position in the market's `people`.
type Search {
  ledger: Ledger = Ledger {},
  path: List<Size> = [],
  // Where each person joined the path, or none if they haven't yet.
  joined_at: List<Size?>,
  // How many of each person's best choices have been found to be gone.
  missed: List<Size>,
}

internal fn trade_all(market: Market, roster: Roster) -> Ledger {
  count = market.people.size
  var search = Search { joined_at: List.filled(count, none), missed: List.filled(count, 0) }
  for first in roster.priority {
    if search.joined_at[first] is none { search.join(first) }
    while not search.path.is_empty() { search.step(market, roster) }
  }

  search.ledger
}

fn Search.join(edit self, person: Size) {
  @joined_at[person] = @path.size
  @path.push(person)
}

// Follows one pointer from the end of the path.
fn Search.step(edit self, market: Market, roster: Roster) {
  person = @path[@path.size - 1]
  @skip_gone(market, person)
  item = market.people[person].choice(@missed[person]) else {
    // This is a newcomer with nothing left to point at.
    _ = @path.pop()
    return
  }

  (next, _) = @target(market, roster, item)
  if @joined_at[next] is some(start) { @close_circle(market, roster, start) } else { @join(next) }
}

// Moves a person on to their favorite remaining item.
fn Search.skip_gone(edit self, market: Market, person: Size) {
  while market.people[person].choice(@missed[person]) is some(item) and @ledger.by_item.has(item) {
    @missed[person] += 1
  }
}

// Returns who an item points at. The path starts at the first person in priority.
fn Search.target(self, market: Market, roster: Roster, item: Str) -> (Size, Right) {
  if roster.holders.get(item) is some(holder)
      and not @ledger.by_person.has(market.people[holder].name) {
    (holder, :holder)
  } else {
    (@path[0], :first_in_priority)
  }
}

// Gives everyone on the path from `start` on the item that they point at.
fn Search.close_circle(edit self, market: Market, roster: Roster, start: Size) {
  trades = @path[start..].map(person => @trade_of(market, roster, person))
  @ledger.record(trades)
  @path.truncate(start)
}

fn Search.trade_of(self, market: Market, roster: Roster, person: Size) -> Trade {
  item = market.people[person].choice(@missed[person]) else panic("everyone in a circle points")
  (next, right) = @target(market, roster, item)
  Trade {
    circle: @ledger.circles.size,
    person: market.people[person].name,
    item,
    offered_by: market.people[next].name,
    right,
  }
}
