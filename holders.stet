// Finds the holder that an item points at.

import ./ledger { Ledger }
import ./market { Market }

// Each item's holders, as positions in the market's `people`. The earliest in priority is last, so
// that those who have traded can be dropped, and are never looked at again.
internal type Holders { by_item: Map<Text, List<Size>> }

// `priority` is the market's priority order, as positions.
internal fn Holders.new(market: Market, priority: [Size]) -> Holders {
  var by_item = Map<Text, List<Size>>()
  for position in reverse priority {
    if market.people[position].holds is some(item) {
      by_item.get_or_insert(item, []).push(position)
    }
  }

  Holders { by_item }
}

// Returns whichever of an item's holders is earliest in priority, of those who haven't traded.
internal fn Holders.first(edit self, market: Market, ledger: Ledger, item: Str) -> Size? {
  edit waiting = @by_item.get(item) else return none
  while waiting.last() is some(holder) and ledger.by_person.has(market.people[holder].name) {
    _ = waiting.pop()
  }

  waiting.last()
}
