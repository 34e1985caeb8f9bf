// Finds the holder that an item points at.

import ./check { lists_priority }
import ./ledger { Ledger, maps_agree }
import ./market { Market }
import ./rules { is_first_holder, is_unheld, turn }

// Each item's holders, as positions in the market's `people`. The earliest in priority is last, so
// that those who have traded can be dropped, and are never looked at again.
internal type Holders { by_item: Map<Text, List<Size>> }

// Whether these are in order, and include every holder who hasn't traded.
internal spec fn Holders.describes(self, market: Market, ledger: Ledger) -> Bool {
  opaque

  (every item, waiting in @by_item { are_holders(market, waiting, item) })
    and every position, person in market.people {
      if person.holds is some(item) and not ledger.by_person.has(person.name) {
        @by_item.get(item) is some(waiting) and waiting.has(position)
      }
    }
}

spec fn are_holders(market: Market, positions: [Size], item: Text) -> Bool {
  (every position in positions {
    position < market.people.size and market.people[position].holds == item
  })
    and every at, position in positions {
      every below in 0..at {
        turn(market, market.people[position].name)
          < turn(market, market.people[positions[below]].name)
      }
    }
}

// `priority` is the market's priority order, as positions.
internal fn Holders.new(market: Market, priority: [Size]) -> Holders {
  proved require market.is_consistent() and lists_priority(priority, market)
  claim result.describes(market, Ledger {})

  prove every at, position in priority { turn(market, market.people[position].name) == at }
  prove every position in 0..market.people.size { priority.has(position) }
  var by_item = Map<Text, List<Size>>()
  for at, position in reverse priority {
    invariant every item, waiting in by_item { are_holders(market, waiting, item) }
    invariant every _, waiting in by_item {
      every holder in waiting { turn(market, market.people[holder].name) >= at }
    }

    invariant every later in at..priority.size {
      if market.people[priority[later]].holds is some(item) {
        by_item.get(item) is some(waiting) and waiting.has(priority[later])
      }
    }

    if market.people[position].holds is some(item) {
      by_item.get_or_insert(item, []).push(position)
    }
  }

  Holders { by_item }
}

// Returns whichever of an item's holders is earliest in priority, of those who haven't traded.
internal fn Holders.first(edit self, market: Market, ledger: Ledger, item: Str) -> Size? {
  proved require @describes(market, ledger) and ledger.is_indexed()
  claim terminates
  claim @describes(market, ledger)
  claim match result {
    some(holder) => holder < market.people.size
      and not ledger.by_person.has(market.people[holder].name)
      and is_first_holder(market, ledger, market.people[holder], item, ledger.circles.size)
    none => is_unheld(market, ledger, item, ledger.circles.size)
  }

  proof maps_agree(ledger)
  edit waiting = @by_item.get(item) else return none
  while waiting.last() is some(holder) and ledger.by_person.has(market.people[holder].name) {
    invariant are_holders(market, waiting, item)
    invariant every position, person in market.people {
      if person.holds == item and not ledger.by_person.has(person.name) { waiting.has(position) }
    }

    decreases waiting.size

    _ = waiting.pop()
  }

  waiting.last()
}
