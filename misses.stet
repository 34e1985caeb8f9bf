// The choices that someone missed, and why.
//
// A choice is missed for one of two reasons: a trade took its item's last place, or its item is
// closed. Each reason has a list, and between them the two lists cover the top of the person's
// ranking. The search adds to them as the person goes down that ranking, and they then become an
// explanation's `missed` and `closed` as they are. To print them, `reasons` reads them back in the
// ranking's order.

part proofs/misses

import ./ledger { Ledger }
import ./lines { one_line }
import ./market { Market, Person }
import ./outcome { ClosedChoice, Trade }

// Both lists are best first.
internal data Misses { trades: List<Frozen<Trade>> = [], closed: List<ClosedChoice> = [] }

// This is also the position of the person's next choice.
internal fn Misses.count(self) -> Size { @trades.size + @closed.size }

internal fn Misses.add_taken(edit self, take trade: Frozen<Trade>) {
  claim @count() == (old self).count() + 1

  @trades.push(trade)
}

internal fn Misses.add_closed(edit self, item: Str) {
  claim @count() == (old self).count() + 1

  @closed.push(ClosedChoice { position: @count(), item })
}

// Whether these are a person's best choices, and each of the trades took its item's last place.
internal spec fn Misses.are_true(self, market: Market, ledger: Ledger, person: Person) -> Bool {
  covers_choices(person.ranking, market.closed, @trades, @closed)
    and every trade in @trades { ledger.filled_by(trade.item) == trade }
}

// Whether the two lists share out the top of a ranking, in its order. Each closed item is listed
// with its position, and each of the others has a trade for it.
pub spec fn covers_choices(
  ranking: [Text],
  closed_items: Set<Text>,
  trades: [Frozen<Trade>],
  closed: [ClosedChoice],
) -> Bool {
  opaque

  count = trades.size + closed.size
  count <= ranking.size
    and closed.size == closed_above(ranking, closed_items, count)
    and (every choice in closed {
      choice.position < count
        and ranking[choice.position] == choice.item
        and closed_items.has(choice.item)
    })
    and (every trade in trades {
      ranking[..count].has(trade.item) and not closed_items.has(trade.item)
    })
    and every position in 0..count {
      above = closed_above(ranking, closed_items, position)
      if closed_items.has(ranking[position]) {
        closed.get(above)?.position == position
      } else {
        trades.get(position - above)?.item == ranking[position]
      }
    }
}

pub spec fn closed_above(ranking: [Text], closed_items: Set<Text>, position: Int) -> Int {
  ranking[..position].count(item => closed_items.has(item))
}

// An entry of either list.
internal type Reason = closed(item: Str) | taken(trade: Frozen<Trade>)

// Merges the two lists, so that each reason is at its choice's position in the ranking.
//
// Lists that cover a ranking have a reason for every position. But a caller can make an explanation
// whose closed positions are out of order or too large. Printing it mustn't panic, so a position
// that neither list has a reason for is skipped.
internal fn reasons(trades: [Frozen<Trade>], closed: [ClosedChoice]) -> List<Reason> {
  claim every ranking: List<Text> {
    every closed_items: Set<Text> {
      if covers_choices(ranking, closed_items, trades, closed) {
        result.size == trades.size + closed.size
          and are_reasons(result, ranking, closed_items, trades)
      }
    }
  }

  var merged = List<Reason>(), closed_so_far = 0
  for position in 0..trades.size + closed.size {
    invariant every ranking: List<Text> {
      every closed_items: Set<Text> {
        if covers_choices(ranking, closed_items, trades, closed) {
          closed_so_far == closed_above(ranking, closed_items, position)
            and merged.size == position
            and are_reasons(merged, ranking, closed_items, trades)
        }
      }
    }

    if closed.get(closed_so_far) is some(choice) and choice.position == position {
      merged.push(:closed(choice.item))
      closed_so_far += 1
    } else if trades.get(position - closed_so_far) is some(trade) {
      merged.push(:taken(trade))
    }
  }

  merged
}

// Whether each reason is about the choice at its position, and calls it closed just if it is.
spec fn are_reasons(
  merged: [Reason],
  ranking: [Text],
  closed_items: Set<Text>,
  trades: [Frozen<Trade>],
) -> Bool {
  every position, reason in merged {
    match reason {
      :closed(item) => ranking.get(position) == item and closed_items.has(item)
      :taken(trade) => ranking.get(position) == trade.item
        and not closed_items.has(trade.item)
        and trades.has(trade)
    }
  }
}

// Returns an explanation's line for the choice at this position.
internal fn Reason.line(self, position: Size) -> Text {
  one_line(match self {
    :closed(item) => "  Choice {position + 1} is closed: {item}."
    :taken(trade) => {
      fate = if trade.places == 1 { "went" } else { "filled its {trade.places} places" }
      "  Choice {position + 1} {fate} in circle {trade.circle + 1}: {trade}."
    }
  })
}
