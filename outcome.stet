// What a caller gets back.

import ./lines { has_lines, is_one_line, joins_into_one_line, one_line }

// Why an item pointed at the person who offered it to a circle.
pub type Right = holder | first_in_priority

// One person's part in a circle: they pointed at an item, and got a place there.
pub data Trade {
  // The circle's position in `Outcome.circles`.
  circle: Size,
  person: Text,
  item: Text,
  // Who the item pointed at. That's the circle's next person, or after its last, its first.
  offered_by: Text,
  right: Right,
  // How many places the item has in all. The trade took one of them.
  places: Int = 1,
}

Trade is Shown {
  fn text(self) -> Text {
    claim is_one_line(result)

    one_line(match (@right, @offered_by == @person) {
      (:holder, true) => "{@person} keeps {@item}"
      (:holder, false) => "{@person} gets {@item} from {@offered_by}"
      (:first_in_priority, true) => "{@person} claims {@item} by priority"
      (:first_in_priority, false) => "{@person} gets {@item} through {@offered_by}'s priority"
    })
  }
}

// People who traded with each other. Someone who keeps their item, or claims a free place outright,
// is a circle of one.
pub data Circle { trades: List<Trade> }

Circle is Shown {
  fn text(self) -> Text {
    claim is_one_line(result)

    trades = @trades.map(trade => "{trade}")
    proof joins_into_one_line(trades, "; ")
    trades.join("; ")
  }
}

// Whether some trades form one closed loop, with no person or item in it twice.
pub spec fn is_circle(trades: [Trade], number: Int) -> Bool {
  trades.size > 0 and every seat, trade in trades {
    trade.circle == number
      and trade.offered_by == trades[next_seat(seat, trades.size)].person
      and every other in 0..seat {
        trades[other].person != trade.person and trades[other].item != trade.item
      }
  }
}

pub spec fn next_seat(seat: Int, seats: Int) -> Int {
  if seat + 1 < seats { seat + 1 } else { 0 }
}

// A choice that someone passed over, because its item is closed.
pub data ClosedChoice {
  // Its position in their ranking, from 0.
  position: Size,
  item: Text,
}

// Why a person ended up with what they did.
pub data Explanation {
  person: Text,
  // The trade that gave them their item, or none if they got nothing.
  got: Trade?,
  // For each open item that they ranked higher, best first, the earlier trade that took its last
  // place. It's shared by all who missed that item, so its names aren't copied for each of them.
  missed: List<Frozen<Trade>>,
  // The closed items that they ranked higher, best first.
  closed: List<ClosedChoice> = [],
  // Whether the item that they end up with is closed. Only one of its holders can.
  stays_in_closed_item: Bool = false,
}

// Whether the two lists share out the top of a ranking, in its order. Each closed item is listed
// with its position, and each of the others has a trade for it.
pub spec fn covers_choices(
  ranking: [Text],
  closed_items: Set<Text>,
  missed: [Frozen<Trade>],
  closed: [ClosedChoice],
) -> Bool {
  opaque

  count = missed.size + closed.size
  count <= ranking.size
    and closed.size == closed_above(ranking, closed_items, count)
    and (every choice in closed {
      choice.position < count
        and ranking[choice.position] == choice.item
        and closed_items.has(choice.item)
    })
    and (every trade in missed {
      ranking[..count].has(trade.item) and not closed_items.has(trade.item)
    })
    and every position in 0..count {
      above = closed_above(ranking, closed_items, position)
      if closed_items.has(ranking[position]) {
        closed.get(above)?.position == position
      } else {
        missed.get(position - above)?.item == ranking[position]
      }
    }
}

pub spec fn closed_above(ranking: [Text], closed_items: Set<Text>, position: Int) -> Int {
  ranking[..position].count(item => closed_items.has(item))
}

// Why someone missed one choice.
internal type Reason = closed(item: Str) | taken(trade: Frozen<Trade>)

// Merges `missed` and `closed`, so that each reason is at its choice's position in the ranking.
internal fn Explanation.reasons(self) -> List<Reason> {
  claim every ranking: List<Text> {
    every closed_items: Set<Text> {
      if covers_choices(ranking, closed_items, @missed, @closed) {
        result.size == @missed.size + @closed.size and @are_reasons(result, ranking, closed_items)
      }
    }
  }

  var reasons = List<Reason>(), closed_so_far = 0
  for position in 0..@missed.size + @closed.size {
    invariant every ranking: List<Text> {
      every closed_items: Set<Text> {
        if covers_choices(ranking, closed_items, @missed, @closed) {
          closed_so_far == closed_above(ranking, closed_items, position)
            and reasons.size == position
            and @are_reasons(reasons, ranking, closed_items)
        }
      }
    }

    if @closed.get(closed_so_far) is some(choice) and choice.position == position {
      reasons.push(:closed(choice.item))
      closed_so_far += 1
    } else if @missed.get(position - closed_so_far) is some(trade) {
      reasons.push(:taken(trade))
    }
  }

  reasons
}

// Whether each reason is about the choice at its position, and calls it closed just if it is.
internal spec fn Explanation.are_reasons(
  self,
  reasons: [Reason],
  ranking: [Text],
  closed_items: Set<Text>,
) -> Bool {
  every position, reason in reasons {
    match reason {
      :closed(item) => ranking.get(position) == item and closed_items.has(item)
      :taken(trade) => ranking.get(position) == trade.item
        and not closed_items.has(trade.item)
        and @missed.has(trade)
    }
  }
}

// The text is for the person to read, so it counts choices and circles from 1.
Explanation is Shown {
  fn text(self) -> Text {
    claim has_lines(result, 1 + @reasons().size)

    var text = @first_line()
    for rank, reason in @reasons() {
      invariant has_lines(text, 1 + rank)

      line = reason.line(rank)
      proof utf8_chars_join(text, "\n")
      text.add("\n")
      proof utf8_chars_join(text, line)
      text.add(line)
    }

    text
  }
}

fn Explanation.first_line(self) -> Text {
  warning = if @stays_in_closed_item { ", though it's closed" } else { "" }
  one_line(match @got {
    some(trade) => "{trade} in circle {trade.circle + 1}{warning}."
    none => "{@person} gets nothing."
  })
}

fn Reason.line(self, rank: Size) -> Text {
  one_line(match self {
    :closed(item) => "  Choice {rank + 1} is closed: {item}."
    :taken(trade) => {
      fate = if trade.places == 1 { "went" } else { "filled its {trade.places} places" }
      "  Choice {rank + 1} {fate} in circle {trade.circle + 1}: {trade}."
    }
  })
}

// Who ends up with an item.
pub data Roster {
  item: Text,
  // In the order of their circles.
  people: List<Text>,
  // How many of its places nobody took.
  free: Int,
  // If it's closed, its people are holders who stayed, and nobody may have its free places.
  is_closed: Bool = false,
}

Roster is Shown {
  fn text(self) -> Text {
    claim is_one_line(result)

    people = if @people.is_empty() { "nobody" } else { @people.join(", ") }
    state = if @is_closed { "closed" } else if @free == 0 { "full" } else { "{@free} free" }
    one_line("{@item}: {people} ({state})")
  }
}

pub data Outcome {
  // Each person's item after trading. A newcomer who got nothing isn't here.
  holdings: Map<Text, Text>,
  // The circles, in the order in which they traded.
  circles: List<Circle>,
  // Everyone's explanation, under their name.
  explanations: Map<Text, Explanation>,
  // The open items that nobody ends up with.
  vacant: List<Text>,
  // One for each item, in the market's order.
  rosters: List<Roster>,
}
