// What a caller gets back.

import ./lines { has_lines, is_one_line, joins_into_one_line, one_line }
import ./misses { reasons }

// Why an item pointed at the person who offered it to a circle.
pub type Right = holder | first_in_priority

// One person's part in a circle: they pointed at an item, and got a place there.
pub data Trade {
  // The circle's position in `Outcome.circles`.
  circle: Size,
  person: Text,
  item: Text,
  // Who the item pointed at. That's the circle's next person, or after its last, its first.
  offered_by: Text,
  right: Right,
  // How many places the item has in all. The trade took one of them.
  places: Int = 1,
}

Trade is Shown {
  fn text(self) -> Text {
    claim is_one_line(result)

    one_line(match (@right, @offered_by == @person) {
      (:holder, true) => "{@person} keeps {@item}"
      (:holder, false) => "{@person} gets {@item} from {@offered_by}"
      (:first_in_priority, true) => "{@person} claims {@item} by priority"
      (:first_in_priority, false) => "{@person} gets {@item} through {@offered_by}'s priority"
    })
  }
}

// People who traded with each other. Someone who keeps their item, or claims a free place outright,
// is a circle of one.
pub data Circle { trades: List<Trade> }

Circle is Shown {
  fn text(self) -> Text {
    claim is_one_line(result)

    trades = @trades.map(trade => "{trade}")
    proof joins_into_one_line(trades, "; ")
    trades.join("; ")
  }
}

// Whether some trades form one closed loop, with no person or item in it twice.
pub spec fn is_circle(trades: [Trade], number: Int) -> Bool {
  trades.size > 0 and every seat, trade in trades {
    trade.circle == number
      and trade.offered_by == trades[next_seat(seat, trades.size)].person
      and every other in 0..seat {
        trades[other].person != trade.person and trades[other].item != trade.item
      }
  }
}

pub spec fn next_seat(seat: Int, seats: Int) -> Int {
  if seat + 1 < seats { seat + 1 } else { 0 }
}

// A choice that someone passed over, because its item is closed.
pub data ClosedChoice {
  // Its position in their ranking, from 0.
  position: Size,
  item: Text,
}

// Why a person ended up with what they did.
pub data Explanation {
  person: Text,
  // The trade that gave them their item, or none if they got nothing.
  got: Trade?,
  // For each open item that they ranked higher, best first, the earlier trade that took its last
  // place. It's shared by all who missed that item, so its names aren't copied for each of them.
  missed: List<Frozen<Trade>>,
  // The closed items that they ranked higher, best first.
  closed: List<ClosedChoice> = [],
  // Whether the item that they end up with is closed. Only one of its holders can.
  stays_in_closed_item: Bool = false,
}

// The text is for the person to read, so it counts choices and circles from 1.
Explanation is Shown {
  fn text(self) -> Text {
    claim has_lines(result, 1 + reasons(@missed, @closed).size)

    var text = @first_line()
    for position, reason in reasons(@missed, @closed) {
      invariant has_lines(text, 1 + position)

      line = reason.line(position)
      proof utf8_chars_join(text, "\n")
      text.add("\n")
      proof utf8_chars_join(text, line)
      text.add(line)
    }

    text
  }
}

fn Explanation.first_line(self) -> Text {
  warning = if @stays_in_closed_item { ", though it's closed" } else { "" }
  one_line(match @got {
    some(trade) => "{trade} in circle {trade.circle + 1}{warning}."
    none => "{@person} gets nothing."
  })
}

// Who ends up with an item.
pub data Roster {
  item: Text,
  // In the order of their circles.
  people: List<Text>,
  // How many of its places nobody took.
  free: Int,
  // If it's closed, its people are holders who stayed, and nobody may have its free places.
  is_closed: Bool = false,
}

Roster is Shown {
  fn text(self) -> Text {
    claim is_one_line(result)

    people = if @people.is_empty() { "nobody" } else { @people.join(", ") }
    state = if @is_closed { "closed" } else if @free == 0 { "full" } else { "{@free} free" }
    one_line("{@item}: {people} ({state})")
  }
}

pub data Outcome {
  // Each person's item after trading. A newcomer who got nothing isn't here.
  holdings: Map<Text, Text>,
  // The circles, in the order in which they traded.
  circles: List<Circle>,
  // Everyone's explanation, under their name.
  explanations: Map<Text, Explanation>,
  // The open items that nobody ends up with.
  vacant: List<Text>,
  // One for each item, in the market's order.
  rosters: List<Roster>,
}
