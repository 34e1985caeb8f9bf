// What a caller gets back. Circles, trades, explanations and rosters print as sentences.

part sentences

import ./lines { has_lines, is_one_line, joins_into_one_line, one_line }
import ./misses { covers_choices, reasons }

pub data Outcome {
  // Each person's item after trading. A newcomer who got nothing isn't here.
  holdings: Map<Text, Text>,
  // The circles, in the order in which they traded.
  circles: List<Circle>,
  // Everyone's explanation, under their name.
  explanations: Map<Text, Explanation>,
  // The open items that nobody ends up with.
  vacant: List<Text>,
  // One for each item, in the market's order.
  rosters: List<Roster>,
}

// People who traded with each other. Someone who keeps their item, or claims a free place outright,
// is a circle of one.
pub data Circle { trades: List<Trade> }

// One person's part in a circle: they pointed at an item, and got a place there.
pub data Trade {
  // The circle's position in `Outcome.circles`.
  circle: Size,
  person: Text,
  item: Text,
  // Who the item pointed at. That's the circle's next person, or after its last, its first.
  offered_by: Text,
  right: Right,
  // How many places the item has in all. The trade took one of them.
  places: Int = 1,
}

// Why an item pointed at the person who offered it to a circle.
pub type Right = holder | first_in_priority

// Why a person ended up with what they did.
pub data Explanation {
  person: Text,
  // The trade that gave them their item, or none if they got nothing.
  got: Trade?,
  // For each open item that they ranked higher, best first, the earlier trade that took its last
  // place. It's shared by all who missed that item, so its names aren't copied for each of them.
  missed: List<Frozen<Trade>>,
  // The closed items that they ranked higher, best first.
  closed: List<ClosedChoice> = [],
  // Whether the item that they end up with is closed. Only one of its holders can.
  stays_in_closed_item: Bool = false,
}

// A choice that someone passed over, because its item is closed.
pub data ClosedChoice {
  // Its position in their ranking, from 0.
  position: Size,
  item: Text,
}

// Who ends up with an item.
pub data Roster {
  item: Text,
  // In the order of their circles.
  people: List<Text>,
  // How many of its places nobody took.
  free: Int,
  // If it's closed, its people are holders who stayed, and nobody may have its free places.
  is_closed: Bool = false,
}
