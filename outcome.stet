// What a caller gets back.

// Why an item pointed at the person who offered it to a circle.
pub type Right = holder | first_in_priority

// One person's part in a circle: they pointed at an item, and got it.
pub data Trade {
  // The circle's position in `Outcome.circles`.
  circle: Size,
  person: Text,
  item: Text,
  // Who the item pointed at. That's the circle's next person, or after its last, its first.
  offered_by: Text,
  right: Right,
}

// People who traded with each other. Someone who keeps their item, or claims a vacant one outright,
// is a circle of one.
pub data Circle { trades: List<Trade> }

// Why a person ended up with what they did.
pub data Explanation {
  person: Text,
  // The trade that gave them their item, or none if they got nothing.
  got: Trade?,
  // For each item that they ranked higher, best first, the earlier trade that took it.
  missed: List<Trade>,
}

pub data Outcome {
  // Each person's item after trading. A newcomer who got nothing isn't here.
  holdings: Map<Text, Text>,
  // The circles, in the order in which they traded.
  circles: List<Circle>,
  // Everyone's explanation, under their name.
  explanations: Map<Text, Explanation>,
  // The items that nobody ends up with.
  vacant: List<Text>,
}
