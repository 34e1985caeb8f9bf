// Writes a small market by hand, and reads its outcome back as sentences.
import circles { Market, Outcome, Person, reassign }

// Names are separated by spaces. Unless it's given, priority is the order of the people.
pub fn market_of(
  items: Str,
  take people: List<Person>,
  priority: Str? = none,
  take places: List<(Text, Int)> = [],
  closed: Str = "",
) -> Market {
  Market {
    items: names(items),
    places: Map.of_pairs(places),
    closed: Set.of(names(closed)),
    priority: if priority is some(order) { names(order) } else { people.map(each => each.name) },
    people,
  }
}

pub fn holder(name: Str, item: Str, ranking: Str) -> Person {
  Person { name, holds: item, ranking: names(ranking) }
}

pub fn newcomer(name: Str, ranking: Str) -> Person { Person { name, ranking: names(ranking) } }

// Only a space separates, so that a name can have a tab or a line break in it.
pub fn names(list: Str) -> List<Text> {
  if list.is_empty() { [] } else { list.split(' ').map(name => "{name}") }
}

pub fn circles_in(outcome: Outcome) -> List<Text> { outcome.circles.map(circle => "{circle}") }

pub fn rosters_in(outcome: Outcome) -> List<Text> { outcome.rosters.map(roster => "{roster}") }

// Returns the sentence that a market is refused with, or none if it's accepted.
pub fn refusal(market: Market) -> Text? {
  _ = reassign(market) catch problem { return "{problem}" }
  none
}
