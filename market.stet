// What a caller supplies.

part consistency

import ./problem { Problem, stage }

pub data Person {
  name: Text,
  // The item that they bring. A newcomer has none.
  holds: Text? = none,
  // The items that they'd accept, best first. If this leaves out the one that they hold, that
  // comes after the rest.
  ranking: List<Text>,
}

// Returns the item at a position in a person's ranking, or just past its end, the one that they
// hold. Returns none if there's nothing more that they'd accept.
internal fn Person.choice(self, position: Size) -> Str? {
  if position < @ranking.size { return @ranking[position] }
  if position == @ranking.size and @holds is some(item) { item } else { none }
}

pub data Market {
  // Every item, whether it's held or vacant.
  items: List<Text>,
  // How many people each item has room for. An item that isn't here has one place.
  places: Map<Text, Int> = Map(),
  // The items that nobody may move into. Rankings may still list them, and their holders may stay.
  closed: Set<Text> = Set(),
  people: List<Person>,
  // Everyone's name, in the order in which they may claim free places, and an item's holders trade.
  priority: List<Text>,
}

pub spec fn Market.places_of(self, item: Text) -> Int {
  if @places.has(item) { @places[item] } else { 1 }
}

internal fn Market.count_places(self, item: Str) -> Int {
  claim result == @places_of(item)

  @places.get(item) else 1
}

// A closed item stays open to its own holders, or taking part could leave them worse off.
pub spec fn Market.is_closed_to(self, person: Person, item: Text) -> Bool {
  @closed.has(item) and person.holds != item
}

internal fn Market.turns_away(self, person: Person, item: Str) -> Bool {
  claim result == @is_closed_to(person, item)

  @closed.has(item) and person.holds != item
}
