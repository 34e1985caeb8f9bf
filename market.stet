// What a caller supplies, and the check that it doesn't contradict itself.

import ./lines { is_one_line, one_line }

pub data Person {
  name: Text,
  // The item that they bring. A newcomer has none.
  holds: Text? = none,
  // The items that they'd accept, best first. If this leaves out the one that they hold, that
  // comes after the rest.
  ranking: List<Text>,
}

// Returns the item at a position in a person's ranking, or just past its end, the one that they
// hold. Returns none if there's nothing more that they'd accept.
internal fn Person.choice(self, position: Size) -> Str? {
  if position < @ranking.size { return @ranking[position] }
  if position == @ranking.size and @holds is some(item) { item } else { none }
}

pub data Market {
  // Every item, whether it's held or vacant.
  items: List<Text>,
  // How many people each item has room for. An item that isn't here has one place.
  places: Map<Text, Int> = Map(),
  // The items that nobody may move into. Rankings may still list them, and their holders may stay.
  closed: Set<Text> = Set(),
  people: List<Person>,
  // Everyone's name, in the order in which they may claim free places, and an item's holders trade.
  priority: List<Text>,
}

pub spec fn Market.places_of(self, item: Text) -> Int {
  if @places.has(item) { @places[item] } else { 1 }
}

internal fn Market.count_places(self, item: Str) -> Int {
  claim result == @places_of(item)

  @places.get(item) else 1
}

// A closed item stays open to its own holders, or taking part could leave them worse off.
pub spec fn Market.is_closed_to(self, person: Person, item: Text) -> Bool {
  @closed.has(item) and person.holds != item
}

internal fn Market.turns_away(self, person: Person, item: Str) -> Bool {
  claim result == @is_closed_to(person, item)

  @closed.has(item) and person.holds != item
}

// Whether a market says just one thing about who holds and wants what, and who comes first.
pub spec fn Market.is_consistent(self) -> Bool {
  is_distinct(@items)
    and has_sound_places(@places, @items)
    and (every item in @closed { @items.has(item) })
    and has_distinct_names(@people)
    and has_sound_holdings(self)
    and (every person in @people { has_sound_ranking(person, @items) })
    and names_everyone_once(@priority, @people)
}

pub spec fn is_distinct(names: [Text]) -> Bool {
  every i, name in names {
    every j in 0..i { names[j] != name }
  }
}

pub spec fn has_sound_places(places: Map<Text, Int>, items: [Text]) -> Bool {
  every item, count in places { items.has(item) and count >= 1 }
}

pub spec fn has_distinct_names(people: [Person]) -> Bool {
  every i, person in people {
    every j in 0..i { people[j].name != person.name }
  }
}

// Each holder's item exists, and has a place that the people before them don't hold.
pub spec fn has_sound_holdings(market: Market) -> Bool {
  every i, person in market.people {
    if person.holds is some(item) {
      market.items.has(item) and count_holders(market.people[..i], item) < market.places_of(item)
    }
  }
}

pub spec fn count_holders(people: [Person], item: Text) -> Int {
  people.count(person => person.holds == item)
}

pub spec fn has_sound_ranking(person: Person, items: [Text]) -> Bool {
  is_distinct(person.ranking) and every item in person.ranking { items.has(item) }
}

pub spec fn names_everyone_once(priority: [Text], people: [Person]) -> Bool {
  is_distinct(priority)
    and (every name in priority {
      any person in people { person.name == name }
    })
    and every person in people { priority.has(person.name) }
}

// Why a market was refused. Carrying on would mean guessing who holds or wants what.
pub type Problem =
  | repeated_item(item: Text)
  | places_for_unknown_item(item: Text)
  | no_places(item: Text)
  | closes_unknown_item(item: Text)
  | repeated_person(person: Text)
  | holds_unknown_item(person: Text, item: Text)
  | two_holders(item: Text, first: Text, second: Text)
  | too_many_holders(person: Text, item: Text, places: Int)
  | ranks_unknown_item(person: Text, item: Text)
  | ranks_item_twice(person: Text, item: Text)
  | unknown_in_priority(person: Text)
  | repeated_in_priority(person: Text)
  | missing_from_priority(person: Text)

// Whether the people and the item that a problem names are at fault in just the way that it says.
pub spec fn Market.has_problem(self, problem: Problem) -> Bool {
  match problem {
    :repeated_item(item) => has_twice(@items, item)
    :places_for_unknown_item(item) => @places.has(item) and not @items.has(item)
    :no_places(item) => @items.has(item) and @places_of(item) < 1
    :closes_unknown_item(item) => @closed.has(item) and not @items.has(item)
    :repeated_person(name) => any i, person in @people {
      person.name == name and any j in 0..i { @people[j].name == name }
    }
    :holds_unknown_item(name, item) => not @items.has(item)
      and any person in @people { person.name == name and person.holds == item }
    :two_holders(item, first, second) => @places_of(item) == 1
      and first != second
      and any i, person in @people {
        person.name == second
          and person.holds == item
          and any j in 0..i { @people[j].name == first and @people[j].holds == item }
      }
    :too_many_holders(name, item, places) => places == @places_of(item)
      and places > 1
      and any i, person in @people {
        person.name == name and person.holds == item and count_holders(@people[..i], item) == places
      }
    :ranks_unknown_item(name, item) => not @items.has(item)
      and any person in @people { person.name == name and person.ranking.has(item) }
    :ranks_item_twice(name, item) => any person in @people {
      person.name == name and has_twice(person.ranking, item)
    }
    :unknown_in_priority(name) => @priority.has(name) and not @has_person(name)
    :repeated_in_priority(name) => has_twice(@priority, name)
    :missing_from_priority(name) => @has_person(name) and not @priority.has(name)
  }
}

// Whether the market has no problem that belongs to an earlier stage than this one.
pub spec fn Market.has_nothing_before(self, problem: Problem) -> Bool {
  every other: Problem {
    if @has_problem(other) { stage(problem) <= stage(other) }
  }
}

// The items are checked first, then their places, the closed items, the people, their holdings,
// their rankings and the priority.
pub spec fn stage(problem: Problem) -> Int {
  match problem {
    :repeated_item(_) => 1
    :places_for_unknown_item(_) | :no_places(_) => 2
    :closes_unknown_item(_) => 3
    :repeated_person(_) => 4
    :holds_unknown_item(_, _) | :two_holders(_, _, _) | :too_many_holders(_, _, _) => 5
    :ranks_unknown_item(_, _) | :ranks_item_twice(_, _) => 6
    :unknown_in_priority(_) | :repeated_in_priority(_) | :missing_from_priority(_) => 7
  }
}

pub spec fn Market.has_person(self, name: Text) -> Bool {
  any person in @people { person.name == name }
}

pub spec fn has_twice(names: [Text], name: Text) -> Bool {
  any i, each in names {
    each == name and any j in 0..i { names[j] == name }
  }
}

Problem is Shown {
  fn text(self) -> Text {
    claim is_one_line(result)

    one_line(match self {
      :repeated_item(item) => "{item} is listed twice among the items"
      :places_for_unknown_item(item) => "{item} is given places, but isn't among the items"
      :no_places(item) => "{item} has no places"
      :closes_unknown_item(item) => "{item} is closed, but isn't among the items"
      :repeated_person(person) => "{person} is listed twice among the people"
      :holds_unknown_item(person, item) => "{person} holds {item}, which isn't among the items"
      :two_holders(item, first, second) => "{item} is held by both {first} and {second}"
      :too_many_holders(person, item, places) => {
        "{person} holds {item}, whose {places} places are already held"
      }
      :ranks_unknown_item(person, item) => "{person} ranks {item}, which isn't among the items"
      :ranks_item_twice(person, item) => "{person} ranks {item} twice"
      :unknown_in_priority(person) => "{person} is in the priority order, but not among the people"
      :repeated_in_priority(person) => "{person} is in the priority order twice"
      :missing_from_priority(person) => "{person} is missing from the priority order"
    })
  }
}

internal spec fn lists_priority(order: [Size], market: Market) -> Bool {
  order.size == market.priority.size and every turn, position in order {
    position < market.people.size and market.people[position].name == market.priority[turn]
  }
}

spec fn lists_items(set: Set<Text>, items: [Text]) -> Bool {
  every item: Text { set.has(item) == items.has(item) }
}

spec fn lists_positions(positions: Map<Text, Size>, people: [Person]) -> Bool {
  (every name, position in positions { position < people.size and people[position].name == name })
    and every position, person in people { positions.get(person.name) == position }
}

// Checks a market, and fails with the first problem that it finds. Returns its priority order, with
// each person as a position in its `people`.
internal fn check(market: Market) -> List<Size> fails Problem {
  claim fails == not market.is_consistent()
  claim if fails problem {
    market.has_problem(problem) and market.has_nothing_before(problem)
  }

  claim if succeeds { lists_priority(result, market) }

  items = item_set(market)
  check_places(market, items)
  check_closed(market, items)
  positions = positions_by_name(market)
  check_holdings(market, items)
  for person in market.people { check_ranking(market, person, items) }
  priority_positions(market, positions)
}

fn item_set(market: Market) -> Set<Text> fails Problem {
  claim fails == not is_distinct(market.items)
  claim if fails problem { market.has_problem(problem) and stage(problem) == 1 }
  claim if succeeds { lists_items(result, market.items) }

  var seen = Set<Text>()
  for item in market.items {
    if not seen.add(item) { fail :repeated_item(item) }
  }

  seen
}

fn check_places(market: Market, items: Set<Text>) fails Problem {
  proved require lists_items(items, market.items)
  claim fails == not has_sound_places(market.places, market.items)
  claim if fails problem { market.has_problem(problem) and stage(problem) == 2 }

  for item, count in market.places {
    if not items.has(item) { fail :places_for_unknown_item(item) }
    if count < 1 { fail :no_places(item) }
  }
}

fn check_closed(market: Market, items: Set<Text>) fails Problem {
  proved require lists_items(items, market.items)
  claim fails == any item in market.closed { not market.items.has(item) }
  claim if fails problem { market.has_problem(problem) and stage(problem) == 3 }

  for item in market.closed {
    if not items.has(item) { fail :closes_unknown_item(item) }
  }
}

fn positions_by_name(market: Market) -> Map<Text, Size> fails Problem {
  claim fails == not has_distinct_names(market.people)
  claim if fails problem { market.has_problem(problem) and stage(problem) == 4 }
  claim if succeeds { lists_positions(result, market.people) }

  var positions = Map<Text, Size>()
  for position, person in market.people {
    if positions.has(person.name) { fail :repeated_person(person.name) }
    positions[person.name] = position
  }

  positions
}

fn check_holdings(market: Market, items: Set<Text>) fails Problem {
  proved require lists_items(items, market.items) and has_distinct_names(market.people)
  proved require has_sound_places(market.places, market.items)
  claim fails == not has_sound_holdings(market)
  claim if fails problem { market.has_problem(problem) and stage(problem) == 5 }

  var counts = Map<Str, Int>()
  for position, person in market.people {
    invariant every item: Text {
      (counts.get(item) else 0) == count_holders(market.people[..position], item)
    }

    invariant every item: Text { (counts.get(item) else 0) <= market.places_of(item) }

    item = person.holds else continue
    if not items.has(item) { fail :holds_unknown_item(person.name, item) }

    places = market.count_places(item)
    edit held = counts.get_or_insert(item, 0)
    if held == places {
      if places > 1 { fail :too_many_holders(person.name, item, places) }
      first = market.people.first_where(each => each.holds == item) else panic("it has a holder")
      fail :two_holders(item, first.name, person.name)
    }

    held += 1
  }
}

fn check_ranking(market: Market, person: Person, items: Set<Text>) fails Problem {
  proved require lists_items(items, market.items) and market.people.has(person)
  claim fails == not has_sound_ranking(person, market.items)
  claim if fails problem { market.has_problem(problem) and stage(problem) == 6 }

  var seen = Set<Str>()
  for place, item in person.ranking {
    invariant every earlier in seen { person.ranking[..place].has(earlier) }

    if not items.has(item) { fail :ranks_unknown_item(person.name, item) }
    if not seen.add(item) { fail :ranks_item_twice(person.name, item) }
  }
}

fn priority_positions(market: Market, positions: Map<Text, Size>) -> List<Size> fails Problem {
  proved require lists_positions(positions, market.people)
  claim fails == not names_everyone_once(market.priority, market.people)
  claim if fails problem { market.has_problem(problem) and stage(problem) == 7 }
  claim if succeeds { lists_priority(result, market) }

  var order = List<Size>(), seen = Set<Text>()
  for turn, name in market.priority {
    invariant every earlier in seen { market.priority[..turn].has(earlier) }

    position = positions.get(name) else fail :unknown_in_priority(name)
    if not seen.add(name) { fail :repeated_in_priority(name) }
    order.push(position)
  }

  for person in market.people {
    if not seen.has(person.name) { fail :missing_from_priority(person.name) }
  }

  order
}
