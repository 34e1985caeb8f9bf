// Refuses a market that contradicts itself.

import ./market {
  Market, Person, count_holders, has_distinct_names, has_sound_closing, has_sound_holdings,
  has_sound_places, has_sound_ranking, is_distinct, names_everyone_once,
}
import ./problem { Problem, stage }

// Checks a market, and fails with the first problem that it finds. Returns its priority order, with
// each person as a position in its `people`.
internal fn check(market: Market) -> List<Size> fails Problem {
  claim fails == not market.is_consistent()
  claim if fails problem {
    market.has_problem(problem) and market.has_nothing_before(problem)
  }

  claim if succeeds { lists_priority(result, market) }

  items = item_set(market)
  check_places(market, items)
  check_closed(market, items)
  positions = positions_by_name(market)
  check_holdings(market, items)
  for person in market.people { check_ranking(market, person, items) }
  priority_positions(market, positions)
}

fn item_set(market: Market) -> Set<Text> fails Problem {
  claim fails == not is_distinct(market.items)
  claim if fails problem { market.has_problem(problem) and stage(problem) is :items }
  claim if succeeds { lists_items(result, market.items) }

  var seen = Set<Text>()
  for item in market.items {
    if not seen.add(item) { fail :repeated_item(item) }
  }

  seen
}

fn check_places(market: Market, items: Set<Text>) fails Problem {
  proved require lists_items(items, market.items)
  claim fails == not has_sound_places(market.places, market.items)
  claim if fails problem { market.has_problem(problem) and stage(problem) is :places }

  for item, count in market.places {
    if not items.has(item) { fail :places_for_unknown_item(item) }
    if count < 1 { fail :no_places(item) }
  }
}

fn check_closed(market: Market, items: Set<Text>) fails Problem {
  proved require lists_items(items, market.items)
  claim fails == not has_sound_closing(market.closed, market.items)
  claim if fails problem { market.has_problem(problem) and stage(problem) is :closed }

  for item in market.closed {
    if not items.has(item) { fail :closes_unknown_item(item) }
  }
}

fn positions_by_name(market: Market) -> Map<Text, Size> fails Problem {
  claim fails == not has_distinct_names(market.people)
  claim if fails problem { market.has_problem(problem) and stage(problem) is :people }
  claim if succeeds { lists_positions(result, market.people) }

  var positions = Map<Text, Size>()
  for position, person in market.people {
    if positions.has(person.name) { fail :repeated_person(person.name) }
    positions[person.name] = position
  }

  positions
}

fn check_holdings(market: Market, items: Set<Text>) fails Problem {
  proved require lists_items(items, market.items) and has_distinct_names(market.people)
  proved require has_sound_places(market.places, market.items)
  claim fails == not has_sound_holdings(market)
  claim if fails problem { market.has_problem(problem) and stage(problem) is :holdings }

  var counts = Map<Str, Int>()
  for position, person in market.people {
    invariant every item: Text {
      (counts.get(item) else 0) == count_holders(market.people[..position], item)
    }

    invariant every item: Text { (counts.get(item) else 0) <= market.places_of(item) }

    item = person.holds else continue
    if not items.has(item) { fail :holds_unknown_item(person.name, item) }

    places = market.count_places(item)
    edit held = counts.get_or_insert(item, 0)
    if held == places {
      if places > 1 { fail :too_many_holders(person.name, item, places) }
      first = market.people.first_where(each => each.holds == item) else panic("it has a holder")
      fail :two_holders(item, first.name, person.name)
    }

    held += 1
  }
}

fn check_ranking(market: Market, person: Person, items: Set<Text>) fails Problem {
  proved require lists_items(items, market.items) and market.people.has(person)
  claim fails == not has_sound_ranking(person, market.items)
  claim if fails problem { market.has_problem(problem) and stage(problem) is :rankings }

  var seen = Set<Str>()
  for position, item in person.ranking {
    invariant every earlier in seen { person.ranking[..position].has(earlier) }

    if not items.has(item) { fail :ranks_unknown_item(person.name, item) }
    if not seen.add(item) { fail :ranks_item_twice(person.name, item) }
  }
}

fn priority_positions(market: Market, positions: Map<Text, Size>) -> List<Size> fails Problem {
  proved require lists_positions(positions, market.people)
  claim fails == not names_everyone_once(market.priority, market.people)
  claim if fails problem { market.has_problem(problem) and stage(problem) is :priority }
  claim if succeeds { lists_priority(result, market) }

  var order = List<Size>(), seen = Set<Text>()
  for turn, name in market.priority {
    invariant every earlier in seen { market.priority[..turn].has(earlier) }

    position = positions.get(name) else fail :unknown_in_priority(name)
    if not seen.add(name) { fail :repeated_in_priority(name) }
    order.push(position)
  }

  for person in market.people {
    if not seen.has(person.name) { fail :missing_from_priority(person.name) }
  }

  order
}

internal spec fn lists_priority(order: [Size], market: Market) -> Bool {
  order.size == market.priority.size and every turn, position in order {
    position < market.people.size and market.people[position].name == market.priority[turn]
  }
}

spec fn lists_items(set: Set<Text>, items: [Text]) -> Bool {
  every item: Text { set.has(item) == items.has(item) }
}

spec fn lists_positions(positions: Map<Text, Size>, people: [Person]) -> Bool {
  (every name, position in positions { position < people.size and people[position].name == name })
    and every position, person in people { positions.get(person.name) == position }
}
