// Compares a refusal with a plain list of all of a market's problems, in the order that NOTES.md
// gives them.
import circles { Market, Person, Problem, reassign }
import random
import ./markets { random_market }

fn repeats(names: [Text]) -> List<Text> {
  var found = List<Text>()
  for at, name in names {
    if names[..at].has(name) { found.push(name) }
  }

  found
}

fn all_problems(market: Market) -> List<Problem> {
  names = market.people.map(person => person.name)
  var problems = List<Problem>()
  for item in repeats(market.items) { problems.push(:repeated_item(item)) }
  for item, count in market.places {
    if not market.items.has(item) { problems.push(:places_for_unknown_item(item)) }
    if count < 1 { problems.push(:no_places(item)) }
  }

  for item in market.closed {
    if not market.items.has(item) { problems.push(:closes_unknown_item(item)) }
  }

  for name in repeats(names) { problems.push(:repeated_person(name)) }

  for at, person in market.people {
    item = person.holds else continue
    if not market.items.has(item) { problems.push(:holds_unknown_item(person.name, item)) }
    earlier = market.people[..at].filter(other => other.holds == item)
    places = market.places.get(item) else 1
    if earlier.size < places { continue }
    if places == 1 {
      problems.push(:two_holders(item, earlier[0].name, person.name))
    }

    if places > 1 { problems.push(:too_many_holders(person.name, item, places)) }
  }

  for person in market.people {
    for at, item in person.ranking {
      if not market.items.has(item) { problems.push(:ranks_unknown_item(person.name, item)) }
      if person.ranking[..at].has(item) { problems.push(:ranks_item_twice(person.name, item)) }
    }
  }

  for at, name in market.priority {
    if not names.has(name) { problems.push(:unknown_in_priority(name)) }
    if market.priority[..at].has(name) { problems.push(:repeated_in_priority(name)) }
  }

  for name in names {
    if not market.priority.has(name) { problems.push(:missing_from_priority(name)) }
  }

  problems
}

fn problem_in(market: Market) -> Problem? {
  _ = reassign(market) catch problem { return problem }
  none
}

test "as each problem is mended, the next is reported" {
  var market = Market {
    items: ["a", "b", "b"],
    people: [
      Person { name: "Ann", holds: "a", ranking: ["b", "b", "y"] },
      Person { name: "Bo", holds: "a", ranking: ["z"] },
      Person { name: "Bo", holds: "x", ranking: [] },
    ],
    priority: ["Cy", "Cy", "Di"],
  }

  expect problem_in(market) == :repeated_item("b")
  market.items[2] = "c"
  expect problem_in(market) == :repeated_person("Bo")
  market.people[2].name = "Cy"
  expect problem_in(market) == :two_holders("a", "Ann", "Bo")
  market.people[1].holds = none
  expect problem_in(market) == :holds_unknown_item("Cy", "x")
  market.people[2].holds = "c"
  expect problem_in(market) == :ranks_item_twice("Ann", "b")
  market.people[0].ranking[1] = "c"
  expect problem_in(market) == :ranks_unknown_item("Ann", "y")
  market.people[0].ranking = []
  expect problem_in(market) == :ranks_unknown_item("Bo", "z")
  market.people[1].ranking = []
  expect problem_in(market) == :repeated_in_priority("Cy")
  market.priority = ["Cy", "Di"]
  expect problem_in(market) == :unknown_in_priority("Di")
  market.priority = ["Cy"]
  expect problem_in(market) == :missing_from_priority("Ann")
  market.priority = ["Cy", "Bo", "Ann"]
  expect problem_in(market) is none
}

// A place where a market can go wrong.
type Slip = item | places | closing | name | holding | ranking | extra_turn | lost_turn

// Puts a name where it may not belong, or drops one. The name may or may not be in the market.
fn add_slip(edit market: Market, slip: Slip, edit rng: random.Rng) {
  if market.people.is_empty() { return }

  item = "item{rng.below(market.items.size + 2)}"
  name = "person{rng.below(market.people.size + 2)}"
  edit person = market.people[rng.below(market.people.size)]
  match slip {
    :item => market.items.insert(rng.below(market.items.size + 1), item)
    :places => market.places[item] = rng.below(5) - 1
    :closing => market.closed.add(item)
    :name => person.name = name
    :holding => person.holds = item
    :ranking => person.ranking.insert(rng.below(person.ranking.size + 1), item)
    :extra_turn => market.priority.insert(rng.below(market.priority.size + 1), name)
    :lost_turn => market.priority.retain(other => other != name)
  }
}

// With only two kinds of slip, a late kind is often the first that's there, and is there twice.
test "a market with several problems is refused for the first" (seed: u64) {
  set_time_limit(120s)
  kinds = [each(Slip.all), each(Slip.all)]
  var market = random_market(seed, 6)
  var rng = random.new(seed)
  for round in 0..6 {
    add_slip(edit market, kinds[round % 2], edit rng)
    expect problem_in(market) == all_problems(market).first()
  }
}

test "names are compared byte for byte, and a person may share one with an item" {
  // The last two are the same letter, written as one character and as two.
  names: List<Text> = ["attic", "Attic", "attic ", "", "\u{e9}", "e\u{301}"]
  people = names.map(name => Person { name, ranking: names })
  outcome = reassign(Market { items: names, people, priority: names })
  expect outcome.holdings == Map.of(names, name => (name, name))
}
