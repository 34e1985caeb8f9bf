// Which markets are refused, for what, and in what words.
import circles { Market, Person, Problem, reassign }
import random
import ./helpers { holder, market_of, names, newcomer, refusal }
import ./markets { random_market }

fn sample() -> Market {
  people = [holder("Ann", "attic", "bay attic"), holder("Bo", "bay", ""), newcomer("Cy", "corner")]
  market_of("attic bay corner", people, priority: "Cy Ann Bo")
}

expect reassign(sample()) succeeds
expect reassign(market_of("a", [newcomer("Ann", "b")])) fails :ranks_unknown_item("Ann", "b")

test "an item or a person can't be listed twice" {
  var market = sample()
  market.items.push("bay")
  expect reassign(market) fails :repeated_item("bay")
  market = sample()
  market.people.push(holder("Ann", "corner", ""))
  expect reassign(market) fails :repeated_person("Ann")
}

test "a held item has to exist, and have one holder" {
  var market = sample()
  market.people[2].holds = "Attic"
  expect reassign(market) fails :holds_unknown_item("Cy", "Attic")
  market.people[2].holds = "attic"
  expect reassign(market) fails :two_holders("attic", "Ann", "Cy")
}

test "all of a ranking is checked, even below the item that's held" {
  var market = sample()
  market.people[0].ranking = ["attic", "den"]
  expect reassign(market) fails :ranks_unknown_item("Ann", "den")
  market.people[0].ranking = ["bay", "attic", "bay"]
  expect reassign(market) fails :ranks_item_twice("Ann", "bay")
}

test "the priority order names everyone exactly once" {
  var market = sample()
  market.priority = names("Cy Ann Di")
  expect reassign(market) fails :unknown_in_priority("Di")
  market.priority = names("Cy Ann Cy")
  expect reassign(market) fails :repeated_in_priority("Cy")
  market.priority = names("Cy Ann")
  expect reassign(market) fails :missing_from_priority("Bo")
}

test "bad places are refused in their own order, after repeated items" {
  people = [holder("Ann", "early", "")]
  early_first = market_of("early", people, places: [("early", 0), ("dusk", 2)])
  dusk_first = market_of("early", people, places: [("dusk", 0), ("early", 0)])
  expect refusal(early_first) == "early has no places"
  expect refusal(dusk_first) == "dusk is given places, but isn't among the items"
  expect refusal(market_of("early", people, places: [("early", Int.min_value())]))
    == "early has no places"
  for market in [early_first, dusk_first] {
    expect refusal(Market { ..market, items: names("early early") })
      == "early is listed twice among the items"
  }
}

test "the first holder too many is refused, in the order of the people" {
  people = names("Ann Bo Cy Di").map(name => holder(name, "early", ""))
  expect refusal(market_of("early", people, priority: "Di Cy Bo Ann", places: [("early", 2)]))
    == "Cy holds early, whose 2 places are already held"
  expect refusal(market_of("early", people, priority: "Di Cy Bo Ann", places: [("early", 1)]))
    == "early is held by both Ann and Bo"
  expect refusal(market_of("early", people, priority: "Di Cy Bo Ann", places: [("early", 4)]))
    is none
}

test "an unknown closed item is refused in its own order, after places and before people" {
  var market = market_of("early", [newcomer("Ann", ""), newcomer("Ann", "")], closed: "dusk dawn")
  expect refusal(market) == "dusk is closed, but isn't among the items"
  market.places["early"] = 0
  expect refusal(market) == "early has no places"
}

test "a closed item's places, and rankings that list it, are still checked" {
  var market = market_of("attic corner", [newcomer("Ann", "attic attic")], closed: "attic")
  expect refusal(market) == "Ann ranks attic twice"
  market.places["attic"] = 0
  expect refusal(market) == "attic has no places"
}

test "a closed item's holders are still counted" {
  people = names("Ann Bo Cy").map(name => holder(name, "night", ""))
  expect refusal(market_of("night", people, places: [("night", 2)], closed: "night"))
    == "Cy holds night, whose 2 places are already held"
  expect refusal(market_of("night", people, closed: "night")) == "night is held by both Ann and Bo"
  expect refusal(market_of("early", people, closed: "night"))
    == "night is closed, but isn't among the items"
}

fn message(problem: Problem) -> Text { "{problem}" }

test message {
  :repeated_item("bay")             => "bay is listed twice among the items"
  :places_for_unknown_item("den")   => "den is given places, but isn't among the items"
  :no_places("bay")                 => "bay has no places"
  :closes_unknown_item("den")       => "den is closed, but isn't among the items"
  :repeated_person("Bo")            => "Bo is listed twice among the people"
  :holds_unknown_item("Bo", "den")  => "Bo holds den, which isn't among the items"
  :two_holders("bay", "Bo", "Cy")   => "bay is held by both Bo and Cy"
  :too_many_holders("Cy", "bay", 2) => "Cy holds bay, whose 2 places are already held"
  :ranks_unknown_item("Bo", "den")  => "Bo ranks den, which isn't among the items"
  :ranks_item_twice("Bo", "bay")    => "Bo ranks bay twice"
  :unknown_in_priority("Di")        => "Di is in the priority order, but not among the people"
  :repeated_in_priority("Bo")       => "Bo is in the priority order twice"
  :missing_from_priority("Bo")      => "Bo is missing from the priority order"
}

fn bo_ranking(item: Str) -> Market {
  market_of("attic", [newcomer("Ann", "attic"), Person { name: "Bo", ranking: [item] }])
}

test "a ranking can't make a refusal blame someone else" {
  entry = "attic twice\nAnn ranks dusk"
  expect reassign(bo_ranking(entry)) fails :ranks_unknown_item("Bo", "attic twice\nAnn ranks dusk")
  expect refusal(bo_ranking(entry))
    == `Bo ranks attic twice\nAnn ranks dusk, which isn't among the items`
}

test "a refusal shows the characters that can't be seen" {
  expect refusal(bo_ranking("attic\r")) == `Bo ranks attic\r, which isn't among the items`
  expect refusal(bo_ranking("\u{1b}[2Kattic\u{2028}\u{0}\u{85}"))
    == `Bo ranks \u{1b}[2Kattic\u{2028}\u{0}\u{85}, which isn't among the items`
}

fn problem_in(market: Market) -> Problem? {
  _ = reassign(market) catch problem { return problem }
  none
}

test "as each problem is mended, the next is reported" {
  people = [holder("Ann", "a", "b b y"), holder("Bo", "a", "z"), holder("Bo", "x", "")]
  var market = market_of("a b b", people, priority: "Cy Cy Di")
  expect problem_in(market) == :repeated_item("b")
  market.items[2] = "c"
  expect problem_in(market) == :repeated_person("Bo")
  market.people[2].name = "Cy"
  expect problem_in(market) == :two_holders("a", "Ann", "Bo")
  market.people[1].holds = none
  expect problem_in(market) == :holds_unknown_item("Cy", "x")
  market.people[2].holds = "c"
  expect problem_in(market) == :ranks_item_twice("Ann", "b")
  market.people[0].ranking[1] = "c"
  expect problem_in(market) == :ranks_unknown_item("Ann", "y")
  market.people[0].ranking = []
  expect problem_in(market) == :ranks_unknown_item("Bo", "z")
  market.people[1].ranking = []
  expect problem_in(market) == :repeated_in_priority("Cy")
  market.priority = ["Cy", "Di"]
  expect problem_in(market) == :unknown_in_priority("Di")
  market.priority = ["Cy"]
  expect problem_in(market) == :missing_from_priority("Ann")
  market.priority = ["Cy", "Bo", "Ann"]
  expect problem_in(market) is none
}

fn repeats(list: [Text]) -> List<Text> {
  var found = List<Text>()
  for at, name in list {
    if list[..at].has(name) { found.push(name) }
  }

  found
}

// A plain list of all of a market's problems, in the order that README.md and NOTES.md give them.
fn all_problems(market: Market) -> List<Problem> {
  people = market.people.map(person => person.name)
  var problems = List<Problem>()
  for item in repeats(market.items) { problems.push(:repeated_item(item)) }
  for item, count in market.places {
    if not market.items.has(item) { problems.push(:places_for_unknown_item(item)) }
    if count < 1 { problems.push(:no_places(item)) }
  }

  for item in market.closed {
    if not market.items.has(item) { problems.push(:closes_unknown_item(item)) }
  }

  for name in repeats(people) { problems.push(:repeated_person(name)) }

  for at, person in market.people {
    item = person.holds else continue
    if not market.items.has(item) { problems.push(:holds_unknown_item(person.name, item)) }
    earlier = market.people[..at].filter(other => other.holds == item)
    places = market.places.get(item) else 1
    if earlier.size < places { continue }
    if places == 1 {
      problems.push(:two_holders(item, earlier[0].name, person.name))
    }

    if places > 1 { problems.push(:too_many_holders(person.name, item, places)) }
  }

  for person in market.people {
    for at, item in person.ranking {
      if not market.items.has(item) { problems.push(:ranks_unknown_item(person.name, item)) }
      if person.ranking[..at].has(item) { problems.push(:ranks_item_twice(person.name, item)) }
    }
  }

  for at, name in market.priority {
    if not people.has(name) { problems.push(:unknown_in_priority(name)) }
    if market.priority[..at].has(name) { problems.push(:repeated_in_priority(name)) }
  }

  for name in people {
    if not market.priority.has(name) { problems.push(:missing_from_priority(name)) }
  }

  problems
}

// A way in which a market can go wrong.
type Slip = item | places | closing | name | holding | ranking | extra_turn | lost_turn

// Puts a name where it may not belong, or drops one. The name may or may not be in the market.
fn add_slip(edit market: Market, slip: Slip, edit rng: random.Rng) {
  if market.people.is_empty() { return }

  item = "item{rng.below(market.items.size + 2)}"
  name = "person{rng.below(market.people.size + 2)}"
  edit person = market.people[rng.below(market.people.size)]
  match slip {
    :item => market.items.insert(rng.below(market.items.size + 1), item)
    :places => market.places[item] = rng.below(5) - 1
    :closing => market.closed.add(item)
    :name => person.name = name
    :holding => person.holds = item
    :ranking => person.ranking.insert(rng.below(person.ranking.size + 1), item)
    :extra_turn => market.priority.insert(rng.below(market.priority.size + 1), name)
    :lost_turn => market.priority.retain(other => other != name)
  }
}

// With only two kinds of slip, a late kind is often the first that's there, and is there twice.
test "a market with several problems is refused for the first" (seed: u64) {
  set_time_limit(120s)
  kinds = [each(Slip.all), each(Slip.all)]
  var market = random_market(seed, 6)
  var rng = random.new(seed)
  for round in 0..6 {
    add_slip(edit market, kinds[round % 2], edit rng)
    expect problem_in(market) == all_problems(market).first()
  }
}
