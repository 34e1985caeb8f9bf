fn sample() -> Market {
  Market {
    items: ["attic", "bay", "corner"],
    people: [
      Person { name: "Ann", holds: "attic", ranking: ["bay", "attic"] },
      Person { name: "Bo", holds: "bay", ranking: [] },
      Person { name: "Cy", ranking: ["corner"] },
    ],
    priority: ["Cy", "Ann", "Bo"],
  }
}

test "a sound market gives its priority order" { expect check(sample()) == [2, 0, 1] }

expect check(Market { items: [], people: [], priority: [] }) succeeds

test "an item or a person can't be listed twice" {
  expect check(Market {
    ..sample(),
    items: ["attic", "bay", "corner", "bay"],
  }) fails :repeated_item("bay")

  var market = sample()
  market.people.push(Person { name: "Ann", holds: "corner", ranking: [] })
  expect check(market) fails :repeated_person("Ann")
}

test "a held item has to exist, and have one holder" {
  var market = sample()
  market.people[2].holds = "Attic"
  expect check(market) fails :holds_unknown_item("Cy", "Attic")
  market.people[2].holds = "attic"
  expect check(market) fails :two_holders("attic", "Ann", "Cy")
}

test "all of a ranking is checked, even below the item that's held" {
  var market = sample()
  market.people[0].ranking = ["attic", "den"]
  expect check(market) fails :ranks_unknown_item("Ann", "den")
  market.people[0].ranking = ["bay", "attic", "bay"]
  expect check(market) fails :ranks_item_twice("Ann", "bay")
}

test "the priority order names everyone exactly once" {
  expect check(Market { ..sample(), priority: ["Cy", "Ann", "Di"] }) fails :unknown_in_priority(
    "Di"
  )

  expect check(Market { ..sample(), priority: ["Cy", "Ann", "Cy"] }) fails :repeated_in_priority(
    "Cy"
  )

  expect check(Market { ..sample(), priority: ["Cy", "Ann"] }) fails :missing_from_priority("Bo")
}

fn message(problem: Problem) -> Text { "{problem}" }

test message {
  :repeated_item("bay")            => "bay is listed twice among the items"
  :places_for_unknown_item("den")  => "den is given places, but isn't among the items"
  :no_places("bay")                => "bay has no places"
  :closes_unknown_item("den")      => "den is closed, but isn't among the items"
  :repeated_person("Bo")           => "Bo is listed twice among the people"
  :holds_unknown_item("Bo", "den") => "Bo holds den, which isn't among the items"
  :two_holders("bay", "Bo", "Cy")  => "bay is held by both Bo and Cy"
  :ranks_unknown_item("Bo", "den") => "Bo ranks den, which isn't among the items"
  :ranks_item_twice("Bo", "bay")   => "Bo ranks bay twice"
  :unknown_in_priority("Di")       => "Di is in the priority order, but not among the people"
  :repeated_in_priority("Bo")      => "Bo is in the priority order twice"
  :missing_from_priority("Bo")     => "Bo is missing from the priority order"
}
