test "a sound market gives its priority order" {
  market = Market {
    items: ["attic", "bay", "corner"],
    people: [
      Person { name: "Ann", holds: "attic", ranking: ["bay", "attic"] },
      Person { name: "Bo", holds: "bay", ranking: [] },
      Person { name: "Cy", ranking: ["corner"] },
    ],
    priority: ["Cy", "Ann", "Bo"],
  }

  expect check(market) == [2, 0, 1]
}

expect check(Market { items: [], people: [], priority: [] }) succeeds
