// Who gets what, and in which circles, in markets that were worked out by hand. Items with one
// place come first, then those with several, and then closed ones.
import circles { Market, Person, Trade, reassign }
import ./helpers { circles_in, holder, market_of, newcomer, rosters_in }

expect reassign(market_of("", [])).circles.is_empty()
expect reassign(market_of("a b", [])).vacant == ["a", "b"]
expect reassign(market_of("", [newcomer("Ann", "")])).holdings.is_empty()

test "three people trade where no two would swap" {
  people = [holder("Ann", "a", "b"), holder("Bo", "b", "c"), holder("Cy", "c", "a")]
  outcome = reassign(market_of("a b c", people))
  expect circles_in(outcome) == ["Ann gets b from Bo; Bo gets c from Cy; Cy gets a from Ann"]
  expect outcome.holdings == Map.of_pairs([("Ann", "b"), ("Bo", "c"), ("Cy", "a")])
  expect outcome.vacant.is_empty()
}

test "priority can't take an item from its holder" {
  outcome = reassign(market_of("a", [newcomer("Ann", "a"), holder("Bo", "a", "")]))
  expect circles_in(outcome) == ["Bo keeps a"]
  expect not outcome.holdings.has("Ann")
}

test "a holder who misses all that they listed keeps their item" {
  outcome = reassign(market_of("a b c", [holder("Ann", "a", "b"), holder("Bo", "b", "b c")]))
  expect circles_in(outcome) == ["Bo keeps b", "Ann keeps a"]
  expect outcome.vacant == ["c"]
}

test "newcomers claim vacant items in order of priority, and only ones that they listed" {
  people = [newcomer("Ann", "a b"), newcomer("Bo", "a b"), newcomer("Cy", "a")]
  outcome = reassign(market_of("a b c", people, priority: "Bo Cy Ann"))
  expect circles_in(outcome) == ["Bo claims a by priority", "Ann claims b by priority"]
  expect outcome.vacant == ["c"]
}

test "an item that its holder leaves behind goes to the first in priority" {
  people = [holder("Ann", "a", "b"), newcomer("Bo", "a"), newcomer("Cy", "a")]
  outcome = reassign(market_of("a b", people, priority: "Ann Cy Bo"))
  expect outcome.circles[1].trades
    == [Trade { circle: 1, person: "Cy", item: "a", offered_by: "Cy", right: :first_in_priority }]
}

test "the first in priority can trade their claim on a vacant item for a held one" {
  people = [newcomer("Ann", "c"), newcomer("Bo", "v"), holder("Cy", "c", "v")]
  outcome = reassign(market_of("c v", people))
  expect outcome.circles.size == 1
  expect outcome.circles[0].trades == [
    Trade { circle: 0, person: "Ann", item: "c", offered_by: "Cy", right: :holder },
    Trade { circle: 0, person: "Cy", item: "v", offered_by: "Ann", right: :first_in_priority },
  ]
}

// After the example in Abdulkadiroglu and Sonmez, "House Allocation with Existing Tenants" (1999).
test "four tenants and a newcomer share seven houses" {
  people = [
    holder("i1", "h1", "h2 h6 h5 h1 h4 h3 h7"),
    holder("i2", "h2", "h7 h1 h6 h5 h4 h3 h2"),
    holder("i3", "h3", "h2 h1 h4 h7 h3 h6 h5"),
    holder("i4", "h4", "h2 h4 h3 h6 h1 h7 h5"),
    newcomer("i5", "h4 h3 h7 h1 h2 h5 h6"),
  ]

  outcome = reassign(market_of("h1 h2 h3 h4 h5 h6 h7", people))
  expect circles_in(outcome) == [
    "i1 gets h2 from i2; i2 gets h7 through i1's priority",
    "i3 claims h1 by priority",
    "i4 keeps h4",
    "i5 claims h3 by priority",
  ]
  expect outcome.vacant == ["h5", "h6"]
}

test "a second round moves nobody, and the holdings are in the order of the people" {
  people = [
    holder("Ann", "garden", "corner garden"),
    holder("Bo", "corner", "corner"),
    holder("Cy", "attic", "corner attic"),
  ]
  outcome = reassign(market_of("attic corner garden", people, priority: "Cy Ann Bo"))
  expect circles_in(outcome) == ["Bo keeps corner", "Cy keeps attic", "Ann keeps garden"]
  expect outcome.holdings.map((name, item) => "{name}: {item}")
    == ["Ann: garden", "Bo: corner", "Cy: attic"]
}

test "a circle reads as its trades, in order" {
  people = [holder("Ann", "a", "v"), holder("Bo", "b", "a"), newcomer("Cy", "b")]
  outcome = reassign(market_of("a b v", people, priority: "Cy Bo Ann"))
  expect "{outcome.circles[0]}"
    == "Cy gets b from Bo; Bo gets a from Ann; Ann gets v through Cy's priority"
}

test "a circle of any length names all of its trades" {
  count = each(2, 3, 10, 1000)
  items = List.filled_by(count, n => "item{n}")
  priority = List.filled_by(count, n => "person{n}")
  people = List.filled_by(count, n => {
    Person { name: priority[n], holds: items[n], ranking: [items[(n + 1) % count]] }
  })

  trades = List.filled_by(count, n => {
    "person{n} gets item{(n + 1) % count} from person{(n + 1) % count}"
  })

  expect "{reassign(Market { items, people, priority }).circles[0]}" == trades.join("; ")
}

test "an item with a free place still points at its holder" {
  people = [
    holder("Ann", "early", "late"),
    holder("Bo", "late", "early"),
    newcomer("Cy", "late early"),
  ]
  outcome = reassign(market_of("early late", people, priority: "Cy Ann Bo", places: [("early", 2)]))
  expect circles_in(outcome)
    == ["Bo gets early from Ann; Ann gets late from Bo", "Cy claims early by priority"]
  expect rosters_in(outcome) == ["early: Bo, Cy (full)", "late: Ann (full)"]
}

test "an item may have very many places, or one that's spelled out" {
  people = [holder("Ann", "desk", "home"), newcomer("Bo", "desk"), newcomer("Cy", "desk home")]
  outcome = reassign(market_of("home desk", people, places: [("home", 1_000_000_000), ("desk", 1)]))
  expect circles_in(outcome)
    == ["Ann claims home by priority", "Bo claims desk by priority", "Cy claims home by priority"]
  expect "{outcome.explanations["Cy"]}" == """
    Cy claims home by priority in circle 3.
      Choice 1 went in circle 2: Bo claims desk by priority.
    """
  expect rosters_in(outcome) == ["home: Ann, Cy (999999998 free)", "desk: Bo (full)"]
}

test "priority decides among holders" {
  people = [
    holder("Ann", "early", "late"),
    holder("Bo", "early", "late"),
    holder("Cy", "late", "early"),
  ]
  outcome = reassign(market_of("early late", people, priority: "Bo Ann Cy", places: [("early", 2)]))
  expect circles_in(outcome) == ["Bo gets late from Cy; Cy gets early from Bo", "Ann keeps early"]
  expect "{outcome.explanations["Ann"]}" == """
    Ann keeps early in circle 2.
      Choice 1 went in circle 1: Bo gets late from Cy.
    """
  expect rosters_in(outcome) == ["early: Cy, Ann (full)", "late: Bo (full)"]
}

test "a free place can be had through someone's priority" {
  people = [
    holder("Ann", "early", "late"),
    holder("Bo", "early", "late"),
    newcomer("Cy", "early"),
    newcomer("Di", "late early"),
  ]
  market =
    market_of("early late", people, priority: "Cy Di Ann Bo", places: [("early", 2), ("late", 2)])
  outcome = reassign(market)
  expect circles_in(outcome) == [
    "Cy gets early from Ann; Ann gets late through Cy's priority",
    "Di claims late by priority",
    "Bo keeps early",
  ]
  expect "{outcome.explanations["Bo"]}" == """
    Bo keeps early in circle 3.
      Choice 1 filled its 2 places in circle 2: Di claims late by priority.
    """
  expect rosters_in(outcome) == ["early: Cy, Bo (full)", "late: Ann, Di (full)"]
}

test "a place that's left behind in a closed item goes to nobody" {
  people = [holder("Ann", "attic", "garden"), newcomer("Bo", "attic")]
  outcome = reassign(market_of("attic garden", people, priority: "Bo Ann", closed: "attic"))
  expect circles_in(outcome) == ["Ann claims garden by priority"]
  expect "{outcome.explanations["Bo"]}" == """
    Bo gets nothing.
      Choice 1 is closed: attic.
    """
  expect rosters_in(outcome) == ["attic: nobody (closed)", "garden: Ann (full)"]
  expect outcome.vacant.is_empty()
}

test "a rota with a closed shift" {
  people = [
    holder("Ann", "early", "night late"),
    holder("Bo", "late", "early night"),
    newcomer("Cy", "early"),
    newcomer("Di", "night early"),
  ]
  market =
    market_of("early late night", people, places: [("early", 2), ("night", 3)], closed: "night")
  outcome = reassign(market)
  expect circles_in(outcome)
    == ["Ann gets late from Bo; Bo gets early from Ann", "Cy claims early by priority"]
  expect "{outcome.explanations["Ann"]}" == """
    Ann gets late from Bo in circle 1.
      Choice 1 is closed: night.
    """
  expect "{outcome.explanations["Bo"]}" == "Bo gets early from Ann in circle 1."
  expect "{outcome.explanations["Di"]}" == """
    Di gets nothing.
      Choice 1 is closed: night.
      Choice 2 filled its 2 places in circle 2: Cy claims early by priority.
    """
  expect rosters_in(outcome)
    == ["early: Bo, Cy (full)", "late: Ann (full)", "night: nobody (closed)"]
  expect outcome.rosters[2].is_closed and outcome.rosters[2].free == 3
}

test "the holder of a closed item keeps it if they get nothing better" {
  people = [
    holder("Ann", "attic", each("garden", "garden attic", "garden attic corner")),
    holder("Bo", "garden", "attic"),
    newcomer("Cy", "attic"),
  ]
  outcome = reassign(market_of("attic corner garden", people, closed: "attic"))
  expect circles_in(outcome) == ["Bo keeps garden", "Ann keeps attic"]
  expect "{outcome.explanations["Ann"]}" == """
    Ann keeps attic in circle 2, though it's closed.
      Choice 1 went in circle 1: Bo keeps garden.
    """
  expect "{outcome.rosters[0]}" == "attic: Ann (closed)" and outcome.rosters[0].free == 0

  // Ann has filled it by now, but that isn't why Cy misses it.
  expect "{outcome.explanations["Cy"]}" == """
    Cy gets nothing.
      Choice 1 is closed: attic.
    """
}

test "each holder of a closed item keeps their own place, and can't move to another closed one" {
  people = [
    newcomer("Ann", "night"),
    holder("Bo", "night", "dusk"),
    holder("Cy", "night", "early"),
    holder("Di", "night", "night early"),
    holder("Eve", "dusk", "night"),
  ]
  market = market_of("early dusk night", people, places: [("night", 4)], closed: "night dusk")
  outcome = reassign(market)
  expect circles_in(outcome)
    == ["Bo keeps night", "Cy claims early by priority", "Di keeps night", "Eve keeps dusk"]
  expect "{outcome.rosters[2]}" == "night: Bo, Di (closed)" and outcome.rosters[2].free == 2
}

test "a holder can trade their way out of a closed item" {
  people = [holder("Ann", "attic", "corner"), holder("Bo", "corner", "garden")]
  market = market_of("attic corner garden", people, closed: "attic")
  ann_first = reassign(market)
  bo_first = reassign(Market { ..market, priority: ["Bo", "Ann"] })
  expect circles_in(ann_first) == ["Ann gets corner from Bo; Bo gets garden through Ann's priority"]
  expect circles_in(bo_first) == ["Bo claims garden by priority", "Ann claims corner by priority"]
  for outcome in [ann_first, bo_first] {
    expect rosters_in(outcome)
      == ["attic: nobody (closed)", "corner: Ann (full)", "garden: Bo (full)"]
  }
}

// The README's advice on emptying a closed item rests on this.
test "a closed item's holder gets a head start only by being put first in priority" {
  people = [holder("Ann", "attic", "garden"), holder("Bo", "corner", "garden")]
  var market = market_of("attic corner garden", people, closed: "attic")
  first = reassign(market)
  expect "{first.explanations["Ann"]}" == "Ann claims garden by priority in circle 1."
  expect "{first.explanations["Bo"]}".lines()[0] == "Bo keeps corner in circle 2."

  market.priority = ["Bo", "Ann"]
  second = reassign(market)
  expect second.holdings["Bo"] == "garden"
  expect "{second.explanations["Ann"]}".lines()[0]
    == "Ann keeps attic in circle 2, though it's closed."

  market.people[0].holds = none
  expect not reassign(market).holdings.has("Ann")
}
