// Markets that were worked out by hand.
import circles { Explanation, Market, Outcome, Person, Roster, Trade, reassign }
import ./helpers { circles_in, holder, market_of, names, newcomer, refusal, rosters_in }

fn explanation(person: Str, got: Trade?, missed: [Trade]) -> Explanation {
  Explanation { person, got, missed: missed.map(trade => Frozen.of(trade)) }
}

expect reassign(market_of("", [])).circles.is_empty()
expect reassign(market_of("a b", [])).vacant == ["a", "b"]
expect reassign(market_of("", [newcomer("Ann", "")])).holdings.is_empty()

test "three people trade where no two would swap" {
  people = [holder("Ann", "a", "b"), holder("Bo", "b", "c"), holder("Cy", "c", "a")]
  outcome = reassign(market_of("a b c", people))
  expect circles_in(outcome) == ["Ann gets b from Bo; Bo gets c from Cy; Cy gets a from Ann"]
  expect outcome.holdings == Map.of_pairs([("Ann", "b"), ("Bo", "c"), ("Cy", "a")])
  expect outcome.vacant.is_empty()
}

test "priority can't take an item from its holder" {
  outcome = reassign(market_of("a", [newcomer("Ann", "a"), holder("Bo", "a", "")]))
  expect circles_in(outcome) == ["Bo keeps a"]
  expect not outcome.holdings.has("Ann")
}

test "a holder who misses all that they listed keeps their item" {
  outcome = reassign(market_of("a b c", [holder("Ann", "a", "b"), holder("Bo", "b", "b c")]))
  expect circles_in(outcome) == ["Bo keeps b", "Ann keeps a"]
  expect outcome.vacant == ["c"]
}

test "newcomers claim vacant items in order of priority, and only ones that they listed" {
  people = [newcomer("Ann", "a b"), newcomer("Bo", "a b"), newcomer("Cy", "a")]
  outcome = reassign(market_of("a b c", people, priority: "Bo Cy Ann"))
  expect circles_in(outcome) == ["Bo claims a by priority", "Ann claims b by priority"]
  expect outcome.vacant == ["c"]
}

test "an item that its holder leaves behind goes to the first in priority" {
  people = [holder("Ann", "a", "b"), newcomer("Bo", "a"), newcomer("Cy", "a")]
  outcome = reassign(market_of("a b", people, priority: "Ann Cy Bo"))
  expect outcome.circles[1].trades
    == [Trade { circle: 1, person: "Cy", item: "a", offered_by: "Cy", right: :first_in_priority }]
}

test "the first in priority can trade their claim on a vacant item for a held one" {
  people = [newcomer("Ann", "c"), newcomer("Bo", "v"), holder("Cy", "c", "v")]
  outcome = reassign(market_of("c v", people))
  expect outcome.circles.size == 1
  expect outcome.circles[0].trades == [
    Trade { circle: 0, person: "Ann", item: "c", offered_by: "Cy", right: :holder },
    Trade { circle: 0, person: "Cy", item: "v", offered_by: "Ann", right: :first_in_priority },
  ]
}

// After the example in Abdulkadiroglu and Sonmez, "House Allocation with Existing Tenants" (1999).
test "four tenants and a newcomer share seven houses" {
  people = [
    holder("i1", "h1", "h2 h6 h5 h1 h4 h3 h7"),
    holder("i2", "h2", "h7 h1 h6 h5 h4 h3 h2"),
    holder("i3", "h3", "h2 h1 h4 h7 h3 h6 h5"),
    holder("i4", "h4", "h2 h4 h3 h6 h1 h7 h5"),
    newcomer("i5", "h4 h3 h7 h1 h2 h5 h6"),
  ]

  outcome = reassign(market_of("h1 h2 h3 h4 h5 h6 h7", people))
  expect circles_in(outcome) == [
    "i1 gets h2 from i2; i2 gets h7 through i1's priority",
    "i3 claims h1 by priority",
    "i4 keeps h4",
    "i5 claims h3 by priority",
  ]
  expect outcome.vacant == ["h5", "h6"]
}

test "a missed choice is explained by the trade that took it" {
  people = [newcomer("Ann", "a b c"), holder("Bo", "b", "a"), holder("Cy", "a", "")]
  outcome = reassign(market_of("a b c", people))
  expect circles_in(outcome) == ["Cy keeps a", "Bo keeps b", "Ann claims c by priority"]

  [cy, bo, ann] = outcome.circles.map(circle => circle.trades[0]) else panic("there are three")
  expect outcome.explanations["Ann"] == explanation("Ann", got: ann, missed: [cy, bo])
  expect outcome.explanations["Bo"] == explanation("Bo", got: bo, missed: [cy])
  expect outcome.explanations["Cy"] == explanation("Cy", got: cy, missed: [])
}

test "someone who gets nothing is told where each of their choices went" {
  outcome = reassign(market_of("a b", [newcomer("Ann", "a"), newcomer("Bo", "a")]))
  expect outcome.explanations["Bo"]
    == explanation("Bo", got: none, missed: outcome.circles[0].trades)
}

test "a circle reads as its trades, in order" {
  people = [holder("Ann", "a", "v"), holder("Bo", "b", "a"), newcomer("Cy", "b")]
  outcome = reassign(market_of("a b v", people, priority: "Cy Bo Ann"))
  expect "{outcome.circles[0]}"
    == "Cy gets b from Bo; Bo gets a from Ann; Ann gets v through Cy's priority"
}

test "an explanation has a line for each missed choice" {
  people = [holder("Ann", "a", ""), newcomer("Bo", "v"), newcomer("Cy", "v a")]
  outcome = reassign(market_of("a v", people))
  expect "{outcome.explanations["Ann"]}" == "Ann keeps a in circle 1."
  expect "{outcome.explanations["Cy"]}" == """
    Cy gets nothing.
      Choice 1 went in circle 2: Bo claims v by priority.
      Choice 2 went in circle 1: Ann keeps a.
    """
}

test "each item has a roster, in the market's order" {
  people = [holder("Ann", "a", "b"), newcomer("Bo", "c")]
  expect reassign(market_of("c a b", people)).rosters == [
    Roster { item: "c", people: ["Bo"], free: 0 },
    Roster { item: "a", people: [], free: 1 },
    Roster { item: "b", people: ["Ann"], free: 0 },
  ]
}

test "a second round moves nobody, and the holdings are in the order of the people" {
  people = [
    holder("Ann", "garden", "corner garden"),
    holder("Bo", "corner", "corner"),
    holder("Cy", "attic", "corner attic"),
  ]
  outcome = reassign(market_of("attic corner garden", people, priority: "Cy Ann Bo"))
  expect circles_in(outcome) == ["Bo keeps corner", "Cy keeps attic", "Ann keeps garden"]
  expect outcome.holdings.map((name, item) => "{name}: {item}")
    == ["Ann: garden", "Bo: corner", "Cy: attic"]
}
