// Markets with closed items, worked out by hand.
import circles { ClosedChoice, Market, Outcome, Person, reassign }
import ./helpers { circles_in, holder, market_of, names, newcomer, refusal, rosters_in }

test "choices keep their numbers" {
  people = [newcomer("Ann", "attic corner"), newcomer("Bo", "corner attic garden")]
  outcome = reassign(market_of("attic corner garden", people, closed: "attic"))
  expect circles_in(outcome) == ["Ann claims corner by priority", "Bo claims garden by priority"]
  expect "{outcome.explanations["Ann"]}" == """
    Ann claims corner by priority in circle 1.
      Choice 1 is closed: attic.
    """
  expect "{outcome.explanations["Bo"]}" == """
    Bo claims garden by priority in circle 2.
      Choice 1 went in circle 1: Ann claims corner by priority.
      Choice 2 is closed: attic.
    """
  expect outcome.explanations["Ann"].missed.is_empty()
  expect outcome.explanations["Bo"].missed.map(trade => trade.value) == outcome.circles[0].trades
  expect outcome.explanations["Bo"].closed == [ClosedChoice { position: 1, item: "attic" }]
  expect rosters_in(outcome)
    == ["attic: nobody (closed)", "corner: Ann (full)", "garden: Bo (full)"]
  expect outcome.vacant.is_empty()
}

test "every choice is closed" {
  people = [newcomer("Ann", "attic corner")]
  outcome = reassign(market_of("attic corner garden", people, closed: "attic corner"))
  expect outcome.circles.is_empty()
  expect "{outcome.explanations["Ann"]}" == """
    Ann gets nothing.
      Choice 1 is closed: attic.
      Choice 2 is closed: corner.
    """
  expect outcome.vacant == ["garden"]
}

test "a place that's left behind in a closed item goes to nobody" {
  people = [holder("Ann", "attic", "garden"), newcomer("Bo", "attic")]
  outcome = reassign(market_of("attic garden", people, priority: "Bo Ann", closed: "attic"))
  expect circles_in(outcome) == ["Ann claims garden by priority"]
  expect "{outcome.explanations["Bo"]}" == """
    Bo gets nothing.
      Choice 1 is closed: attic.
    """
  expect rosters_in(outcome) == ["attic: nobody (closed)", "garden: Ann (full)"]
  expect outcome.vacant.is_empty()
}

test "a rota with a closed shift" {
  people = [
    holder("Ann", "early", "night late"),
    holder("Bo", "late", "early night"),
    newcomer("Cy", "early"),
    newcomer("Di", "night early"),
  ]
  market =
    market_of("early late night", people, places: [("early", 2), ("night", 3)], closed: "night")
  outcome = reassign(market)
  expect circles_in(outcome)
    == ["Ann gets late from Bo; Bo gets early from Ann", "Cy claims early by priority"]
  expect "{outcome.explanations["Ann"]}" == """
    Ann gets late from Bo in circle 1.
      Choice 1 is closed: night.
    """
  expect "{outcome.explanations["Bo"]}" == "Bo gets early from Ann in circle 1."
  expect "{outcome.explanations["Di"]}" == """
    Di gets nothing.
      Choice 1 is closed: night.
      Choice 2 filled its 2 places in circle 2: Cy claims early by priority.
    """
  expect rosters_in(outcome)
    == ["early: Bo, Cy (full)", "late: Ann (full)", "night: nobody (closed)"]
  expect outcome.rosters[2].is_closed and outcome.rosters[2].free == 3
}

test "the holder of a closed item keeps it if they get nothing better" {
  people = [
    holder("Ann", "attic", each("garden", "garden attic", "garden attic corner")),
    holder("Bo", "garden", "attic"),
    newcomer("Cy", "attic"),
  ]
  outcome = reassign(market_of("attic corner garden", people, closed: "attic"))
  expect circles_in(outcome) == ["Bo keeps garden", "Ann keeps attic"]
  expect "{outcome.explanations["Ann"]}" == """
    Ann keeps attic in circle 2, though it's closed.
      Choice 1 went in circle 1: Bo keeps garden.
    """
  expect "{outcome.rosters[0]}" == "attic: Ann (closed)" and outcome.rosters[0].free == 0

  // Ann has filled it by now, but that isn't why Cy misses it.
  expect "{outcome.explanations["Cy"]}" == """
    Cy gets nothing.
      Choice 1 is closed: attic.
    """
}

test "each holder of a closed item keeps their own place, and can't move to another closed one" {
  people = [
    newcomer("Ann", "night"),
    holder("Bo", "night", "dusk"),
    holder("Cy", "night", "early"),
    holder("Di", "night", "night early"),
    holder("Eve", "dusk", "night"),
  ]
  market = market_of("early dusk night", people, places: [("night", 4)], closed: "night dusk")
  outcome = reassign(market)
  expect circles_in(outcome)
    == ["Bo keeps night", "Cy claims early by priority", "Di keeps night", "Eve keeps dusk"]
  expect "{outcome.rosters[2]}" == "night: Bo, Di (closed)" and outcome.rosters[2].free == 2
}

test "a holder who ranks their closed item first is told that it's closed" {
  people = [holder("Ann", "attic", "attic garden")]
  outcome = reassign(market_of("attic garden", people, closed: "attic"))
  expect circles_in(outcome) == ["Ann keeps attic"]
  expect "{outcome.explanations["Ann"]}" == "Ann keeps attic in circle 1, though it's closed."
  expect rosters_in(outcome) == ["attic: Ann (closed)", "garden: nobody (1 free)"]
}

test "of two holders of a closed item, only the one who stays is told that it's closed" {
  people = [
    holder("Ann", "night", "early"),
    holder("Bo", "night", "early"),
    newcomer("Cy", "night"),
  ]
  market = market_of("early night", people, places: [("night", 2)], closed: "night")
  explanations = reassign(market).explanations
  expect "{explanations["Ann"]}" == "Ann claims early by priority in circle 1."
  expect "{explanations["Bo"]}" == """
    Bo keeps night in circle 2, though it's closed.
      Choice 1 went in circle 1: Ann claims early by priority.
    """
  expect "{explanations["Cy"]}" == """
    Cy gets nothing.
      Choice 1 is closed: night.
    """
  expect explanations.values().map(each => each.stays_in_closed_item) == [false, true, false]
}

// The README's advice on emptying a closed item rests on this.
test "a closed item's holder gets a head start only by being put first in priority" {
  people = [holder("Ann", "attic", "garden"), holder("Bo", "corner", "garden")]
  var market = market_of("attic corner garden", people, closed: "attic")
  first = reassign(market)
  expect "{first.explanations["Ann"]}" == "Ann claims garden by priority in circle 1."
  expect "{first.explanations["Bo"]}".lines()[0] == "Bo keeps corner in circle 2."

  market.priority = ["Bo", "Ann"]
  second = reassign(market)
  expect second.holdings["Bo"] == "garden"
  expect "{second.explanations["Ann"]}".lines()[0]
    == "Ann keeps attic in circle 2, though it's closed."

  market.people[0].holds = none
  expect not reassign(market).holdings.has("Ann")
}

test "a closed item below someone's own gets no line" {
  people = [holder("Ann", "attic", "corner attic den"), holder("Bo", "corner", "")]
  explanation = reassign(market_of("attic corner den", people, closed: "den")).explanations["Ann"]
  expect "{explanation}" == """
    Ann keeps attic in circle 2.
      Choice 1 went in circle 1: Bo keeps corner.
    """
  expect explanation.closed.is_empty()
}

test "a holder can trade their way out of a closed item" {
  people = [holder("Ann", "attic", "corner"), holder("Bo", "corner", "garden")]
  market = market_of("attic corner garden", people, closed: "attic")
  ann_first = reassign(market)
  bo_first = reassign(Market { ..market, priority: ["Bo", "Ann"] })
  expect circles_in(ann_first) == ["Ann gets corner from Bo; Bo gets garden through Ann's priority"]
  expect circles_in(bo_first) == ["Bo claims garden by priority", "Ann claims corner by priority"]
  for outcome in [ann_first, bo_first] {
    expect rosters_in(outcome)
      == ["attic: nobody (closed)", "corner: Ann (full)", "garden: Bo (full)"]
  }
}

test "one explanation can have a warning, a closed choice and a full shift" {
  people = [
    holder("Ann", "night", "dusk early"),
    holder("Bo", "early", ""),
    holder("Cy", "early", ""),
  ]
  market = market_of(
    "early dusk night",
    people,
    priority: "Ann Cy Bo",
    places: [("early", 2)],
    closed: "dusk night",
  )
  outcome = reassign(market)
  expect "{outcome.explanations["Ann"]}" == """
    Ann keeps night in circle 3, though it's closed.
      Choice 1 is closed: dusk.
      Choice 2 filled its 2 places in circle 2: Bo keeps early.
    """
  expect rosters_in(outcome)
    == ["early: Cy, Bo (full)", "dusk: nobody (closed)", "night: Ann (closed)"]
}

test "a rota with nobody on it still has its rosters" {
  market = market_of("early night", [], places: [("early", 3), ("night", 2)], closed: "night")
  outcome = reassign(market)
  expect outcome.circles.is_empty() and outcome.holdings.is_empty()
  expect outcome.explanations.is_empty() and outcome.vacant == ["early"]
  expect rosters_in(outcome) == ["early: nobody (3 free)", "night: nobody (closed)"]
  expect outcome.rosters[1].free == 2
}
