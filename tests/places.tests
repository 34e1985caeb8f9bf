// Markets whose items have several places, worked out by hand.
import circles { Market, Outcome, Person, reassign }
import ./helpers { circles_in, holder, market_of, names, newcomer, refusal, rosters_in }

test "an item with a free place still points at its holder" {
  people = [
    holder("Ann", "early", "late"),
    holder("Bo", "late", "early"),
    newcomer("Cy", "late early"),
  ]
  outcome = reassign(market_of("early late", people, priority: "Cy Ann Bo", places: [("early", 2)]))
  expect circles_in(outcome)
    == ["Bo gets early from Ann; Ann gets late from Bo", "Cy claims early by priority"]
  expect rosters_in(outcome) == ["early: Bo, Cy (full)", "late: Ann (full)"]
}

test "an item may have very many places, or one that's spelled out" {
  people = [holder("Ann", "desk", "home"), newcomer("Bo", "desk"), newcomer("Cy", "desk home")]
  outcome = reassign(market_of("home desk", people, places: [("home", 1_000_000_000), ("desk", 1)]))
  expect circles_in(outcome)
    == ["Ann claims home by priority", "Bo claims desk by priority", "Cy claims home by priority"]
  expect "{outcome.explanations["Cy"]}" == """
    Cy claims home by priority in circle 3.
      Choice 1 went in circle 2: Bo claims desk by priority.
    """
  expect rosters_in(outcome) == ["home: Ann, Cy (999999998 free)", "desk: Bo (full)"]
}

test "the number of places has no upper limit" {
  people = [newcomer("Ann", "home")]
  outcome = reassign(market_of("home", people, places: [("home", Int.max_value())]))
  expect outcome.rosters[0].free == Int.max_value() - 1
}

test "a missed item has one line, however many places it has" {
  people = names("Ann Bo Cy").map(name => newcomer(name, "early"))
  outcome = reassign(market_of("early", people, places: [("early", 2)]))
  expect "{outcome.explanations["Cy"]}" == """
    Cy gets nothing.
      Choice 1 filled its 2 places in circle 2: Bo claims early by priority.
    """
}

test "priority decides among holders" {
  people = [
    holder("Ann", "early", "late"),
    holder("Bo", "early", "late"),
    holder("Cy", "late", "early"),
  ]
  outcome = reassign(market_of("early late", people, priority: "Bo Ann Cy", places: [("early", 2)]))
  expect circles_in(outcome) == ["Bo gets late from Cy; Cy gets early from Bo", "Ann keeps early"]
  expect "{outcome.explanations["Ann"]}" == """
    Ann keeps early in circle 2.
      Choice 1 went in circle 1: Bo gets late from Cy.
    """
  expect rosters_in(outcome) == ["early: Cy, Ann (full)", "late: Bo (full)"]
}

test "a miss is explained by the trade that took the last place" {
  people = [
    holder("Ann", "early", ""),
    holder("Bo", "early", ""),
    newcomer("Cy", "early"),
    newcomer("Di", "early"),
  ]
  outcome = reassign(market_of("early", people, priority: "Cy Di Bo Ann", places: [("early", 3)]))
  expect circles_in(outcome) == ["Bo keeps early", "Ann keeps early", "Cy claims early by priority"]
  expect "{outcome.explanations["Di"]}" == """
    Di gets nothing.
      Choice 1 filled its 3 places in circle 3: Cy claims early by priority.
    """
  expect rosters_in(outcome) == ["early: Bo, Ann, Cy (full)"]
}

test "a place that's left behind is free" {
  people = [holder("Ann", "early", "late"), holder("Bo", "early", ""), newcomer("Cy", "early late")]
  market = market_of("early late night", people, places: [("early", 2), ("late", 2), ("night", 2)])
  outcome = reassign(market)
  expect circles_in(outcome)
    == ["Ann claims late by priority", "Bo keeps early", "Cy claims early by priority"]
  expect rosters_in(outcome)
    == ["early: Bo, Cy (full)", "late: Ann (1 free)", "night: nobody (2 free)"]
  expect outcome.vacant == ["night"]
}

test "a free place can be had through someone's priority" {
  people = [
    holder("Ann", "early", "late"),
    holder("Bo", "early", "late"),
    newcomer("Cy", "early"),
    newcomer("Di", "late early"),
  ]
  market =
    market_of("early late", people, priority: "Cy Di Ann Bo", places: [("early", 2), ("late", 2)])
  outcome = reassign(market)
  expect circles_in(outcome) == [
    "Cy gets early from Ann; Ann gets late through Cy's priority",
    "Di claims late by priority",
    "Bo keeps early",
  ]
  expect "{outcome.explanations["Bo"]}" == """
    Bo keeps early in circle 3.
      Choice 1 filled its 2 places in circle 2: Di claims late by priority.
    """
  expect rosters_in(outcome) == ["early: Cy, Bo (full)", "late: Ann, Di (full)"]
}
