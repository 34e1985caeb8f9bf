// Markets whose items have several places, worked out by hand.
import circles { Market, Outcome, Person, reassign }
import ./markets { holder, names, newcomer }

fn rota(
  items: Str,
  take places: List<(Text, Int)>,
  take people: List<Person>,
  priority: Str,
) -> Market {
  Market { items: names(items), places: Map.of_pairs(places), people, priority: names(priority) }
}

fn circles_in(outcome: Outcome) -> List<Text> { outcome.circles.map(circle => "{circle}") }

fn rosters_in(outcome: Outcome) -> List<Text> { outcome.rosters.map(roster => "{roster}") }

fn refusal(market: Market) -> Text? {
  _ = reassign(market) catch problem { return "{problem}" }
  none
}

test "an item with a free place still points at its holder" {
  people = [
    holder("Ann", "early", "late"),
    holder("Bo", "late", "early"),
    newcomer("Cy", "late early"),
  ]
  outcome = reassign(rota("early late", [("early", 2)], people, "Cy Ann Bo"))
  expect circles_in(outcome)
    == ["Bo gets early from Ann; Ann gets late from Bo", "Cy claims early by priority"]
  expect rosters_in(outcome) == ["early: Bo, Cy (full)", "late: Ann (full)"]
}

test "an item may have very many places, or one that's spelled out" {
  people = [holder("Ann", "desk", "home"), newcomer("Bo", "desk"), newcomer("Cy", "desk home")]
  outcome = reassign(rota("home desk", [("home", 1_000_000_000), ("desk", 1)], people, "Ann Bo Cy"))
  expect circles_in(outcome)
    == ["Ann claims home by priority", "Bo claims desk by priority", "Cy claims home by priority"]
  expect "{outcome.explanations["Cy"]}" == """
    Cy claims home by priority in circle 3.
      Choice 1 went in circle 2: Bo claims desk by priority.
    """
  expect rosters_in(outcome) == ["home: Ann, Cy (999999998 free)", "desk: Bo (full)"]
}

test "the number of places has no upper limit" {
  outcome = reassign(rota("home", [("home", Int.max_value())], [newcomer("Ann", "home")], "Ann"))
  expect outcome.rosters[0].free == Int.max_value() - 1
}

test "a missed item has one line, however many places it has" {
  people = names("Ann Bo Cy").map(name => newcomer(name, "early"))
  outcome = reassign(rota("early", [("early", 2)], people, "Ann Bo Cy"))
  expect "{outcome.explanations["Cy"]}" == """
    Cy gets nothing.
      Choice 1 filled its 2 places in circle 2: Bo claims early by priority.
    """
}

test "bad places are refused in their own order, after repeated items" {
  people = [holder("Ann", "early", "")]
  early_first = rota("early", [("early", 0), ("dusk", 2)], people, "Ann")
  dusk_first = rota("early", [("dusk", 0), ("early", 0)], people, "Ann")
  expect refusal(early_first) == "early has no places"
  expect refusal(dusk_first) == "dusk is given places, but isn't among the items"
  expect refusal(rota("early", [("early", Int.min_value())], people, "Ann"))
    == "early has no places"
  for market in [early_first, dusk_first] {
    expect refusal(Market { ..market, items: names("early early") })
      == "early is listed twice among the items"
  }
}

test "priority decides among holders" {
  people = [
    holder("Ann", "early", "late"),
    holder("Bo", "early", "late"),
    holder("Cy", "late", "early"),
  ]
  outcome = reassign(rota("early late", [("early", 2)], people, "Bo Ann Cy"))
  expect circles_in(outcome) == ["Bo gets late from Cy; Cy gets early from Bo", "Ann keeps early"]
  expect "{outcome.explanations["Ann"]}" == """
    Ann keeps early in circle 2.
      Choice 1 went in circle 1: Bo gets late from Cy.
    """
  expect rosters_in(outcome) == ["early: Cy, Ann (full)", "late: Bo (full)"]
}

test "a miss is explained by the trade that took the last place" {
  people = [
    holder("Ann", "early", ""),
    holder("Bo", "early", ""),
    newcomer("Cy", "early"),
    newcomer("Di", "early"),
  ]
  outcome = reassign(rota("early", [("early", 3)], people, "Cy Di Bo Ann"))
  expect circles_in(outcome) == ["Bo keeps early", "Ann keeps early", "Cy claims early by priority"]
  expect "{outcome.explanations["Di"]}" == """
    Di gets nothing.
      Choice 1 filled its 3 places in circle 3: Cy claims early by priority.
    """
  expect rosters_in(outcome) == ["early: Bo, Ann, Cy (full)"]
}

test "a place that's left behind is free" {
  people = [holder("Ann", "early", "late"), holder("Bo", "early", ""), newcomer("Cy", "early late")]
  market = rota("early late night", [("early", 2), ("late", 2), ("night", 2)], people, "Ann Bo Cy")
  outcome = reassign(market)
  expect circles_in(outcome)
    == ["Ann claims late by priority", "Bo keeps early", "Cy claims early by priority"]
  expect rosters_in(outcome)
    == ["early: Bo, Cy (full)", "late: Ann (1 free)", "night: nobody (2 free)"]
  expect outcome.vacant == ["night"]
}

test "a free place can be had through someone's priority" {
  people = [
    holder("Ann", "early", "late"),
    holder("Bo", "early", "late"),
    newcomer("Cy", "early"),
    newcomer("Di", "late early"),
  ]
  outcome = reassign(rota("early late", [("early", 2), ("late", 2)], people, "Cy Di Ann Bo"))
  expect circles_in(outcome) == [
    "Cy gets early from Ann; Ann gets late through Cy's priority",
    "Di claims late by priority",
    "Bo keeps early",
  ]
  expect "{outcome.explanations["Bo"]}" == """
    Bo keeps early in circle 3.
      Choice 1 filled its 2 places in circle 2: Di claims late by priority.
    """
  expect rosters_in(outcome) == ["early: Cy, Bo (full)", "late: Ann, Di (full)"]
}

test "the first holder too many is refused, in the order of the people" {
  people = names("Ann Bo Cy Di").map(name => holder(name, "early", ""))
  expect refusal(rota("early", [("early", 2)], people, "Di Cy Bo Ann"))
    == "Cy holds early, whose 2 places are already held"
  expect refusal(rota("early", [("early", 1)], people, "Di Cy Bo Ann"))
    == "early is held by both Ann and Bo"
  expect refusal(rota("early", [("early", 4)], people, "Di Cy Bo Ann")) is none
}
