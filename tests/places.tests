// Markets whose items have several places, worked out by hand.
import circles { Market, Outcome, Person, reassign }
import ./markets { holder, names, newcomer }

fn rota(
  items: Str,
  take places: List<(Text, Int)>,
  take people: List<Person>,
  priority: Str,
) -> Market {
  Market { items: names(items), places: Map.of_pairs(places), people, priority: names(priority) }
}

fn circles_in(outcome: Outcome) -> List<Text> { outcome.circles.map(circle => "{circle}") }

fn rosters_in(outcome: Outcome) -> List<Text> { outcome.rosters.map(roster => "{roster}") }

fn refusal(market: Market) -> Text? {
  _ = reassign(market) catch problem { return "{problem}" }
  none
}

test "an item with a free place still points at its holder" {
  people = [
    holder("Ann", "early", "late"),
    holder("Bo", "late", "early"),
    newcomer("Cy", "late early"),
  ]
  outcome = reassign(rota("early late", [("early", 2)], people, "Cy Ann Bo"))
  expect circles_in(outcome)
    == ["Bo gets early from Ann; Ann gets late from Bo", "Cy claims early by priority"]
  expect rosters_in(outcome) == ["early: Bo, Cy (full)", "late: Ann (full)"]
}

test "an item may have very many places, or one that's spelled out" {
  people = [holder("Ann", "desk", "home"), newcomer("Bo", "desk"), newcomer("Cy", "desk home")]
  outcome = reassign(rota("home desk", [("home", 1_000_000_000), ("desk", 1)], people, "Ann Bo Cy"))
  expect circles_in(outcome)
    == ["Ann claims home by priority", "Bo claims desk by priority", "Cy claims home by priority"]
  expect "{outcome.explanations["Cy"]}" == """
    Cy claims home by priority in circle 3.
      Choice 1 went in circle 2: Bo claims desk by priority.
    """
  expect rosters_in(outcome) == ["home: Ann, Cy (999999998 free)", "desk: Bo (full)"]
}

test "the number of places has no upper limit" {
  outcome = reassign(rota("home", [("home", Int.max_value())], [newcomer("Ann", "home")], "Ann"))
  expect outcome.rosters[0].free == Int.max_value() - 1
}

test "a missed item has one line, however many places it has" {
  people = names("Ann Bo Cy").map(name => newcomer(name, "early"))
  outcome = reassign(rota("early", [("early", 2)], people, "Ann Bo Cy"))
  expect "{outcome.explanations["Cy"]}" == """
    Cy gets nothing.
      Choice 1 filled its 2 places in circle 2: Bo claims early by priority.
    """
}

test "bad places are refused in their own order, after repeated items" {
  people = [holder("Ann", "early", "")]
  early_first = rota("early", [("early", 0), ("dusk", 2)], people, "Ann")
  dusk_first = rota("early", [("dusk", 0), ("early", 0)], people, "Ann")
  expect refusal(early_first) == "early has no places"
  expect refusal(dusk_first) == "dusk is given places, but isn't among the items"
  expect refusal(rota("early", [("early", Int.min_value())], people, "Ann"))
    == "early has no places"
  for market in [early_first, dusk_first] {
    expect refusal(Market { ..market, items: names("early early") })
      == "early is listed twice among the items"
  }
}
