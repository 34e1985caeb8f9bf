// Who's listed for each item, and how many of its places are free.
import circles { Roster, reassign }
import ./helpers { circles_in, holder, market_of, newcomer, rosters_in }

test "each item has a roster, in the market's order" {
  people = [holder("Ann", "a", "b"), newcomer("Bo", "c")]
  expect reassign(market_of("c a b", people)).rosters == [
    Roster { item: "c", people: ["Bo"], free: 0 },
    Roster { item: "a", people: [], free: 1 },
    Roster { item: "b", people: ["Ann"], free: 0 },
  ]
}

test "a place that's left behind is free" {
  people = [holder("Ann", "early", "late"), holder("Bo", "early", ""), newcomer("Cy", "early late")]
  market = market_of("early late night", people, places: [("early", 2), ("late", 2), ("night", 2)])
  outcome = reassign(market)
  expect circles_in(outcome)
    == ["Ann claims late by priority", "Bo keeps early", "Cy claims early by priority"]
  expect rosters_in(outcome)
    == ["early: Bo, Cy (full)", "late: Ann (1 free)", "night: nobody (2 free)"]
  expect outcome.vacant == ["night"]
}

test "the number of places has no upper limit" {
  people = [newcomer("Ann", "home")]
  outcome = reassign(market_of("home", people, places: [("home", Int.max_value())]))
  expect outcome.rosters[0].free == Int.max_value() - 1
}

test "a rota with nobody on it still has its rosters" {
  market = market_of("early night", [], places: [("early", 3), ("night", 2)], closed: "night")
  outcome = reassign(market)
  expect outcome.circles.is_empty() and outcome.holdings.is_empty()
  expect outcome.explanations.is_empty() and outcome.vacant == ["early"]
  expect rosters_in(outcome) == ["early: nobody (3 free)", "night: nobody (closed)"]
  expect outcome.rosters[1].free == 2
}

fn roster_line(item: Str, take people: List<Text>, free: Int) -> Text {
  "{Roster { item, people, free }}"
}

expect roster_line("early", ["Bo", "Cy"], 0) == "early: Bo, Cy (full)"
expect roster_line("late", ["Ann"], 1) == "late: Ann (1 free)"
expect roster_line("night", [], 2) == "night: nobody (2 free)"

// Someone whose name is empty is still somebody.
expect roster_line("night", [""], 1) == "night:  (1 free)"
