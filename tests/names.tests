// Names that could break a sentence's line, or pass for another line.
import circles { Market, Person, reassign }

// The people are newcomers, in order of priority.
fn market_of(take items: List<Text>, rankings: [(Text, List<Text>)]) -> Market {
  people = rankings.map(((name, ranking)) => Person { name, ranking })
  Market { items, priority: people.map(person => person.name), people }
}

fn bo_ranking(item: Str) -> Market { market_of(["attic"], [("Ann", ["attic"]), ("Bo", [item])]) }

fn refusal(market: Market) -> Text? {
  _ = reassign(market) catch problem { return "{problem}" }
  none
}

test "a ranking can't make a refusal blame someone else" {
  entry = "attic twice\nAnn ranks dusk"
  expect reassign(bo_ranking(entry)) fails :ranks_unknown_item("Bo", "attic twice\nAnn ranks dusk")
  expect refusal(bo_ranking(entry))
    == `Bo ranks attic twice\nAnn ranks dusk, which isn't among the items`
}

test "a refusal shows the characters that can't be seen" {
  expect refusal(bo_ranking("attic\r")) == `Bo ranks attic\r, which isn't among the items`
  expect refusal(bo_ranking("\u{1b}[2Kattic\u{2028}\u{0}\u{85}"))
    == `Bo ranks \u{1b}[2Kattic\u{2028}\u{0}\u{85}, which isn't among the items`
}

test "a name can't add a line to someone else's explanation" {
  name = "Ann\n  Choice 2 is closed: den"
  outcome = reassign(market_of(["attic"], [(name, ["attic"]), ("Bo", ["attic"])]))
  expect "{outcome.explanations["Bo"]}".lines() == [
    "Bo gets nothing.",
    `  Choice 1 went in circle 1: Ann\n  Choice 2 is closed: den claims attic by priority.`,
  ]
  expect "{outcome.rosters[0]}" == `attic: Ann\n  Choice 2 is closed: den (full)`
  expect outcome.holdings.get(name) == "attic"
}

test "an item's name is printed with codes too" {
  var market = market_of(["old\twing", "café"], [("Zoë", ["old\twing", "café"])])
  market.closed.add("old\twing")
  outcome = reassign(market)
  expect "{outcome.explanations["Zoë"]}".lines()
    == ["Zoë claims café by priority in circle 1.", `  Choice 1 is closed: old\twing.`]
  expect outcome.rosters.map(roster => "{roster}")
    == [`old\twing: nobody (closed)`, "café: Zoë (full)"]
}

test "two names that print alike are still two" {
  outcome = reassign(market_of(["a\nb", `a\nb`], [("Bo", [`a\nb`])]))
  expect outcome.rosters.map(roster => "{roster}") == [`a\nb: nobody (1 free)`, `a\nb: Bo (full)`]
  expect outcome.vacant == ["a\nb"]
}
