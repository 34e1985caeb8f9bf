// What each person is told, both as fields and as sentences. The proofs stop short of the wording.
import circles { ClosedChoice, Explanation, Outcome, Trade, reassign }
import ./helpers { circles_in, holder, market_of, names, newcomer, rosters_in }
import ./markets { places_of, random_market }

fn explanation(person: Str, got: Trade?, missed: [Trade]) -> Explanation {
  Explanation { person, got, missed: missed.map(trade => Frozen.of(trade)) }
}

test "a missed choice is explained by the trade that took it" {
  people = [newcomer("Ann", "a b c"), holder("Bo", "b", "a"), holder("Cy", "a", "")]
  outcome = reassign(market_of("a b c", people))
  expect circles_in(outcome) == ["Cy keeps a", "Bo keeps b", "Ann claims c by priority"]

  [cy, bo, ann] = outcome.circles.map(circle => circle.trades[0]) else panic("there are three")
  expect outcome.explanations["Ann"] == explanation("Ann", got: ann, missed: [cy, bo])
  expect outcome.explanations["Bo"] == explanation("Bo", got: bo, missed: [cy])
  expect outcome.explanations["Cy"] == explanation("Cy", got: cy, missed: [])
}

test "someone who gets nothing is told where each of their choices went" {
  outcome = reassign(market_of("a b", [newcomer("Ann", "a"), newcomer("Bo", "a")]))
  expect outcome.explanations["Bo"]
    == explanation("Bo", got: none, missed: outcome.circles[0].trades)
}

test "an explanation has a line for each missed choice" {
  people = [holder("Ann", "a", ""), newcomer("Bo", "v"), newcomer("Cy", "v a")]
  outcome = reassign(market_of("a v", people))
  expect "{outcome.explanations["Ann"]}" == "Ann keeps a in circle 1."
  expect "{outcome.explanations["Cy"]}" == """
    Cy gets nothing.
      Choice 1 went in circle 2: Bo claims v by priority.
      Choice 2 went in circle 1: Ann keeps a.
    """
}

test "a missed item has one line, however many places it has" {
  people = names("Ann Bo Cy").map(name => newcomer(name, "early"))
  outcome = reassign(market_of("early", people, places: [("early", 2)]))
  expect "{outcome.explanations["Cy"]}" == """
    Cy gets nothing.
      Choice 1 filled its 2 places in circle 2: Bo claims early by priority.
    """
}

test "a miss is explained by the trade that took the last place" {
  people = [
    holder("Ann", "early", ""),
    holder("Bo", "early", ""),
    newcomer("Cy", "early"),
    newcomer("Di", "early"),
  ]
  outcome = reassign(market_of("early", people, priority: "Cy Di Bo Ann", places: [("early", 3)]))
  expect circles_in(outcome) == ["Bo keeps early", "Ann keeps early", "Cy claims early by priority"]
  expect "{outcome.explanations["Di"]}" == """
    Di gets nothing.
      Choice 1 filled its 3 places in circle 3: Cy claims early by priority.
    """
  expect rosters_in(outcome) == ["early: Bo, Ann, Cy (full)"]
}

test "choices keep their numbers" {
  people = [newcomer("Ann", "attic corner"), newcomer("Bo", "corner attic garden")]
  outcome = reassign(market_of("attic corner garden", people, closed: "attic"))
  expect circles_in(outcome) == ["Ann claims corner by priority", "Bo claims garden by priority"]
  expect "{outcome.explanations["Ann"]}" == """
    Ann claims corner by priority in circle 1.
      Choice 1 is closed: attic.
    """
  expect "{outcome.explanations["Bo"]}" == """
    Bo claims garden by priority in circle 2.
      Choice 1 went in circle 1: Ann claims corner by priority.
      Choice 2 is closed: attic.
    """
  expect outcome.explanations["Ann"].missed.is_empty()
  expect outcome.explanations["Bo"].missed.map(trade => trade.value) == outcome.circles[0].trades
  expect outcome.explanations["Bo"].closed == [ClosedChoice { position: 1, item: "attic" }]
  expect rosters_in(outcome)
    == ["attic: nobody (closed)", "corner: Ann (full)", "garden: Bo (full)"]
  expect outcome.vacant.is_empty()
}

test "every choice is closed" {
  people = [newcomer("Ann", "attic corner")]
  outcome = reassign(market_of("attic corner garden", people, closed: "attic corner"))
  expect outcome.circles.is_empty()
  expect "{outcome.explanations["Ann"]}" == """
    Ann gets nothing.
      Choice 1 is closed: attic.
      Choice 2 is closed: corner.
    """
  expect outcome.vacant == ["garden"]
}

test "a closed item below someone's own gets no line" {
  people = [holder("Ann", "attic", "corner attic den"), holder("Bo", "corner", "")]
  explanation = reassign(market_of("attic corner den", people, closed: "den")).explanations["Ann"]
  expect "{explanation}" == """
    Ann keeps attic in circle 2.
      Choice 1 went in circle 1: Bo keeps corner.
    """
  expect explanation.closed.is_empty()
}

test "a holder who ranks their closed item first is told that it's closed" {
  people = [holder("Ann", "attic", "attic garden")]
  outcome = reassign(market_of("attic garden", people, closed: "attic"))
  expect circles_in(outcome) == ["Ann keeps attic"]
  expect "{outcome.explanations["Ann"]}" == "Ann keeps attic in circle 1, though it's closed."
  expect rosters_in(outcome) == ["attic: Ann (closed)", "garden: nobody (1 free)"]
}

test "of two holders of a closed item, only the one who stays is told that it's closed" {
  people = [
    holder("Ann", "night", "early"),
    holder("Bo", "night", "early"),
    newcomer("Cy", "night"),
  ]
  market = market_of("early night", people, places: [("night", 2)], closed: "night")
  explanations = reassign(market).explanations
  expect "{explanations["Ann"]}" == "Ann claims early by priority in circle 1."
  expect "{explanations["Bo"]}" == """
    Bo keeps night in circle 2, though it's closed.
      Choice 1 went in circle 1: Ann claims early by priority.
    """
  expect "{explanations["Cy"]}" == """
    Cy gets nothing.
      Choice 1 is closed: night.
    """
  expect explanations.values().map(each => each.stays_in_closed_item) == [false, true, false]
}

test "one explanation can have a warning, a closed choice and a full shift" {
  people = [
    holder("Ann", "night", "dusk early"),
    holder("Bo", "early", ""),
    holder("Cy", "early", ""),
  ]
  market = market_of(
    "early dusk night",
    people,
    priority: "Ann Cy Bo",
    places: [("early", 2)],
    closed: "dusk night",
  )
  outcome = reassign(market)
  expect "{outcome.explanations["Ann"]}" == """
    Ann keeps night in circle 3, though it's closed.
      Choice 1 is closed: dusk.
      Choice 2 filled its 2 places in circle 2: Bo keeps early.
    """
  expect rosters_in(outcome)
    == ["early: Cy, Bo (full)", "dusk: nobody (closed)", "night: Ann (closed)"]
}

// `reassign` never makes such an explanation, but its fields are public, so a caller can.
test "an explanation whose positions don't fit prints the choices that do" {
  closed = [ClosedChoice { position: 1, item: "attic" }, ClosedChoice { position: 7, item: "den" }]
  expect "{Explanation { person: "Ann", got: none, missed: [], closed }}" == """
    Ann gets nothing.
      Choice 1 is closed: attic.
    """
}

// Returns the last trade that matches, and the number that a reader knows its circle by.
fn last_trade(outcome: Outcome, matches: fn(Trade) -> Bool) -> (Trade, Int) {
  for position, circle in reverse outcome.circles {
    if circle.trades.first_where(matches) is some(trade) { return (trade, position + 1) }
  }

  panic("there's such a trade")
}

test "an explanation says what was got, if it's closed, and where better choices went" (seed: u64) {
  market = random_market(seed, 60)
  outcome = reassign(market)
  for person in market.people {
    got = outcome.holdings.get(person.name)
    var lines: List<Text> = ["{person.name} gets nothing."]
    if got is some(item) {
      (trade, circle) =
        last_trade(outcome, each => each.person == person.name and each.item == item)
      warning = if market.closed.has(item) { ", though it's closed" } else { "" }
      lines[0] = "{trade} in circle {circle}{warning}."
    }

    for position, item in person.ranking {
      if got == item { break }
      if market.closed.has(item) {
        lines.push("  Choice {position + 1} is closed: {item}.")
        continue
      }

      (trade, circle) = last_trade(outcome, each => each.item == item)
      lines.push(match places_of(market, item) {
        1 => "  Choice {position + 1} went in circle {circle}: {trade}."
        places => "  Choice {position + 1} filled its {places} places in circle {circle}: {trade}."
      })
    }

    expect "{outcome.explanations[person.name]}" == lines.join("\n")
  }
}
