// The proofs stop at the outcome's value, but people read its sentences. These check that the
// sentences tell all of it, however long a circle or a list of missed choices is.
import circles { ClosedChoice, Explanation, Market, Outcome, Person, Roster, Trade, reassign }
import ./markets { places_of, random_market }

// Returns the last trade that matches, and the number that a reader knows its circle by.
fn last_trade(outcome: Outcome, matches: fn(Trade) -> Bool) -> (Trade, Int) {
  for position, circle in reverse outcome.circles {
    if circle.trades.first_where(matches) is some(trade) { return (trade, position + 1) }
  }

  panic("there's such a trade")
}

test "an explanation says what was got, if it's closed, and where better choices went" (seed: u64) {
  market = random_market(seed, 60)
  outcome = reassign(market)
  for person in market.people {
    got = outcome.holdings.get(person.name)
    var lines: List<Text> = ["{person.name} gets nothing."]
    if got is some(item) {
      (trade, circle) =
        last_trade(outcome, each => each.person == person.name and each.item == item)
      warning = if market.closed.has(item) { ", though it's closed" } else { "" }
      lines[0] = "{trade} in circle {circle}{warning}."
    }

    for place, item in person.ranking {
      if got == item { break }
      if market.closed.has(item) {
        lines.push("  Choice {place + 1} is closed: {item}.")
        continue
      }

      (trade, circle) = last_trade(outcome, each => each.item == item)
      lines.push(match places_of(market, item) {
        1 => "  Choice {place + 1} went in circle {circle}: {trade}."
        places => "  Choice {place + 1} filled its {places} places in circle {circle}: {trade}."
      })
    }

    expect "{outcome.explanations[person.name]}" == lines.join("\n")
  }
}

test "a circle of any length names all of its trades" {
  count = each(2, 3, 10, 1000)
  items = List.filled_by(count, n => "item{n}")
  priority = List.filled_by(count, n => "person{n}")
  people = List.filled_by(count, n => {
    Person { name: priority[n], holds: items[n], ranking: [items[(n + 1) % count]] }
  })

  trades = List.filled_by(count, n => {
    "person{n} gets item{(n + 1) % count} from person{(n + 1) % count}"
  })

  expect "{reassign(Market { items, people, priority }).circles[0]}" == trades.join("; ")
}

fn roster_line(item: Str, take people: List<Text>, free: Int) -> Text {
  "{Roster { item, people, free }}"
}

expect roster_line("early", ["Bo", "Cy"], 0) == "early: Bo, Cy (full)"
expect roster_line("late", ["Ann"], 1) == "late: Ann (1 free)"
expect roster_line("night", [], 2) == "night: nobody (2 free)"

// Someone whose name is empty is still somebody.
expect roster_line("night", [""], 1) == "night:  (1 free)"

// `reassign` never makes such an explanation, but its fields are public, so a caller can.
test "an explanation whose positions don't fit prints the choices that do" {
  closed = [ClosedChoice { position: 1, item: "attic" }, ClosedChoice { position: 7, item: "den" }]
  expect "{Explanation { person: "Ann", got: none, missed: [], closed }}" == """
    Ann gets nothing.
      Choice 1 is closed: attic.
    """
}
