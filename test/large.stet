// Runs the package on large markets, each shaped to be hard in its own way. Work that grew with the
// square of their size would take hours.
import circles { Market, Outcome, Person }

const crowd = 300_000
const rivals = 1_000

data WrongOutcome { market: Text }

fn item(number: Int) -> Text { "office {number}" }

// There are as many items as people, and the people are in order of priority.
fn market_of(count: Size, person: fn(Int) -> (Text?, List<Text>)) -> Market {
  people = List.filled_by(count, n => {
    (holds, ranking) = person(n)
    Person { name: "person {n}", holds, ranking }
  })

  Market { items: List.filled_by(count, item), priority: people.map(each => each.name), people }
}

fn run(name: Str, market: Market, is_right: fn(Outcome) -> Bool) {
  start = Clock.monotonic()
  outcome = circles.reassign(market)
  Console.print("{name}: {Clock.monotonic() - start}")
  if not is_right(outcome) { fail WrongOutcome { market: name } }
}

fn main() {
  ring = market_of(crowd, n => (item(n), [item((n + 1) % crowd)]))
  run("one circle of everyone", ring, outcome => {
    outcome.circles.size == 1 and outcome.circles[0].trades.size == crowd
  })

  // Each waits for the next, so the circles close one at a time, from the far end of a long path.
  queue = market_of(crowd, n => (item(n), [item(min(n + 1, crowd - 1))]))
  run("a chain that never closes", queue, outcome => {
    outcome.circles.size == crowd and outcome.holdings["person 0"] == item(0)
  })

  rush = market_of(crowd, _ => (none, [item(0)]))
  run("newcomers who all want one item", rush, outcome => {
    outcome.holdings.size == 1 and outcome.vacant.size == crowd - 1
  })

  agreed = market_of(rivals, n => (item(n), List.filled_by(rivals, item)))
  run("the same full ranking from everyone", agreed, outcome => {
    outcome.explanations.values().sum(each => each.missed.size) == rivals * (rivals - 1) / 2
  })
}
