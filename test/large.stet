// Runs the package on large markets, each shaped to be hard in its own way. Work that grew with the
// square of their size would take hours. growth.py measures the same shapes at smaller sizes.
import circles { Market, Person, reassign }

type Shape =
  | one_circle
  | long_chain
  | one_wanted_item
  | all_vacant
  | one_long_ranking
  | full_rankings
  | refused_at_the_end

data WrongOutcome { shape: Shape }

fn item(number: Int) -> Text { "office {number}" }

// There are as many items as people, and the people are in order of priority.
fn market_of(count: Size, person: fn(Int) -> (Text?, List<Text>)) -> Market {
  people = List.filled_by(count, n => {
    (holds, ranking) = person(n)
    Person { name: "person {n}", holds, ranking }
  })

  Market { items: List.filled_by(count, item), priority: people.map(each => each.name), people }
}

// Makes a market whose rankings have `size` entries in all, and returns whether it ends rightly.
fn ends_rightly(shape: Shape, size: Size) -> Bool {
  match shape {
    :one_circle => {
      outcome = reassign(market_of(size, n => (item(n), [item((n + 1) % size)])))
      outcome.circles.size == 1 and outcome.circles[0].trades.size == size
    }
    // Each waits for the next, so the circles close one at a time, from the far end of a long path.
    :long_chain => {
      outcome = reassign(market_of(size, n => (item(n), [item(min(n + 1, size - 1))])))
      outcome.circles.size == size and outcome.holdings["person 0"] == item(0)
    }
    :one_wanted_item => {
      outcome = reassign(market_of(size, _ => (none, [item(0)])))
      outcome.holdings.size == 1 and outcome.vacant.size == size - 1
    }
    // Each circle needs a new first in priority.
    :all_vacant => {
      outcome = reassign(market_of(size, n => (none, [item(n)])))
      outcome.circles.size == size and outcome.vacant.is_empty()
    }
    // The search comes back to one newcomer after each circle, as everyone else keeps their item.
    :one_long_ranking => {
      outcome = reassign(market_of(size, n => {
        if n == 0 { (none, List.filled_by(size, item).reversed()) } else { (item(n), []) }
      }))

      outcome.holdings["person 0"] == item(0)
        and outcome.explanations["person 0"].missed.size == size - 1
    }
    :full_rankings => {
      rivals = size.isqrt()
      outcome = reassign(market_of(rivals, n => (item(n), List.filled_by(rivals, item))))
      outcome.explanations.values().sum(each => each.missed.size) == rivals * (rivals - 1) / 2
    }
    :refused_at_the_end => {
      var market = market_of(size, n => (item(n), [item(n)]))
      last = market.priority.pop() else panic("the market has people")
      _ = reassign(market) catch problem { return problem == :missing_from_priority(last) }
      false
    }
  }
}

fn main() {
  for shape in Shape.all {
    start = Clock.monotonic()
    size = if shape is :full_rankings { 1_000_000 } else { 300_000 }
    if not ends_rightly(shape, size) { fail WrongOutcome { shape } }
    Console.print("{shape.name}: {Clock.monotonic() - start}")
  }
}
