// Runs the package on large markets, each shaped to be hard in its own way. Work that grew with the
// square of their size would take hours. growth.py measures the same shapes at smaller sizes.
import circles { Market, Person, reassign }

type Shape =
  | one_circle
  | long_chain
  | one_wanted_item
  | all_vacant
  | one_long_ranking
  | full_rankings
  | refused_at_the_end
  | all_hold_one_item
  | all_want_one_item
  | two_shifts_swap
  | one_holder_too_many
  | half_are_closed
  | all_hold_a_closed_item

data WrongOutcome { shape: Shape }

fn item(number: Int) -> Text { "office {number}" }

// There are as many items as people, and the people are in order of priority.
fn market_of(count: Size, person: fn(Int) -> (Text?, List<Text>)) -> Market {
  people = List.filled_by(count, n => {
    (holds, ranking) = person(n)
    Person { name: "person {n}", holds, ranking }
  })

  Market { items: List.filled_by(count, item), priority: people.map(each => each.name), people }
}

// Gives each of the first two items this many places.
fn with_places(places: Int, take market: Market) -> Market {
  market.places = Map.of_pairs([(item(0), places), (item(1), places)])
  market
}

// Makes a market whose rankings have `size` entries in all.
fn Shape.market(self, size: Size) -> Market {
  match self {
    :one_circle => market_of(size, n => (item(n), [item((n + 1) % size)]))
    // Each waits for the next, so the circles trade one at a time, from the far end of a long path.
    :long_chain => market_of(size, n => (item(n), [item(min(n + 1, size - 1))]))
    :one_wanted_item => market_of(size, _ => (none, [item(0)]))
    // Each circle needs a new first in priority.
    :all_vacant => market_of(size, n => (none, [item(n)]))
    // The search comes back to one newcomer after each circle, as everyone else keeps their item.
    :one_long_ranking => market_of(size, n => {
      if n == 0 { (none, List.filled_by(size, item).reversed()) } else { (item(n), []) }
    })
    :full_rankings => market_of(size.isqrt(), n => (item(n), List.filled_by(size.isqrt(), item)))
    :refused_at_the_end => {
      var market = market_of(size, n => (item(n), [item(n)]))
      _ = market.priority.pop()
      market
    }
    // A newcomer waits for each holder in turn, and the item has to find its next one each time.
    :all_hold_one_item =>
      with_places(size, market_of(size, n => (if n == 0 { none } else { item(0) }, [item(0)])))
    :all_want_one_item => with_places(size / 2, market_of(size, _ => (none, [item(0)])))
    :two_shifts_swap =>
      with_places(size / 2, market_of(size, n => (item(n % 2), [item(1 - n % 2)])))
    :one_holder_too_many => with_places(size - 1, market_of(size, _ => (item(0), [item(1)])))
    // Each explanation has closed choices between its trades.
    :half_are_closed => {
      rivals = size.isqrt()
      var market = market_of(rivals, n => (item(n), List.filled_by(rivals, item)))
      market.closed = Set.of(List.filled_by(rivals / 2, n => item(2 * n)))
      market
    }
    // Half of them get out, and the rest stay.
    :all_hold_a_closed_item => {
      var market = with_places(size, market_of(size, _ => (item(0), [item(1)])))
      market.places[item(1)] = size / 2
      market.closed.add(item(0))
      market
    }
  }
}

fn ends_rightly(shape: Shape, size: Size) -> Bool {
  outcome = reassign(shape.market(size)) catch problem {
    if shape is :one_holder_too_many {
      return problem == :too_many_holders("person {size - 1}", item(0), size - 1)
    }

    return shape is :refused_at_the_end and problem == :missing_from_priority("person {size - 1}")
  }

  match shape {
    :one_circle => outcome.circles.size == 1 and outcome.circles[0].trades.size == size
    :long_chain => outcome.circles.size == size and outcome.holdings["person 0"] == item(0)
    :one_wanted_item => outcome.holdings.size == 1 and outcome.vacant.size == size - 1
    :all_vacant => outcome.circles.size == size and outcome.vacant.is_empty()
    :one_long_ranking => outcome.holdings["person 0"] == item(0)
      and outcome.explanations["person 0"].missed.size == size - 1
    :full_rankings => {
      rivals = size.isqrt()
      outcome.explanations.values().sum(each => each.missed.size) == rivals * (rivals - 1) / 2
    }
    :all_hold_one_item =>
      outcome.rosters[0].free == 0 and outcome.rosters[0].people[size - 1] == "person 0"
    :all_want_one_item => outcome.rosters[0].people.size == size / 2
      and outcome.explanations.values().sum(each => each.missed.size) == size / 2
    :two_shifts_swap => outcome.circles.size == size / 2 and outcome.holdings["person 0"] == item(1)
    :half_are_closed => {
      rivals = size.isqrt()
      last = outcome.explanations["person {rivals - 1}"]
      last.closed.size == rivals / 2 and "{last}".lines().size == rivals
    }
    :all_hold_a_closed_item =>
      outcome.rosters[0].people.size == size / 2 and outcome.holdings["person 0"] == item(1)
    :refused_at_the_end | :one_holder_too_many => false
  }
}

// Makes one name longer wherever a market has it, and returns how many bytes that added.
fn lengthen(edit market: Market, name: Str, padding: Str) -> Int {
  var added = 0
  for edit each in market.items { added += pad_if_same(edit each, name, padding) }
  for edit each in market.priority { added += pad_if_same(edit each, name, padding) }
  market.places = Map.of_pairs(market.places.map((key, places) => {
    var padded = copy key
    added += pad_if_same(edit padded, name, padding)
    (padded, places)
  }))

  var closed = market.closed.keys()
  for edit each in closed { added += pad_if_same(edit each, name, padding) }
  market.closed = Set.of(closed)

  for edit person in market.people {
    added += pad_if_same(edit person.name, name, padding)
    if edit person.holds is some(held) { added += pad_if_same(edit held, name, padding) }
    for edit each in person.ranking { added += pad_if_same(edit each, name, padding) }
  }

  added
}

fn pad_if_same(edit text: Text, name: Str, padding: Str) -> Size {
  if text != name { return 0 }
  text.add(padding)
  padding.size
}

// Reassigns a market in which one name has `extra` more bytes, and returns how many more the whole
// market has. Only growth.py calls it.
pub fn reassign_with_long_name(shape: Shape, size: Size, name: Str, extra: Size) -> Int {
  var market = shape.market(size)
  added = lengthen(edit market, name, "x".repeat(extra))
  _ = reassign(market) catch problem {
    if shape is not :refused_at_the_end and shape is not :one_holder_too_many { fail problem }
  }

  added
}

// Gives two people an item with this many places, and returns how many are left. Only growth.py
// calls it.
pub fn free_after_two(places: Int) -> Int {
  reassign(with_places(places, market_of(2, n => (item(n), [item(0)])))).rosters[0].free
}

fn main() {
  for shape in Shape.all {
    start = Clock.monotonic()
    size = if shape is :full_rankings | :half_are_closed { 1_000_000 } else { 300_000 }
    if not ends_rightly(shape, size) { fail WrongOutcome { shape } }
    Console.print("{shape.name}: {Clock.monotonic() - start}")
  }
}
