// Compares the package with a plain version, which is written from the spec's words. That one works
// in rounds: everyone points afresh, and all the resulting circles trade at once. An item is in
// `items` once for each place that it has left.
import circles { Market, Person, Roster, reassign }
import ./markets {
  all_places, each_small_market, each_small_market_with_closing, places_of, random_market,
  random_market_with, without_one,
}

// Who got what, and who it pointed at.
data Deal { item: Text, offered_by: Text }

fn favorite(person: Person, items: [Text]) -> Text? {
  if person.ranking.first_where(item => items.has(item)) is some(item) { return item }
  person.holds
}

// Returns the people in order of priority, with closed items struck from their rankings by hand.
// Their own item is left in, since a holder can always stay.
fn lined_up(market: Market) -> List<Person> {
  var people = market.people.sorted_by(person => market.priority.find(person.name) else 0)
  for edit person in people {
    own = copy person.holds
    person.ranking.retain(item => own == item or not market.closed.has(item))
  }

  people
}

// Returns what each person points at. The people are in order of priority.
fn pointers(people: [Person], items: [Text], closed: Set<Text>) -> Map<Text, Deal> {
  Map.of(people, person => {
    item = favorite(person, items) else panic("those with no favorite have left")

    // A closed item is out of the trading, so whoever stays in one keeps their own place.
    if closed.has(item) { return (person.name, Deal { item, offered_by: person.name }) }
    target = people.first_where(other => other.holds == item) else people[0]
    (person.name, Deal { item, offered_by: target.name })
  })
}

fn is_in_circle(name: Str, deals: Map<Text, Deal>) -> Bool {
  var reached = name
  for _ in 0..deals.size {
    reached = deals[reached].offered_by
    if reached == name { return true }
  }

  false
}

fn trade_in_rounds(market: Market) -> Map<Text, Deal> {
  var people = lined_up(market)
  var items = all_places(market), done = Map<Text, Deal>()
  loop {
    people.retain(person => not done.has(person.name) and favorite(person, items) is not none)
    if people.is_empty() { return done }

    deals = pointers(people, items, market.closed)
    for name, deal in deals {
      if is_in_circle(name, deals) {
        done[name] = deal
        items = without_one(items, deal.item)
      }
    }
  }
}

fn expect_same_as_rounds(market: Market) {
  outcome = reassign(market)
  expected = trade_in_rounds(market)
  trades = outcome.circles.flat_map(circle => circle.trades)
  expect trades.size == expected.size
  expect Map.of(trades, t => (t.person, Deal { item: t.item, offered_by: t.offered_by }))
    == expected
  expect outcome.holdings == Map.of_pairs(expected.map((name, deal) => ("{name}", "{deal.item}")))
  expect outcome.vacant == market.items.filter(item => {
    not market.closed.has(item) and trades.all(trade => trade.item != item)
  })

  expect outcome.rosters == market.items.map(item => {
    people = trades.filter(trade => trade.item == item).map(trade => "{trade.person}")
    is_closed = market.closed.has(item)
    Roster { item, free: places_of(market, item) - people.size, people, is_closed }
  })
}

test "every small market trades as it would in rounds" {
  each_small_market(market => expect_same_as_rounds(market))
}

test "every small market with closed items trades as it would in rounds" {
  set_time_limit(120s)
  each_small_market_with_closing(market => expect_same_as_rounds(market))
}

test "a random market trades as it would in rounds" (seed: u64) {
  expect_same_as_rounds(random_market(seed, each(6, 30)))
}

test "the circles can be replayed in the order that's given" (seed: u64) {
  market = random_market(seed, 12)
  var people = lined_up(market)
  var items = all_places(market)
  for number, circle in reassign(market).circles {
    people.retain(person => favorite(person, items) is not none)
    deals = pointers(people, items, market.closed)

    // The circle is the one that the first person in priority leads to.
    var passed = Set<Str>(), entry: Str = people[0].name
    while passed.add(entry) { entry = deals[entry].offered_by }
    expect circle.trades[0].person == entry

    for seat, trade in circle.trades {
      expect trade.circle == number and trade.places == places_of(market, trade.item)
      expect deals[trade.person] == Deal { item: trade.item, offered_by: trade.offered_by }
      expect trade.offered_by == circle.trades[(seat + 1) % circle.trades.size].person
      expect (trade.right is :holder) == people.any(person => person.holds == trade.item)
    }

    people.retain(person => circle.trades.all(trade => trade.person != person.name))
    for trade in circle.trades { items = without_one(items, trade.item) }
  }

  expect people.all(person => favorite(person, items) is none)
}

test "the order in which people and items are listed changes no circle" (seed: u64) {
  market = random_market(seed, 12)
  reversed = Market { ..market, items: market.items.reversed(), people: market.people.reversed() }
  expect reassign(reversed).circles == reassign(market).circles
}

test "spelling out that each item has one place changes nothing" (seed: u64) {
  market = random_market_with(seed, 12, most_places: 1, closes: false)
  expect reassign(Market { ..market, places: Map.of(market.items, item => (item, 1)) })
    == reassign(market)
}
