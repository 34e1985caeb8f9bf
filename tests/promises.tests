// Tries the spec's four promises by brute force, without looking at how circles are found.
import circles { ClosedChoice, Market, Person, reassign }
import ./helpers { holder, market_of, newcomer }
import ./markets {
  all_places, all_rankings, each_small_market, each_small_market_with_closing, places_of,
  random_market, without_one,
}

// Returns what a person would accept, best first. Having nothing comes last, as none.
fn acceptable(person: Person) -> List<Text?> {
  var choices: List<Text?> = person.ranking.map(item => some("{item}"))
  choices.push_unique(person.holds)
  choices.push_unique(none)
  choices
}

// A lower number is better. Anything that they wouldn't accept is worst of all.
fn rank(person: Person, item: Text?) -> Int { acceptable(person).find(item) else Int.max_value() }

fn expect_no_loss_or_crowding(market: Market) {
  holdings = reassign(market).holdings
  for _, item in holdings {
    expect holdings.count((_, held) => held == item) <= places_of(market, item)
  }

  for person in market.people {
    expect rank(person, holdings.get(person.name)) <= rank(person, person.holds)
    if holdings.get(person.name) is some(item) and market.closed.has(item) {
      expect person.holds == item
    }
  }
}

test "nobody is worse off or moves into a closed item, and no item is overfull" (seed: u64) {
  expect_no_loss_or_crowding(random_market(seed, 30))
}

// Counts the ways to share out the items that leave none of these people worse off. An item is in
// `items` once for each place that it has left. Moving into a closed item doesn't count.
fn ways_to_hurt_nobody(
  people: [Person],
  items: [Text],
  closed: Set<Text>,
  holdings: Map<Text, Text>,
) -> Int {
  person = people.first() else return 1
  var ways = 0
  for choice in acceptable(person).first_items(rank(person, holdings.get(person.name)) + 1) {
    if choice is some(item) and not items.has(item) { continue }
    if choice is some(item) and closed.has(item) and choice != person.holds { continue }
    left = if choice is some(item) { without_one(items, item) } else { copy items }
    ways += ways_to_hurt_nobody(people[1..], left, closed, holdings)
  }

  ways
}

fn expect_no_further_trade(market: Market) {
  holdings = reassign(market).holdings
  expect ways_to_hurt_nobody(market.people, all_places(market), market.closed, holdings) == 1
}

test "any other holdings would hurt someone" (seed: u64) {
  expect_no_further_trade(random_market(seed, 8))
}

test "the three promises about one outcome hold in every small market" {
  each_small_market(market => {
    expect_no_loss_or_crowding(market)
    expect_no_further_trade(market)
  })
}

test "they hold in every small market with closed items too" {
  set_time_limit(120s)
  each_small_market_with_closing(market => {
    expect_no_loss_or_crowding(market)
    expect_no_further_trade(market)
  })
}

test "no other ranking would earn anyone a better item" (seed: u64) {
  market = random_market(seed, 5)
  honest = reassign(market).holdings
  for position, person in market.people {
    var misreported = copy market
    for ranking in all_rankings(market.items) {
      misreported.people[position].ranking = ranking
      earned = reassign(misreported).holdings.get(person.name)
      expect rank(person, earned) >= rank(person, honest.get(person.name))
    }
  }
}

// Tries every way in which the people from position `next` on could report their rankings.
fn expect_no_group_gains(
  market: Market,
  honest: Map<Text, Text>,
  edit misreported: Market,
  next: Size,
) {
  if next < market.people.size {
    for ranking in all_rankings(market.items) {
      misreported.people[next].ranking = ranking
      expect_no_group_gains(market, honest, edit misreported, next + 1)
    }

    return
  }

  earned = reassign(misreported).holdings
  liars = market.people.filter(person => not misreported.people.has(person))
  expect earned == honest or liars.any(liar => {
    rank(liar, earned.get(liar.name)) > rank(liar, honest.get(liar.name))
  })
}

test "people who misreport together change nothing, unless one of them loses" (seed: u64) {
  market = random_market(seed, 3)
  var misreported = copy market
  expect_no_group_gains(market, reassign(market).holdings, edit misreported, 0)
}

// This is where that promise stops. Ann loses by her lie, but could then swap with Cy in private.
test "someone who takes a loss can help a friend" {
  var market = market_of("attic garden", [
    holder("Ann", "attic", "attic garden"),
    newcomer("Bo", "garden"),
    newcomer("Cy", "garden attic"),
  ])

  expect reassign(market).holdings == Map.of_pairs([("Ann", "attic"), ("Bo", "garden")])
  market.people[0].ranking = ["garden"]
  expect reassign(market).holdings == Map.of_pairs([("Ann", "garden"), ("Cy", "attic")])
}

test "every missed choice is closed, or lost its last place to an earlier trade" (seed: u64) {
  market = random_market(seed, 20)
  outcome = reassign(market)
  expect outcome.explanations.keys() == market.people.map(person => person.name)
  for person in market.people {
    explanation = outcome.explanations[person.name]
    item = outcome.holdings.get(person.name)
    expect explanation.person == person.name and explanation.got?.item == item

    var open = List<Text>(), closed = List<ClosedChoice>()
    for position, better in person.ranking[..rank(person, item)] {
      if market.closed.has(better) {
        closed.push(ClosedChoice { position, item: better })
      } else {
        open.push(better)
      }
    }

    expect explanation.missed.map(trade => trade.item) == open and explanation.closed == closed

    for trade in explanation.missed {
      expect outcome.circles[trade.circle].trades.has(trade)
      so_far = outcome.circles[..trade.circle + 1].flat_map(circle => circle.trades)
      expect so_far.count(other => other.item == trade.item) == places_of(market, trade.item)
      if explanation.got is some(own) { expect trade.circle < own.circle }
    }
  }
}
