// Tries the spec's four promises by brute force, without looking at how circles are found.
import circles { Market, Person, reassign }
import ./markets { all_rankings, each_small_market, random_market }

// Returns what a person would accept, best first. Having nothing comes last, as none.
fn acceptable(person: Person) -> List<Text?> {
  var choices: List<Text?> = person.ranking.map(item => some("{item}"))
  choices.push_unique(person.holds)
  choices.push_unique(none)
  choices
}

// A lower number is better. Anything that they wouldn't accept is worst of all.
fn rank(person: Person, item: Text?) -> Int { acceptable(person).find(item) else Int.max_value() }

fn expect_no_loss_or_sharing(market: Market) {
  holdings = reassign(market).holdings
  expect Set.of(holdings.values()).size == holdings.size
  for person in market.people {
    expect rank(person, holdings.get(person.name)) <= rank(person, person.holds)
  }
}

test "nobody is worse off, and no item has two holders" (seed: u64) {
  expect_no_loss_or_sharing(random_market(seed, 30))
}

// Counts the ways to share out the items that leave none of these people worse off.
fn ways_to_hurt_nobody(people: [Person], items: [Text], holdings: Map<Text, Text>) -> Int {
  person = people.first() else return 1
  var ways = 0
  for choice in acceptable(person).first_items(rank(person, holdings.get(person.name)) + 1) {
    if choice is some(item) and not items.has(item) { continue }
    ways += ways_to_hurt_nobody(people[1..], items.filter(item => choice != item), holdings)
  }

  ways
}

fn expect_no_further_trade(market: Market) {
  expect ways_to_hurt_nobody(market.people, market.items, reassign(market).holdings) == 1
}

test "any other holdings would hurt someone" (seed: u64) {
  expect_no_further_trade(random_market(seed, 8))
}

test "the three promises about one outcome hold in every small market" {
  each_small_market(market => {
    expect_no_loss_or_sharing(market)
    expect_no_further_trade(market)
  })
}

test "no other ranking would earn anyone a better item" (seed: u64) {
  market = random_market(seed, 5)
  honest = reassign(market).holdings
  for position, person in market.people {
    var misreported = copy market
    for ranking in all_rankings(market.items) {
      misreported.people[position].ranking = ranking
      earned = reassign(misreported).holdings.get(person.name)
      expect rank(person, earned) >= rank(person, honest.get(person.name))
    }
  }
}

// Tries every way in which the people from position `next` on could report their rankings.
fn expect_no_group_gains(
  market: Market,
  honest: Map<Text, Text>,
  edit misreported: Market,
  next: Size,
) {
  if next < market.people.size {
    for ranking in all_rankings(market.items) {
      misreported.people[next].ranking = ranking
      expect_no_group_gains(market, honest, edit misreported, next + 1)
    }

    return
  }

  earned = reassign(misreported).holdings
  liars = market.people.filter(person => not misreported.people.has(person))
  expect earned == honest or liars.any(liar => {
    rank(liar, earned.get(liar.name)) > rank(liar, honest.get(liar.name))
  })
}

test "people who misreport together change nothing, unless one of them loses" (seed: u64) {
  market = random_market(seed, 3)
  var misreported = copy market
  expect_no_group_gains(market, reassign(market).holdings, edit misreported, 0)
}

// This is where that promise stops. Ann loses by her lie, but could then swap with Cy in private.
test "someone who takes a loss can help a friend" {
  var market = Market {
    items: ["attic", "garden"],
    people: [
      Person { name: "Ann", holds: "attic", ranking: ["attic", "garden"] },
      Person { name: "Bo", ranking: ["garden"] },
      Person { name: "Cy", ranking: ["garden", "attic"] },
    ],
    priority: ["Ann", "Bo", "Cy"],
  }

  expect reassign(market).holdings == Map.of_pairs([("Ann", "attic"), ("Bo", "garden")])
  market.people[0].ranking = ["garden"]
  expect reassign(market).holdings == Map.of_pairs([("Ann", "garden"), ("Cy", "attic")])
}

test "every missed choice is explained by an earlier trade" (seed: u64) {
  market = random_market(seed, 20)
  outcome = reassign(market)
  expect outcome.explanations.keys() == market.people.map(person => person.name)
  for person in market.people {
    explanation = outcome.explanations[person.name]
    item = outcome.holdings.get(person.name)
    expect explanation.person == person.name and explanation.got?.item == item
    expect explanation.missed.map(trade => some(trade.item))
      == acceptable(person)[..rank(person, item)]

    for trade in explanation.missed {
      expect outcome.circles[trade.circle].trades.has(trade)
      if explanation.got is some(own) { expect trade.circle < own.circle }
    }
  }
}
