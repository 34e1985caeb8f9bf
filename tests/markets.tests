// Generates markets for the other tests: random ones, and every small one.
import circles { Market, Person }
import random

fn numbered(prefix: Str, count: Size) -> List<Text> { List.filled_by(count, n => "{prefix}{n}") }

pub fn places_of(market: Market, item: Str) -> Int { market.places.get(item) else 1 }

// Returns each item's name once for each of its places.
pub fn all_places(market: Market) -> List<Text> {
  market.items.flat_map(item => List.filled(places_of(market, item), item))
}

// Returns the places that are left once one of an item's is taken.
pub fn without_one(places: [Text], item: Text) -> List<Text> {
  at = places.find(item) else panic("the item has a place left")
  places[..at] + places[at + 1..]
}

// Returns a random market of each kind in turn: with and without several places, and with and
// without closed items. A test that calls this runs once for each kind.
pub fn random_market(seed: u64, limit: Size) -> Market {
  random_market_with(seed, limit, most_places: each(1, 3), closes: each(false, true))
}

// Returns a market of up to `limit` people and as many items. Some are newcomers, some items are
// vacant, and about half of the rankings are cut short. With `most_places` above 1, there are fewer
// items, so that they still fill up. With `closes`, about a third of the items are closed.
pub fn random_market_with(seed: u64, limit: Size, most_places: Size, closes: Bool) -> Market {
  var rng = random.new(seed)
  items = numbered("item", rng.below(1 + if most_places > 1 { limit.ceil_div(2) } else { limit }))
  var places = Map<Text, Int>()
  for item in reverse items {
    if most_places > 1 and rng.below(4) > 0 { places[item] = 1 + rng.below(most_places) }
  }

  var priority = numbered("person", rng.below(limit + 1))
  var unheld = all_places(Market { items, places, people: [], priority: [] })
  rng.shuffle(edit unheld)

  var people = List<Person>()
  for name in priority {
    var ranking = copy items
    rng.shuffle(edit ranking)
    if rng.below(2) == 0 { ranking.truncate(rng.below(items.size + 1)) }
    people.push(Person {
      name,
      holds: if rng.below(3) == 0 { none } else { unheld.pop() },
      ranking,
    })
  }

  rng.shuffle(edit priority)
  var closed = Set<Text>()
  for item in reverse items {
    if closes and rng.below(3) == 0 { closed.add(item) }
  }

  Market { items, places, closed, people, priority }
}

// Returns every ranking of some or all of the items.
pub fn all_rankings(items: [Text]) -> List<List<Text>> {
  var rankings: List<List<Text>> = [[]]
  for best in items {
    for rest in all_rankings(items.filter(item => item != best)) { rankings.push([best] + rest) }
  }

  rankings
}

expect all_rankings(["a", "b", "c"]).size == 16

pub fn each_small_market<E>(visit: fn(Market) fails E) fails E {
  each_market_of_three(visit)
  each_rota(4, visit)
}

// The markets of three people, with each way to close one or more of their items.
pub fn each_small_market_with_closing<E>(visit: fn(Market) fails E) fails E {
  each_market_of_three(market => each_closing(market, visit))
  each_rota(3, market => each_closing(market, visit))
}

fn each_closing<E>(market: Market, visit: fn(Market) fails E) fails E {
  var closing = copy market
  for subset in 1..2.pow(market.items.size) {
    closing.closed.clear()
    for n, item in market.items {
      if (subset >> n) % 2 == 1 { closing.closed.add(item) }
    }

    visit(closing)
  }
}

// Calls `visit` with every market of three people and three one-place items, up to their names.
fn each_market_of_three<E>(visit: fn(Market) fails E) fails E {
  items = numbered("item", 3)
  priority = numbered("person", 3)
  rankings = all_rankings(items)
  for holders in 0..8 {
    for choices in 0..rankings.size.pow(3) {
      people = List.filled_by(3, n => Person {
        name: priority[n],
        holds: if (holders >> n) % 2 == 1 { items[n] } else { none },
        ranking: rankings[choices / rankings.size.pow(n) % rankings.size],
      })

      visit(Market { items, people, priority })
    }
  }
}

// The same for `count` people and two items, one with two or three places and the other no more.
fn each_rota<E>(count: Size, visit: fn(Market) fails E) fails E {
  items = numbered("item", 2)
  priority = numbered("person", count)
  rankings = all_rankings(items)
  for holdings in 0..3.pow(count) {
    for choices in 0..rankings.size.pow(count) {
      people = List.filled_by(count, n => Person {
        name: priority[n],
        holds: items.get(holdings / 3.pow(n) % 3),
        ranking: rankings[choices / rankings.size.pow(n) % rankings.size],
      })

      for (first, second) in [(2, 1), (2, 2), (3, 1), (3, 2), (3, 3)] {
        places = Map.of_pairs([(items[0], first), (items[1], second)])
        if places.all((item, room) => people.count(person => person.holds == item) <= room) {
          visit(Market { items, places, people, priority })
        }
      }
    }
  }
}
