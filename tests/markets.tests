// Makes markets for the other tests.
import circles { Market, Person }
import random

pub fn holder(name: Str, item: Str, ranking: Str) -> Person {
  Person { name, holds: item, ranking: names(ranking) }
}

pub fn newcomer(name: Str, ranking: Str) -> Person { Person { name, ranking: names(ranking) } }

pub fn names(words: Str) -> List<Text> { words.words().map(word => "{word}") }

fn numbered(prefix: Str, count: Size) -> List<Text> { List.filled_by(count, n => "{prefix}{n}") }

// Returns a market of up to `limit` people and as many items. Some are newcomers, some items are
// vacant, and about half of the rankings are cut short.
pub fn random_market(seed: u64, limit: Size) -> Market {
  var rng = random.new(seed)
  items = numbered("item", rng.below(limit + 1))
  var priority = numbered("person", rng.below(limit + 1)), unheld = copy items
  rng.shuffle(edit unheld)

  var people = List<Person>()
  for name in priority {
    var ranking = copy items
    rng.shuffle(edit ranking)
    if rng.below(2) == 0 { ranking.truncate(rng.below(items.size + 1)) }
    people.push(Person {
      name,
      holds: if rng.below(3) == 0 { none } else { unheld.pop() },
      ranking,
    })
  }

  rng.shuffle(edit priority)
  Market { items, people, priority }
}

// Returns every ranking of some or all of the items.
pub fn all_rankings(items: [Text]) -> List<List<Text>> {
  var rankings: List<List<Text>> = [[]]
  for best in items {
    for rest in all_rankings(items.filter(item => item != best)) { rankings.push([best] + rest) }
  }

  rankings
}

expect all_rankings(["a", "b", "c"]).size == 16

// Calls `visit` with every market of three people and three items, up to their names.
pub fn each_small_market<E>(visit: fn(Market) fails E) fails E {
  items = numbered("item", 3)
  priority = numbered("person", 3)
  rankings = all_rankings(items)
  for holders in 0..8 {
    for choices in 0..rankings.size.pow(3) {
      people = List.filled_by(3, n => Person {
        name: priority[n],
        holds: if (holders >> n) % 2 == 1 { items[n] } else { none },
        ranking: rankings[choices / rankings.size.pow(n) % rankings.size],
      })

      visit(Market { items, people, priority })
    }
  }
}
