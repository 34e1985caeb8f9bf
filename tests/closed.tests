// Markets with closed items, worked out by hand.
import circles { Market, Person, reassign }
import ./markets { names, newcomer }

// The people are in order of priority.
fn closing(closed: Str, items: Str, take people: List<Person>) -> Market {
  priority = people.map(person => person.name)
  Market { items: names(items), closed: Set.of(names(closed)), people, priority }
}

fn refusal(market: Market) -> Text? {
  _ = reassign(market) catch problem { return "{problem}" }
  none
}

test "an unknown closed item is refused in its own order, after places and before people" {
  var market = closing("dusk dawn", "early", [newcomer("Ann", ""), newcomer("Ann", "")])
  expect refusal(market) == "dusk is closed, but isn't among the items"
  market.places["early"] = 0
  expect refusal(market) == "early has no places"
}

test "a closed item's places, and rankings that list it, are still checked" {
  var market = closing("attic", "attic corner", [newcomer("Ann", "attic attic")])
  expect refusal(market) == "Ann ranks attic twice"
  market.places["attic"] = 0
  expect refusal(market) == "attic has no places"
}
