// How names are compared, and how they print when they could break a line or pass for another.
import circles { Market, Person, Problem, Roster, reassign }
import ./helpers { market_of, newcomer, rosters_in }
import ./markets { random_market }

test "a name can't add a line to someone else's explanation" {
  name = "Ann\n  Choice 2 is closed: den"
  outcome = reassign(market_of("attic", [newcomer(name, "attic"), newcomer("Bo", "attic")]))
  expect "{outcome.explanations["Bo"]}".lines() == [
    "Bo gets nothing.",
    `  Choice 1 went in circle 1: Ann\n  Choice 2 is closed: den claims attic by priority.`,
  ]
  expect "{outcome.rosters[0]}" == `attic: Ann\n  Choice 2 is closed: den (full)`
  expect outcome.holdings.get(name) == "attic"
}

test "an item's name is printed with codes too" {
  people = [newcomer("Zoë", "old\twing café")]
  outcome = reassign(market_of("old\twing café", people, closed: "old\twing"))
  expect "{outcome.explanations["Zoë"]}".lines()
    == ["Zoë claims café by priority in circle 1.", `  Choice 1 is closed: old\twing.`]
  expect rosters_in(outcome) == [`old\twing: nobody (closed)`, "café: Zoë (full)"]
}

test "names are compared byte for byte, and a person may share one with an item" {
  // The last two are the same letter, written as one character and as two.
  names: List<Text> = ["attic", "Attic", "attic ", "", "\u{e9}", "e\u{301}"]
  people = names.map(name => Person { name, ranking: names })
  outcome = reassign(Market { items: names, people, priority: names })
  expect outcome.holdings == Map.of(names, name => (name, name))
}

test "two names that print alike are still two" {
  outcome = reassign(market_of("a\nb " + `a\nb`, [newcomer("Bo", `a\nb`)]))
  expect rosters_in(outcome) == [`a\nb: nobody (1 free)`, `a\nb: Bo (full)`]
  expect outcome.vacant == ["a\nb"]
}

// How one character of a name should read, from the README's words.
fn spelled(char: Char) -> Text {
  number = Int(char)
  if number == 10 { return `\n` }
  if number == 13 { return `\r` }
  if number == 9 { return `\t` }
  if number < 32 or 127 <= number < 160 or number == 8232 or number == 8233 {
    return `\u{` + number.to_radix(16) + "}"
  }

  "{char}"
}

test "every character is printed as its code, or else as it is" {
  set_time_limit(120s)
  for number in 0..=0x10_ffff {
    char = Char.of(u32(number)) else continue
    expect "{Roster { item: "{char}", people: ["\t{char}"], free: 0 }}"
      == "{spelled(char)}: \\t{spelled(char)} (full)"
    expect "{Problem.no_places("{char}")}" == "{spelled(char)} has no places"
  }
}

// Most of these need a code, and the rest are next to one that does, or look like part of one.
const odd_chars: List<Char> = "\n\r\t\u{0}\u{b}\u{1b}\u{1f} ~\u{7f}\u{85}\u{9f}\u{a0}\u{2027}\u{2028}\u{2029}\u{202a}\\n😀".char_list()

// Returns some odd text, and how it should read.
fn odd_text(picks: [u8]) -> (Text, Text) {
  chars = picks.map(pick => odd_chars[Int(pick) % odd_chars.size])
  (Text.from_chars(chars), chars.map(spelled).join(""))
}

// Puts the same text at both ends of every name.
fn renamed(market: Market, odd: Str) -> Market {
  Market {
    items: market.items.map(item => around(item, odd)),
    places: Map.of_pairs(market.places.map((item, places) => (around(item, odd), places))),
    closed: Set.of(market.closed.map(item => around(item, odd))),
    people: market.people.map(person => Person {
      name: around(person.name, odd),
      holds: person.holds.map(item => around(item, odd)),
      ranking: person.ranking.map(item => around(item, odd)),
    }),
    priority: market.priority.map(name => around(name, odd)),
  }
}

fn around(name: Str, odd: Str) -> Text { "{odd}{name}{odd}" }

fn sentences(market: Market) -> List<Text> {
  outcome = reassign(market)
  outcome.circles.flat_map(circle => circle.trades.map(trade => "{trade}") + ["{circle}"])
    + outcome.explanations.map((_, explanation) => "{explanation}")
    + rosters_in(outcome)
}

test "an outcome reads as if its names had been entered with codes" (seed: u64, picks: [u8; 3]) {
  market = random_market(seed, 8)
  (odd, coded) = odd_text(picks)
  expect sentences(renamed(market, odd)) == sentences(renamed(market, coded))
}

fn refusals(name: Str) -> List<Text> {
  problems: List<Problem> = [
    :repeated_item(name),
    :places_for_unknown_item(name),
    :no_places(name),
    :closes_unknown_item(name),
    :repeated_person(name),
    :holds_unknown_item(name, name),
    :two_holders(name, name, name),
    :too_many_holders(name, name, 2),
    :ranks_unknown_item(name, name),
    :ranks_item_twice(name, name),
    :unknown_in_priority(name),
    :repeated_in_priority(name),
    :missing_from_priority(name),
  ]

  problems.map(problem => "{problem}")
}

test "a refusal reads as if its names had been entered with codes" (picks: [u8]) {
  (odd, coded) = odd_text(picks)
  expect refusals(odd) == refusals(coded)
}
