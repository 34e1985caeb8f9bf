# circles

Reassigns items that people already hold, such as offices, lockers or shifts, so that nobody ends up worse off for taking part. There may be vacant items, items with several places, closed items, and newcomers too.

It uses top trading cycles. Each person points at their favorite remaining item. Each item points at whichever of its remaining holders is earliest in priority, or if it has none left in the market, at the first person in priority. The people in a circle each take a place of the item that they point at and leave. An item remains until its last place is taken, and this repeats until nobody is pointing.

## Using it
Add the package to your program with `stet add PATH local/circles`, where PATH is this folder.

```stet
import local/circles { Market, Person }

fn main() {
  market = Market {
    items: ["attic", "corner", "garden"],
    people: [
      Person { name: "Ann", holds: "attic", ranking: ["corner", "garden"] },
      Person { name: "Bo", holds: "corner", ranking: ["corner"] },
      Person { name: "Cy", ranking: ["corner", "attic"] },  // A newcomer holds nothing.
    ],
    priority: ["Cy", "Ann", "Bo"],
  }

  outcome = circles.reassign(market)
  Console.print("Ann moves to: {outcome.holdings.get("Ann") else "nowhere"}")
  for position, circle in outcome.circles { Console.print("Circle {position + 1}: {circle}") }
  Console.print("{outcome.explanations["Cy"]}")
}
```
```text
Ann moves to: garden
Circle 1: Bo keeps corner
Circle 2: Cy gets attic from Ann; Ann gets garden through Cy's priority
Cy gets attic from Ann in circle 2.
  Choice 1 went in circle 1: Bo keeps corner.
```

demo/main.stet is a larger example.

A `Market` has:

| Field | What it is |
|-|-|
| `items` | Every item, whether it's held or vacant. |
| `places` | Optional: how many people an item has room for, by its name. An item that isn't in it has one place. An item may have as many holders as places. |
| `closed` | Optional: a set of the items that nobody may move into. Rankings may still list them. |
| `people` | Each person's name, the item that they hold if any, and their ranking, best first. Nobody is given an item that they didn't list, except that a holder who misses all their choices keeps their own. |
| `priority` | Everyone's name, once. It decides who may claim a free place, and which of an item's holders trades first. It never takes an item from its holder. |

The `Outcome` has:

| Field | What it is |
|-|-|
| `holdings` | Each person's new item, by name. A newcomer who got nothing isn't in it. |
| `circles` | The circles, in the order in which they traded. Each `Trade` in one says who got which item, who offered it, whether as its holder or as the first in priority, and how many `places` the item has. |
| `explanations` | For everyone, by name: the trade that they `got`, and for each open item that they ranked higher, the trade that they `missed` it to, which took its last place. `closed` has a `ClosedChoice` for each closed one: its `position` in their ranking, from 0, and the `item`. Both lists are best first. `stays_in_closed_item` says whether the item that they end up with is closed. |
| `vacant` | The open items that nobody ends up with. |
| `rosters` | A `Roster` for each item, in the market's order: the `item`, the `people` who end up with it, in the order of their circles, its number of `free` places, and whether it `is_closed`. |

Trades, circles, explanations and rosters print as sentences. A trade's `circle` is a position in `circles`, from 0, while the sentences count from 1. Everyone who missed an item shares one copy of its trade, so `missed` is a list of `Frozen<Trade>`. Read or print one as you would a `Trade`, and write `.value` where you need the `Trade` itself.

`reassign` fails with a `Problem`, which names who and what is at fault, if the market contradicts itself. That is, a name is repeated in a list, an item has no places or more holders than places, there's an unknown item in `places`, `closed`, a holding or a ranking, or `priority` isn't just the market's people.

Take names and holdings from your own records, and only rankings from the people. Someone who falsely says that they hold a free place can keep it.

## Names in sentences
Any name is accepted, and the fields of an outcome or a `Problem` hold it as it was given. So that a name can't add a line, every trade, circle, explanation, roster and refusal prints these characters as codes:
- A line feed is `\n`, a carriage return `\r`, and a tab `\t`.
- The others in U+0000 to U+001F and U+007F to U+009F, and U+2028 and U+2029, are like `\u{1b}`: lower-case hex, with no leading zeros.

Every other character prints as it is, even a backslash, so two different names can print alike.

**Ordinary words in a name can still read like part of a sentence.** If Bo ranks "attic twice. Ann ranks dusk", the refusal is "Bo ranks attic twice. Ann ranks dusk, which isn't among the items". So to act on a refusal, such as by writing to whoever's at fault, match the `Problem` and read its fields, as in `:ranks_unknown_item(person, item)`.

## A rota
People rank shifts, and never single places.

```stet
import local/circles { Market, Person }

fn main() {
  market = Market {
    items: ["early", "late", "night"],
    places: Map.of_pairs([("early", 3), ("late", 2), ("night", 2)]),
    people: [
      Person { name: "Ann", holds: "early", ranking: ["late"] },
      Person { name: "Bo", holds: "early", ranking: ["late"] },
      Person { name: "Cy", ranking: ["early"] },
      Person { name: "Di", ranking: ["late", "early"] },
    ],
    priority: ["Cy", "Di", "Ann", "Bo"],
  }

  outcome = circles.reassign(market)
  for roster in outcome.rosters { Console.print("{roster}") }
  Console.print("{outcome.explanations["Bo"]}")
}
```
```text
early: Cy, Bo (1 free)
late: Ann, Di (full)
night: nobody (2 free)
Bo keeps early in circle 3.
  Choice 1 filled its 2 places in circle 2: Di claims late by priority.
```

## Closing an item
Name it in `closed`, and leave it in `items` and in everyone's rankings. People pass over it to their next choice, and every choice keeps its number. A place that's left behind in it goes to nobody.

```stet
import local/circles { Market, Person }

fn main() {
  market = Market {
    items: ["early", "late", "night"],
    places: Map.of_pairs([("night", 2)]),
    closed: Set.of(["night"]),
    people: [
      Person { name: "Ann", holds: "night", ranking: ["late"] },
      Person { name: "Bo", holds: "night", ranking: ["late"] },
      Person { name: "Cy", ranking: ["night", "late", "early"] },
    ],
    priority: ["Ann", "Bo", "Cy"],
  }

  outcome = circles.reassign(market)
  for roster in outcome.rosters { Console.print("{roster}") }
  for name in ["Bo", "Cy"] { Console.print("{outcome.explanations[name]}") }
}
```
```text
early: Cy (full)
late: Ann (full)
night: Bo (closed)
Bo keeps night in circle 2, though it's closed.
  Choice 1 went in circle 1: Ann claims late by priority.
Cy claims early by priority in circle 3.
  Choice 1 is closed: night.
  Choice 2 went in circle 1: Ann claims late by priority.
```

**Closing an item doesn't turn its holders out.** Nobody ends up worse off for taking part, so a holder who gets nothing that they rank higher stays, as Bo does. Their explanation tells them that it's closed, and the item's roster says who's still there.

**To help them leave, put them first in priority, and ask them for rankings that leave the closed item out.** The package gives them no head start by itself, and a holder is never given an item that they rank below their own. Some may still stay, if all that they listed goes to others, and other people may lose a free place to them.

Only if they have to leave even with nowhere to go, enter them as newcomers. That empties the item, but they may get nothing.

`missed` skips closed choices, so a trade's position in it needn't be its choice's. Cy's `missed[0]` is about choice 2. Look for the trade's `item` in the ranking instead.

## What's proved
These hold for markets of any size, with or without places or closed items.

Who gets what:
- Nobody gets an item that they rank below the one they brought, or an item that they neither listed nor brought. A holder always ends up with an item.
- No item ends with more holders than places.
- Nobody moves into a closed item, and none of its places changes hands. Its holders may stay.
- No further trade could help someone without hurting someone else, even one that uses the free places. Moving into a closed item doesn't count.
- A person who misreports their ranking never gets an item that they truly prefer.
- When several people misreport their rankings together, either one of them gets something that they truly like less, or everyone in the market gets the same as before.

The last two take everything but the rankings as fixed, including who holds what and which items are closed. People can still gain by lying about what they hold, or by misreporting together and then swapping items or paying each other.

What the outcome says:
- Each circle follows the rules of trading above, and each trade gives its item's true number of places. The holdings are just what the circles gave out, and `vacant` is just the open items that nobody got.
- Each item has a roster, in the market's order. It names exactly those who end up with the item, once each, in the order of their circles. They and its free places add up to its places, and it says truly whether the item is closed.
- Everyone in the market has an explanation, and nobody else does. It gives the trade that they got, if any, and exactly one reason for each item that they ranked higher, in the order of their ranking.
- If that item is closed, the reason says so, and gives its position in their ranking. Otherwise the item ends full, and the reason is the trade in which someone else took its last place. If they got an item, that trade was in an earlier circle than theirs.
- An explanation's `stays_in_closed_item` is true exactly when the person ends up with an item that's closed.

When a market is refused:
- `reassign` always ends, never panics, and fails exactly when the market contradicts itself.
- A refusal is true: the people and the item that it names are at fault in the way that it says.
- It comes from the first of these that has a problem: the items, the places, the closed items, the people, their holdings, their rankings and the priority order.

How it prints, whatever the names:
- A trade, circle, roster or refusal is one line, with none of the characters that have codes.
- An explanation is one line, and one more for each missed choice. The line feeds between them are its only such characters.

What those lines say is only tested, including their choice and circle numbers, the words "though it's closed", and which code stands for which character. The proofs take the standard library's claims as given, and don't cover running out of memory. None of these rules rests on a check of the answer at run time.

The claims are in promises.stet and circles.stet, and on each type's `text`. Their terms are defined there and in rules.stet, market.stet, outcome.stet, ledger.stet and lines.stet.

The promises come with the package. `stet prove deps` proves them again in your project, and your own claims can rest on them:

```stet
import local/circles { Market, Person, reassign }
import local/circles/promises
import local/circles/rules { rank }

fn office_of(market: Market, person: Person) -> Text? {
  proved require market.people.has(person)
  claim if succeeds { rank(person, result) <= rank(person, person.holds) }  // Lower is better.

  proof promises.nobody_is_worse_off(market, person)
  reassign(market).holdings.get(person.name)
}
```

## What's only tested
- Which circle is listed first when there are several, and which trade begins a circle.
- Which `Problem` is reported when one part of the market has several. It's compared with a plain list of all the problems, on random faulty markets.
- The sentences, including a `Problem`'s: their wording, and the names and numbers in them. Every Unicode character is tried in a name.
- That the outcome is the same as when all of a round's circles trade at once. It's compared with a plain version on every market of three people and three one-place items, or four people and two items of which one has two or three places and the other no more, and on random larger ones. With closed items, that's every way to close some in the same markets, with three people, and random larger ones.
- That work and memory grow in step with the number of people, items and ranking entries. test/growth.py counts both on thirteen shapes of market, including ones where everyone holds or wants one item, or half the items are closed, and fails if an entry costs 30% more in a market that's 64 times as large, or needs over 2 KB. It also makes one name at a time very long, and fails if each byte that this adds to the market needs over 12 bytes of memory, or as many units of work. A billion places may cost no more than two.

No test limits the time on a clock. Measured by hand on one core, making and reassigning a market of 300,000 people with short rankings takes about a second and under 500 MB, and 1,000 who each rank 1,000 items take about 0.1 s.
