# circles

This Stet package reassigns items that people already hold, such as offices, lockers or shifts, so that nobody ends up worse off for taking part. You give it everyone's holdings and rankings, and a priority order. It returns who gets what, and explains every choice that someone missed.

It uses top trading cycles. Each person points at their favorite remaining item. Each item points at whichever of its remaining holders is earliest in priority, or if it has none, at the first person in priority. The people in a circle get what they point at and leave, and this repeats until nobody is pointing.

## Reassigning a market
Add the package to your program with `stet add PATH local/circles`, where PATH is this folder. Then describe a market, and call `reassign`.

```stet
import local/circles { Market, Person }

fn main() {
  market = Market {
    items: ["attic", "corner", "garden"],
    people: [
      Person { name: "Ann", holds: "attic", ranking: ["corner", "garden"] },
      Person { name: "Bo", holds: "corner", ranking: ["corner"] },
      Person { name: "Cy", ranking: ["corner", "attic"] },  // A newcomer holds nothing.
    ],
    priority: ["Cy", "Ann", "Bo"],
  }

  outcome = circles.reassign(market)
  Console.print("Ann moves to: {outcome.holdings.get("Ann") else "nowhere"}")
  for position, circle in outcome.circles { Console.print("Circle {position + 1}: {circle}") }
  Console.print("{outcome.explanations["Cy"]}")
}
```
```text
Ann moves to: garden
Circle 1: Bo keeps corner
Circle 2: Cy gets attic from Ann; Ann gets garden through Cy's priority
Cy gets attic from Ann in circle 2.
  Choice 1 went in circle 1: Bo keeps corner.
```

- `items` lists every item, whether it's held or vacant.
- A `ranking` is best first, and an item that it leaves out is unacceptable. The exception is the person's own item, which then comes just after all that they listed.
- `priority` names everyone once, even holders, and even if nothing is vacant. It decides who may claim a free place, but never takes an item from its holder.

`reassign` fails with a `Problem` if the market contradicts itself, as when a name is repeated, an item is unknown or has too many holders, or someone is missing from `priority`.

**Take names and holdings from your own records, and only rankings from the people.** Someone who falsely says that they hold a free place can keep it.

demo/main.stet is a larger example.

## Several places, and closed items
An item has room for one person, unless `places` gives it more. People rank the item and never a single place, and it remains until its last place is taken. Its holders trade in order of priority.

Nobody may move into an item that's in `closed`, and a place that's left behind in it goes to nobody. Leave it in `items` and in the rankings. People pass over it, and every choice keeps its number.

```stet
import local/circles { Market, Person }

fn main() {
  market = Market {
    items: ["early", "late", "night"],
    places: Map.of_pairs([("early", 2), ("night", 2)]),
    closed: Set.of(["night"]),
    people: [
      Person { name: "Ann", holds: "night", ranking: ["late"] },
      Person { name: "Bo", holds: "night", ranking: ["late"] },
      Person { name: "Cy", ranking: ["night", "late", "early"] },
    ],
    priority: ["Ann", "Bo", "Cy"],
  }

  outcome = circles.reassign(market)
  for roster in outcome.rosters { Console.print("{roster}") }
  for name in ["Bo", "Cy"] { Console.print("{outcome.explanations[name]}") }
}
```
```text
early: Cy (1 free)
late: Ann (full)
night: Bo (closed)
Bo keeps night in circle 2, though it's closed.
  Choice 1 went in circle 1: Ann claims late by priority.
Cy claims early by priority in circle 3.
  Choice 1 is closed: night.
  Choice 2 went in circle 1: Ann claims late by priority.
```

**Closing an item doesn't turn its holders out.** A holder who gets nothing that they rank higher stays, as Bo does.

**To help them leave, put them first in priority, and ask them for rankings that leave the closed item out.** The package gives them no head start by itself, and never gives a holder an item that they rank below their own. Some may still stay, if all that they listed goes to others, and other people may lose a free place to them.

Only if they have to leave even with nowhere to go, enter them as newcomers. That empties the item, but they may get nothing.

## What's proved
These hold for markets of any size, with or without places or closed items. The first four are the spec's promises.

- Nobody gets an item that they rank below the one they brought, or one that they neither listed nor brought. A holder always ends up with an item.
- No item ends with more holders than places.
- No further trade could help someone without hurting someone else, even one that uses the free places. Moving into a closed item doesn't count.
- Misreporting a ranking never earns a better item. If several people misreport together, either one of them loses by it, or everyone gets the same as before. **People can still gain** by lying about what they hold, or by misreporting together and then swapping items or paying each other.
- Nobody moves into a closed item, and none of its places changes hands.
- Each circle follows the rules of trading above, and each trade gives its item's true number of places. The holdings, the rosters and the vacant items are just what the circles leave.
- Everyone has an explanation, which gives the trade that they got, if any, and says truly whether their item is closed. It has one reason for each item that they ranked higher. Either that item is closed, or it ends full, and the reason is the trade in which someone else took its last place, before any trade of their own.
- `reassign` always ends, never panics, and fails exactly when the market contradicts itself. The refusal is true, and comes from the first of these that has a problem: the items, the places, the closed items, the people, their holdings, their rankings and the priority order.
- Whatever the names, a trade, circle, roster or refusal prints as one line, and an explanation as one line and one more for each missed choice. Those lines have no control characters.

The proofs take the standard library's claims as given, and don't cover running out of memory. None of them rests on a check of the answer at run time. The claims are in promises.stet and circles.stet, and on each type's `text`.

## What's only tested
- The wording of the sentences is only tested, including their names, their numbers and which code stands for which character. Every Unicode character is tried in a name.
- Tests check which circle is listed first, which trade begins a circle, and which problem is reported when one part of a market has several.
- Tests compare the outcome with that of a plain version, in which all of a round's circles trade at once. They try every market of a few small sizes, and random larger ones.
- test/growth.py checks that work and memory grow in step with the market, on thirteen hard shapes of market, with very long names, and with a billion places.

No test limits the time on a clock. Measured by hand on one core, making and reassigning a market of 300,000 people with short rankings takes about a second and under 500 MB, and 1,000 who each rank 1,000 items take about 0.1 s.

## Reading an outcome as data
outcome.stet describes every field. An outcome has no JSON form, so copy what you need into records of your own.

- `holdings` gives each person's new item, by name. A newcomer who got nothing isn't in it.
- `circles` lists the circles in the order in which they traded, each with its `trades`.
- `explanations` gives everyone's explanation, by name. It has the trade that they `got`, and `stays_in_closed_item`. Of the items that they ranked higher, `missed` has the trade that filled each open one, and `closed` has each closed one with its `position` in their ranking.
- `vacant` lists the open items that nobody ends up with.
- `rosters` has one roster for each item, in the market's order. It names the `people` who end up there, counts the `free` places, and says whether the item `is_closed`.

A trade's `circle` and a choice's `position` count from 0, while the sentences count from 1.

**`missed` skips closed choices, so a trade's position in it needn't be its choice's.** In the second example, Cy's `missed[0]` is about choice 2. Look for the trade's `item` in the ranking instead. Each entry is a shared `Frozen<Trade>`, which reads and prints like a `Trade`. Write `.value` where you need the `Trade` itself.

## Names in sentences
Any name is accepted, even an empty one, and the fields hold it as it was given. So that a name can't add a line, sentences print its control characters as codes. A line feed is `\n`, a carriage return is `\r`, and a tab is `\t`. The others in U+0000 to U+001F and U+007F to U+009F, and U+2028 and U+2029, are like `\u{1b}`, in lower-case hex with no leading zeros.

**A name can still mislead a reader,** since every other character prints as it is. A backslash does, so two different names can print alike. So do marks that change the direction of text, such as U+202E, which can reorder how a line looks. And ordinary words can read like part of a sentence: if Bo ranks "attic twice. Ann ranks dusk", the refusal is "Bo ranks attic twice. Ann ranks dusk, which isn't among the items".

So to act on a refusal, match the `Problem` and read its fields, as in `:ranks_unknown_item(person, item)`. problem.stet lists the cases.

## Citing the promises
`stet prove deps` proves the promises again in your project, and your own claims can rest on them.

```stet
import local/circles { Market, Person, reassign }
import local/circles/promises
import local/circles/rules { rank }

fn office_of(market: Market, person: Person) -> Text? {
  proved require market.people.has(person)
  claim if succeeds { rank(person, result) <= rank(person, person.holds) }  // Lower is better.

  proof promises.nobody_is_worse_off(market, person)
  reassign(market).holdings.get(person.name)
}
```
