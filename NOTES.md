# Notes

## Open questions about the spec
None.

## Rules that must always hold
1. Nobody gets an item that they rank below the one they brought, and nobody who brought one leaves with nothing. A holder can always stay, however many others want their item, and even if it's closed. Closing an item makes no exception to this rule: its holder keeps it unless they get something that they rank higher.
2. No item ends with more holders than places.
3. No further trade, even into a free place, could help someone without hurting someone else. Moving into a closed item doesn't count as one.
4. Misreporting a ranking never earns a better item. People who misreport together change nobody's item, unless one of them loses by it.
5. Each circle is a real one: its people point at their favorite remaining items, and each item at whichever of its remaining holders is earliest in priority, or else at the first person in priority. Each trade takes one place for good, and an item remains until its last place is taken. A closed item remains only for its own holders.
6. Every choice that someone missed has one true line, under the number that they gave it. It says that the item is closed, or else gives the earlier trade that took its last place.
7. A market that contradicts itself is refused, and every other market is accepted.
8. A refusal is true: whoever and whatever it names is at fault in the way that it says.
9. Work and memory grow in step with the market's size in bytes, however long any one name is, and however many people hold or want one item. They don't grow with the number of places.
10. Each item has a roster, which names exactly those who end up with it, in the order of their circles. They and its free places add up to its places.
11. Nobody moves into a closed item. A place that's left behind in one goes to nobody.
12. An explanation says that the person's item is closed exactly when it is, whether or not they listed it.
13. Whatever the names, a trade, circle, roster or refusal prints as one line, and an explanation as one line and one more for each missed choice.

## Other rules
- An item that a ranking leaves out is unacceptable to that person. The exception is the item that they brought, which comes just after all that they listed.
- Circles are listed one at a time. Each is the one that the pointers lead to from the first person in priority who's still pointing.
- A circle's trades begin with the person at whom the pointers from the first in priority entered it.
- The priority order must name everyone, even holders, and even when nothing is vacant.
- The promise about a group doesn't cover private swaps afterward.
- Outcomes have no JSON form. Callers copy what they need into records of their own.
- Any name is accepted, even one that's empty or holds a line break.
- Names are compared byte for byte, so "Attic" and "attic" are two items. A person and an item may share a name.
- All of a ranking is checked, including the part below the item that's held, which can't affect the outcome.
- A market with several problems is refused for the first that's found: among the items, then the places, the closed items, the people, their holdings, their rankings and the priority order. Each is read from its start, and someone who's missing from the priority order is found last.
- An entry of `places` that has both an unknown item and a number below 1 is refused for the unknown item.
- An item with too many holders is refused for the first holder too many, in the order of the people. If it has one place, whether or not `places` says so, the refusal names both holders.
- A place that its holder leaves behind is free from then on, and a roster counts it so even in a closed item. Only an open item that nobody takes is in `vacant`, in the order of the market's items.
- Someone who misses a closed item is told that it's closed, even if its holders stayed and filled it.
- A holder who stays in a closed item is a circle of one, which reads "Ann keeps attic" like any other.
- Keeping your item, or claiming a free place outright, is a circle of one. A newcomer who gets nothing is in no circle.
- The package has no license.
