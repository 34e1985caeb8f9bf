# Notes

## Open questions about the spec
None.

## Rules that must always hold
1. Nobody gets an item that they rank below the one they brought, and nobody who brought one leaves with nothing. A holder can always stay, however many others want their item, and even if it's closed.
2. No item ends with more holders than places.
3. No further trade, even into a free place, could help someone without hurting someone else. Moving into a closed item doesn't count as one.
4. Misreporting a ranking never earns a better item. People who misreport together change nobody's item, unless one of them loses by it.
5. Nobody moves into a closed item. It remains only for its own holders, and a place that's left behind in it goes to nobody.
6. Each circle is a real one: its people point at their favorite remaining items, and each item at whichever of its remaining holders is earliest in priority, or else at the first person in priority. Each trade takes one place for good, and an item remains until its last place is taken.
7. An explanation is true and complete. It says that the person's item is closed exactly when it is, whether or not they listed it. After its first line, every choice that they missed has one line, under the number that they gave it, which says that the item is closed, or else gives the earlier trade that took its last place.
8. Each item has a roster, which names exactly those who end up with it, in the order of their circles. They and its free places add up to its places.
9. A market is refused exactly when it contradicts itself, and whoever and whatever the refusal names is at fault in the way that it says.
10. No name adds a line to anything that's printed. A trade, circle, roster or refusal is always one line.
11. Work and memory grow in step with the market's size in bytes, however long any one name is, and however many people hold or want one item. They don't grow with the number of places.

## Other rules
- Circles are listed one at a time. Each is the one that the pointers lead to from the first person in priority who's still pointing, and its trades begin with the person at whom they entered it.
- Keeping your item, or claiming a free place outright, is a circle of one. It reads "Ann keeps attic" even if attic is closed. A newcomer who gets nothing is in no circle.
- Someone who misses a closed item is told that it's closed, even if its holders stayed and filled it.
- A place that its holder leaves behind is free from then on, and a roster counts it so even in a closed item.
- `vacant` is in the order of the market's items.
- Names are compared byte for byte, so "Attic" and "attic" are two items. A person and an item may share a name.
- All of a ranking is checked, including the part below the item that's held, which can't affect the outcome.
- When one part of a market has several problems, it's refused for the first, reading that part from its start. Someone who's missing from the priority order is found last, and an entry of `places` that has both an unknown item and a number below 1 is refused for the unknown item.
- An item with too many holders is refused for the first holder too many, in the order of the people. If it has one place, whether or not `places` says so, the refusal names both holders.
