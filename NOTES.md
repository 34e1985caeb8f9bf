# Notes

## Open questions about the spec
- **What does a ranking that leaves items out mean?** The spec doesn't say that rankings are complete. We take an item that's left out as one that the person won't accept. The exception is the item that they brought, which comes just after all that they listed.
- **In what order do circles come when several exist at once?** We start at the first person in priority who's still pointing, follow the pointers, and trade the circle that they lead to. Any other order would give the same holdings.
- **May the priority order leave people out?** We refuse that, even for holders, since any place that we chose for them could decide who gets a vacant item. So a market with no vacant items needs the whole order too, though there it can't change who gets what. The alternative is to put anyone who's left out last, in the order of `people`.
- **Does "misreporting never earns a better item" cover a group?** We take it to mean that none of the group gains unless another of them loses. The spec's way of trading can't promise more: someone first in priority can take an item that they don't want, leave theirs to a friend, and swap in private afterward.
- **Should an outcome be saved or sent as JSON?** The spec doesn't say. `json.encode` doesn't compile for an `Outcome` or a `Trade`, and only this package could change that, so callers copy what they need into records of their own. The alternative is to give them a JSON form, which we'd then have to keep.
- **May a name be empty, or hold a line break?** We accept any name, and print it as it is. So someone who chooses their own name can add a false line to another person's explanation. The alternative is to refuse or escape such names.

## Rules that must always hold
1. Nobody gets an item that they rank below the one they brought, and nobody who brought one leaves with nothing.
2. No item ends with two holders.
3. No further trade could help someone without hurting someone else.
4. Misreporting a ranking never earns a better item. People who misreport together change nobody's item, unless one of them loses by it.
5. Each circle is a real one: its people point at their favorite remaining items, and each item at its holder or else the first person in priority.
6. Every choice that someone missed is explained by the earlier trade that took it.
7. A market that contradicts itself is refused, and every other market is accepted.
8. A refusal is true: whoever and whatever it names is at fault in the way that it says.
9. Work and memory grow in step with the market's size in bytes, however long any one name is.

## Other rules
- Names are compared byte for byte, so "Attic" and "attic" are two items. A person and an item may share a name.
- All of a ranking is checked, including the part below the item that's held, which can't affect the outcome.
- A market with several problems is refused for the first that's found: among the items, then the people, their holdings, their rankings and the priority order. Each list is read from its start, and someone who's missing from the priority order is found last.
- An item that its holder leaves behind is vacant from then on. Only an item that nobody takes is in `vacant`, in the order of the market's items.
- Keeping your item, or claiming a vacant one outright, is a circle of one. A newcomer who gets nothing is in no circle.
- A circle's trades begin with the person at whom the pointers from the first in priority entered it.
