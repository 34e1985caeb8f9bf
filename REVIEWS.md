# Reviews

## 2027-01-07, after "Closing an item"
**No bug found.** I tried these from a separate program that added the package:

- 100,000 random markets, against a model written afresh from SPEC.md, the tickets and NOTES.md. Holdings, circles, explanations, rosters, vacant items and refusals all matched, word for word. They included empty markets, identical rankings, every item closed, 2^63 - 1 places and odd names (empty, line breaks, NUL, look-alike accents). 17,670 were refused, after up to four faults were put in each.
- The ticket's six cases, the README's four samples, and `stet prove deps`.
- Thirteen large markets, with 200,000 to 4,000,000 people or ranking entries. Among them were a 2 MB name that the search keeps coming back to, 200,000 closed choices in one ranking, and 200,000 holders of one closed item. `reassign` took at most 1.7 s.

### For the owner to decide
These are gaps that README.md or NOTES.md names. Each is deliberate, but could hurt a user.

1. **A closed item's holder stays, even when there's somewhere to go.** Ann holds attic, which is closed, and ranks attic, garden. Garden is vacant. She's told "Ann keeps attic in circle 1.", and garden stays vacant. The ticket's "People pass over it to their next choice" would give her garden, but SPEC.md forbids an item below the one she brought. This will be common, since items are often closed after the rankings are in. Only the roster says that attic is closed: neither her explanation nor the circle does. Entering her as a newcomer gets her out, but she gets nothing if Bo, who's ahead in priority, also wants garden. This is the open question in NOTES.md.
2. **A false holding beats priority.** Attic is vacant, and Ann, who's first in priority, ranks it. If Bo is entered as holding it, "Bo keeps attic" and Ann gets nothing. The package can't tell, so holdings have to come from the caller's records.

You settled two more in the ticket "Items with several places". They still behave like this:

3. **Two people can gain by lying and then swapping.** Ann, Bo and Cy hold attic, corner and garden. Ann wants corner, Bo wants garden, and Cy ranks corner, attic. Honestly, Ann keeps attic, Bo gets garden and Cy gets corner. If Ann reports garden and Bo reports nothing, they get garden and corner, and can swap. Both then have their first choice, and Cy has attic.
4. **A name can forge a line of someone else's explanation.** If attic goes to a person named "Ann\n  Choice 2 is closed: den", then Bo, who missed it, reads a line that begins "Choice 2 is closed: den".

## 2027-01-07, a second look
**No bug found.** The review above compared answers with a model, so this one changed one thing at a time, and compared the package with itself. I tried these from a separate program:

- 100,000 random markets with places and closed items, each changed in seven ways:
  - With nothing closed, the outcome was word for word that of the version before "Closing an item".
  - Striking the closed items by hand from all but their holders' rankings gave that version the same holdings and circles.
  - A second round from the new holdings, with a new priority order, moved nobody.
  - Cutting each ranking below its result changed nothing, and nor did removing and re-adding the entries of `places` and `closed`.
  - More places in a closed item changed no holding or explanation.
  - Nobody lost by moving up in priority.
  - Nobody gained by hiding their holding.
- 5,000 of those again, in a development build and in a release. `stet release` of the package itself passes.
- 200 calls from concurrent tasks on one market, which all agreed, and 30,000 calls and refusals in a row, which took no more memory than 100.
- Printing and comparing whole outcomes for 400,000 people, in one circle, on one shift, or with one very long explanation. Each took under 0.4 s.
- 100,000 names that are nearly alike, or would collide in a weak hash. Each market took under 1 s.
- Times against the earlier version, with nothing closed. They're about the same, though 100,000 people on 21 shifts took about a fifth longer in most runs. The README's time and memory for 300,000 people hold.

### For the owner to decide
5. **A ranking can forge a line of a refusal.** The README says to take names from your own records, "and only rankings from the people". But a refusal prints an unknown item from a ranking as it is, so following that advice doesn't keep people's text out of the sentences. If Bo ranks "attic twice\nAnn ranks dusk", the refusal's two lines are "Bo ranks attic twice" and "Ann ranks dusk, which isn't among the items". The `Problem`'s fields still name Bo. This is like 4, but anyone who types a ranking can do it.
6. **Someone who has to leave a closed item gets no head start.** Ann holds attic, which is closed, and Bo holds corner. Both rank only garden, which is vacant, and Bo is first in priority. Bo gets garden, "Ann keeps attic", and corner ends up vacant. Putting Ann first would have emptied attic and left Bo no worse off than he began. This follows the rules, but bears on the open question in NOTES.md: the README's one remedy, entering her as a newcomer, would leave her with nothing here.

## Since those reviews
You settled 1, 4, 5 and 6 in the ticket "Sentences that mislead their readers", along with the open question that 1 and 6 mention. README.md and NOTES.md say what holds now.
