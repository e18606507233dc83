# Notes

## Open questions
- Is the word budget for the whole selection, or for each side? It's taken to be for the whole, and
  the similarity limit also holds between a quote of praise and a complaint.
- Where do three stars belong? Such a review usually mixes both, so it's left out, and counted.
- Does a quote's author count as its support? No: the number shown is of other reviewers.
- Who wrote a review with a blank reviewer? All of those count as one person, as do names that
  differ only in case or spacing, so that support errs on the low side.

## Rules that must always hold
1. Every quote is an exact, complete sentence from the review that it cites.
2. The quotes together never have more words than the budget.
3. One reviewer counts only once as support for a quote.
4. Two sentences above the similarity limit are never both selected.
5. Praise comes only from reviews with high ratings, and complaints only from those with low ones.

## Other rules
- A word is whatever lies between spaces. Only the quotes' own words count toward the budget.
- Where it's unclear whether a sentence has ended, as after "16 oz." or "...", it goes on. So a quote
  is sometimes two whole sentences.
- A blank line or a list's next item ends a sentence, and a single line break doesn't. An item's
  bullet or number isn't part of its sentence. A review is plain text, so HTML in it is kept.
- The text report shows tabs and line breaks inside a quote as a space. JSON keeps them.
- A sentence isn't quoted if it has any other control character, or only words such as "it" and "is".
- The side that has used fewer words picks next, and praise goes first. A sentence that doesn't fit
  is passed over for a shorter one, and of two that rank alike, the earlier in the file wins.
- If there's budget to spare, sentences that nobody echoed are quoted too, and marked so.
- Support comes only from reviews on the quote's own side.
- In the ranking, one reviewer's similar sentences share one vote.
- A negated word, as in "doesn't leak", doesn't match the word itself.
- A word's rarity is ln(1 + sentences / sentences that have it). Weights are rounded up to
  30,000ths, so a similarity is never understated.
- A bad rating, or an id that's blank or repeated, refuses the whole file, with its line.
- Columns may be in any order or case, with commas, semicolons, tabs or bars. Others are ignored.
