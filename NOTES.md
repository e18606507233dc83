# Notes

## Open questions
- Is the word budget for the whole selection, or for each side? It's taken to be for the whole, and
  the similarity limit also holds between a quote of praise and a complaint.
- Where do three stars belong? Such a review usually mixes both, so it's left out, and counted.
- Does a quote's author count as its support? No: the number shown is of other reviewers.
- Who wrote a review with a blank reviewer? All of those count as one person, as do names that
  differ only in case or spacing, so that support errs on the low side.

## Rules that must always hold
1. Every quote is an exact, complete sentence from the review that it cites.
2. The quotes together never have more words than the budget.
3. One reviewer counts only once as support for a quote.
4. Two sentences above the similarity limit are never both selected.
5. Praise comes only from reviews with high ratings, and complaints only from those with low ones.
