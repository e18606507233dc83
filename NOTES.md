# Notes

## Open questions
- Is "It won't never leak" a denial of "It won't leak"? An earlier ticket's example has them agree, so
  negations with no keyword between them count as one, and rule 6 leaves that case out. Other second
  negations, as in "It doesn't work if you don't pay", do make a denial.
- In "Cons: 1. It leaks. 2. It rusts.", should the heading be cut from the first item? They're quoted
  together, as they were before, though a line for each item would part them.

## Rules that must always hold
1. Every quote is an exact, complete sentence from the review that it cites.
2. The quotes of the whole report never have more words than the budget.
3. One reviewer counts only once as support for a quote, and only once in a section's mentions.
4. Two sentences above the similarity limit are never both selected, in one section or in two.
5. Praise comes only from reviews with high ratings, and complaints only from those with low ones.
6. A simple sentence and its denial by "not", "never" or "n't" never support each other or keep each
   other out. "Simple" means one clause, as defined below, with no "that" or "which" between a keyword
   and a later negation. A negation that only doubles another, as in "won't never", isn't a denial.
7. No change of spaces or punctuation in a name makes a new reviewer.
8. No quote ends at an ellipsis where its paragraph or list item goes on.
9. Every quote under a topic mentions it, and no quote has an avoided term in any regular form.
10. No review's sentence is quoted twice. One that's written twice in a review is two sentences.
11. Topics and avoided terms only decide what's quoted. Rarity, similarity, ranking and support come
    from all the sentences, and an avoided sentence still counts as a mention.
12. A report that's printed has every kept sentence. Keeping one never overrides the budget, the
    similarity limit or `--avoid`, and a clash is refused.
13. Keeping a sentence changes no quote's support, and no count of mentions.
14. No quote is only a list's number, or is cut from inside quotation marks that clearly close in its
    paragraph.

## Other rules
- A word is whatever lies between spaces. Only the quotes' own words count toward the budget.
- Where it's unclear whether a sentence has ended, as after "16 oz.", it goes on. So a quote is
  sometimes several whole sentences. A word such as "It" or "The" settles that it has ended, unless
  the review is in capitals or title case there.
- An ellipsis never ends a sentence, even with a closing quotation mark or bracket after it, though
  the end of its paragraph or list item does. It's "…" or two or more dots, spaced or not, and a dot
  after "…" is part of it. A later mark, as in "mug...!" or "(mug...).", can end the sentence.
- A sentence doesn't end inside quotation marks or brackets that close in the same paragraph.
  Nor does a list's item end one, if it's inside quotation marks that clearly do.
- A quotation mark at a word's start opens and one at its end closes, whichever way it's turned.
- A lone face such as ":(", ":-(" or ";(" opens no bracket. One that's joined to a word, as in
  "flaws:(", does.
- A blank line ends a sentence, and a single line break doesn't. So does a list's next item, if it
  starts a line, and its bullet or number is then left out. A review is plain text, so HTML in it
  is kept.
- A list's number is left out wherever it starts a sentence, unless it's written "(2)". Items that
  run on in one line, or on from a heading as in "Cons: 1. It leaks.", are quoted together, with
  their numbers. Those aren't keywords in similarity, but they're printed, so they can be mentions.
- Numbers such as "2." and "2)" are a list's if they go up by one or two, from 1 or from a number
  that follows no word on its line. So is a "1." or "1)" that starts a sentence and has text after it.
- The text report shows tabs and line breaks inside a quote as a space. JSON keeps them.
- A sentence isn't quoted if it has any other control character, a mark that sets the direction of
  text, or only words such as "it" and "is".
- Of the sections that can still take a quote, the one that has used the fewest words picks next,
  and the earliest in the report wins a tie. A sentence that doesn't fit is passed over for a shorter
  one, and of two that rank alike, the earlier in the file wins.
- If there's budget to spare, sentences that nobody echoed are quoted too, and marked so.
- Support comes only from reviews on the quote's own side.
- In the ranking, one reviewer's similar sentences share one vote. Scores that agree to about seven
  digits rank alike.
- A clause runs between pauses and the words "and", "but" and "because". A pause is a dash, an
  ellipsis or any of `, ; : . ! ? ( )`. One mark between two digits, as in "1.5" or "6:30", isn't.
  Nor is the hyphen in "-20", "left- or right-handed" or "5- to 8-year-olds".
- A negation covers every keyword of its clause, but doesn't reach back past "that" or "which". "No"
  and "without" don't reach back at all. "Hardly" and "cannot" are negations too, and so is "n't",
  however its apostrophe is typed, and in "shouldn't've".
- In a keyword or a negation, an apostrophe is any of ``' ’ ‘ ´ ` ʼ ′``, or the full-width one.
- A covered word matches only the same word covered as many times, and has its own rarity. Two
  negations don't cancel. A clause's "no" and "without" count as one negation between them, and so
  do others with no keyword between, as in "won't never". A word that's covered in several places in
  a clause has the count of the last.
- A clause whose negations cover no keyword, as in "No, it leaks", has a keyword that no word has.
- A word of one letter has no forms. "Knives", "leaves" and "panicked" count as regular, and a
  number has forms too, so "1990s" is "1990".
- A word's rarity is ln(1 + sentences / sentences that have it). Weights are rounded up to
  30,000ths, so a similarity is never understated.
- A rating has at most two decimal places, after a point.
- A bad rating, or an id that's blank or repeated, refuses the whole file, with its line.
- Columns may be in any order or case, with commas, semicolons, tabs or bars. Others are ignored.
- A negation is never a mention.
- Every comma separates terms, even in "1,000", so a comma at the end leaves an empty term.
- A topics file's lines end in LF, CR LF or CR, and are numbered with the blank ones. Any of
  Unicode's spaces counts as blank.
- The topics and the avoided terms are checked before the reviews are read. If `--topics` is
  repeated, the last file is used.
- In a kept sentence, any of Unicode's spaces is a space, so a plain one matches a no-break one.
- A sentence that's kept twice is quoted once, where it was first given, and its words count once.
- Whatever follows `--keep` is its sentence, even if it starts with a dash.
- Only one refusal of `--keep` is shown. Each sentence is checked by itself, in the order given, and
  then they're checked together against the budget and the similarity limit.
