# Notes

## Rules that must always hold
They go by the sentences, negations, mentions and names that the program finds. "Before you print a
quote" in README.md says where those can differ from what a person would find.

1. Every quote is exactly one whole sentence of the review that it cites.
2. The quotes of the whole report never have more words than the budget.
3. One reviewer counts only once as support for a quote, and only once in a section's mentions.
4. Two sentences above the similarity limit are never both selected, in one section or in two.
5. Praise comes only from reviews with high ratings, and complaints only from those with low ones.
6. A simple sentence and its denial by "not", "never" or "n't" never support each other or keep each
   other out. "Simple" means one clause, with no "that" or "which" between a keyword and a later
   negation. The "n't" has to be spelled as below, and "won't never" doesn't deny "won't".
7. No change of spaces in a name, or of what Unicode classes as punctuation, makes a new reviewer.
8. No quote ends at an ellipsis where its paragraph or list item goes on.
9. Every quote under a topic mentions it, and no quote mentions an avoided term in any regular form.
10. No review's sentence is quoted twice. One that's written twice in a review is two sentences.
11. Topics and avoided terms only decide what's quoted. Rarity, similarity, ranking and support come
    from all the sentences, and an avoided sentence still counts as a mention.
12. A report that's printed has every kept sentence. Keeping one never overrides the budget, the
    similarity limit or `--avoid`, and a clash is refused.
13. Keeping a sentence changes no quote's support, and no count of mentions.
14. No quote is only a list's number, or is cut from inside quotation marks that clearly close in its
    paragraph and hold no stray mark that passes for their end.

## Other rules
### Input
- Columns may be in any order or case, and the cells of other columns aren't used. The separator is
  guessed from among commas, semicolons, tabs and bars.
- A rating has at most two decimal places, after a point. A bad rating, or an id that's blank or
  repeated, refuses the whole file, with its line.
- A review is plain text, so HTML in it is kept.
- Every comma separates terms, even in "1,000", so a comma at the end leaves an empty term. Negations
  and common words are ignored in a term, and one that has nothing else is refused.
- A topics file is UTF-8, and no two of its names may be the same, ignoring case. Its lines end in LF,
  CR LF or CR, and blank ones are passed over but numbered. If `--topics` is repeated, the last file is
  used.
- The topics and the avoided terms are checked before the reviews are read.
- Any of Unicode's spaces is a space in a topics file or a kept sentence.

### Sentences
- A blank line ends a sentence, and a single line break doesn't. Where it's unclear whether one has
  ended, as after "16 oz.", it goes on, so a quote is sometimes several whole sentences. A word such
  as "It" or "The" settles that it has ended, unless the review is in capitals or title case there.
- An ellipsis is "…" or two or more dots, spaced or not, and a dot after "…" is part of it. A closing
  quotation mark or bracket after it ends no sentence, but a later mark can, as in "mug...!" or
  "(mug...).".
- A quotation mark at a word's start opens and one at its end closes, whichever way it's turned.
- Punctuation ends no sentence between a round or square bracket and whatever closes it in the same
  paragraph, which may be a ":)". A lone face such as ":(", ":-(" or ";(" opens no bracket, but
  "flaws:(" does.
- If two or more lines start with a bullet, or with a number that counts up from 1 without a gap, each
  starts a sentence, and its bullet or number is left out. That holds inside brackets, but not inside
  quotation marks that clearly close.
- Numbers such as "2." and "2)" are a list's if they go up by one or two, from 1 or from a number that
  follows no word on its line. So is a "1." or "1)" that starts a sentence and has text after it. One
  that starts a sentence is left out, unless it's written "(2)". Any other stays in the quote, so
  "Cons: 1. It leaks." is one quote. There it isn't a keyword in similarity, but it can be a mention.

### Keywords
- A clause runs between pauses and the words "and", "but" and "because". A pause is a dash, an
  ellipsis or any of `, ; : . ! ? ( )`. One mark between two digits, as in "1.5" or "6:30", isn't.
  Nor is the hyphen in "-20", "left- or right-handed" or "5- to 8-year-olds".
- The negations are "not", "never", "hardly", "cannot", "no", "without" and "n't", as in "doesn't",
  "doesnt" and "shouldn't've". In these and in keywords, an apostrophe is any of ``' ’ ‘ ´ ` ʼ ′``, or
  the full-width one.
- "No" and "without" cover only the keywords after them, and count as one negation between them in a
  clause. Negations don't cancel: a covered word has its own rarity, and matches only the same word
  covered as many times. If it's covered in several places in a clause, the last gives the count. A
  clause whose negations cover no keyword, as in "No, it leaks", has a keyword that no word has.
- A keyword is the same as its regular forms, which add -s, -es, -ed or -ing, with the usual changes
  of spelling, as in "dying", "shredded", "knives" and "panicked". A number has forms too, as in "1990s"
  and "PS5s", but a word of one letter has none.
- A word with an apostrophe, such as "O'Neill", counts whole, less the endings 's, 'd, 'll, 'm, 're
  and 've.
- A word's rarity is ln(1 + sentences / sentences that have it). Weights are rounded up to
  30,000ths, so a similarity is never understated.

### The report
- A word is whatever lies between spaces. Only the quotes' own words count toward the budget.
- In the ranking, one reviewer's similar sentences share one vote. Scores that agree to about seven
  digits rank alike, and then the sentence that's earlier in the file wins.
- The section that has used the fewest words picks next, and the earliest in the report wins a tie. A
  sentence that doesn't fit is passed over for a shorter one, and one that mentions several topics goes
  to whichever picks it first.
- A sentence isn't safe to print if it has a mark that sets the direction of text, or a control
  character other than a tab or a line break. The text report shows those two as a space, and JSON
  keeps them.
- In JSON, `topics` takes the place of `praise` and `complaints`. Each has a `name` and those two
  sections, with `mentioned_by` before their `quotes`.

### Kept sentences
- Whatever follows `--keep` is its sentence, even if it starts with a dash. Any run of spaces in it
  matches any other, and those at its ends are ignored. Mixed reviews aren't searched.
- It goes on its own side, under the first topic that it mentions. Kept quotes are in the order given,
  and the rest are chosen as though the sections had just picked them.
- One that's kept twice is quoted once, where it was first given, and its words count once.
- Only one refusal is shown. Each sentence is checked by itself, in the order given, and is refused if
  it isn't found, has no keyword, isn't safe to print, is avoided, or mentions no topic when there are
  some. Then they're checked together against the budget and the similarity limit, and the message
  gives the value that they need.
