# Reviews

## 2027-01-09, at 61d9f60
I found five bugs, all in code that isn't proved, and none in `--keep` itself.

I compared `--keep`, `--topics` and `--avoid` with a model of my own on about 1,500 generated files,
with no difference in quotes, order, support, mentions or refusals. I also tried 120,000 reviews of
jumbled punctuation, each control or invisible character in a quote and then in `--keep`, word forms,
denials, quotation marks, lists, odd CSV, a file cut short, a link, the report as input, a full disk,
one to four cores, 100,000 reviews in four styles, and reviews that repeat one piece 300,000 times.
Nothing panicked.

### Bugs, worst first
Each input is the rows under `reviewer,rating,text`. Options are the defaults unless they're given.

**1. A sentence with "without" agrees with its own denial.**

    Ann,2,It works without a monthly subscription.
    Bob,2,It doesn't work without a monthly subscription.
    Cy,2,It doesn't work without a monthly subscription.

- Right: both are quoted, and Ann has no support. This is a simple sentence and its denial by "n't",
  so NOTES.md's rule 6 applies. The owner's ticket gave that rule as "must hold".
- Got: only Ann's, with "2 other reviewers said something similar". They said the opposite. If Ann
  gives 5 stars and the others 1, her sentence keeps theirs out, and the complaints have "No quotes."

**2. `--avoid` and `--topics` miss regular forms of common words.** With
`--avoid "guarantee, use, ice, die"`:

    Ann,5,Guaranteed to keep coffee hot.
    Bob,5,I used it daily.
    Cy,5,Great for iced tea.
    Di,1,The battery died fast.

- Right: no quotes. README.md says that a term is found in any regular form, and rule 9 says that no
  quote mentions an avoided term.
- Got: all four are quoted. Likewise the topic `Failures: die` is "mentioned by 0" of those who wrote
  "It died after a week.", and keeping that sentence is refused because it "mentions no topic".
- Also missed: use/using, agree/agreed, dye/dyed, age/aging, sue/sued, go/going, lens/lenses,
  canvas/canvases, menu/menus, TV/TVs, ad/ads and shred/shredded.

**3. A name with an apostrophe matches unrelated words.** With a topics file that has
`Brand: O'Neill` and `Rival: L'Oreal`:

    Ann,5,Still hot at eleven o'clock.
    Bob,5,The O-ring seals well.
    Cy,5,Smells like L'Occitane soap.
    Di,5,It holds 1 L of water.

- Right: no quotes and no mentions, since nobody names either brand (rule 9).
- Got: Ann and Bob are quoted under Brand, and Cy and Di under Rival, and each topic is "mentioned by
  2 of 4 reviewers". "I love L'Occitane." also supports "I love L'Oreal.", even at `--similar 1`.

**4. Words inside some quotation marks are quoted as the reviewer's own.**

    Ann,1,The ad says «Best mug ever. It never leaks at all. Buy it now.» and that is a lie.

- Right: one quote. NOTES.md says that a sentence doesn't end inside quotation marks or brackets that
  close in the same paragraph.
- Got: three, which are "The ad says «Best mug ever.", "It never leaks at all." and "Buy it now.» and
  that is a lie." The same happens with `„ “`, `‹ ›`, `” ”`, `“ “` and `{ }`.

**5. "n't" isn't a negation with some ways of typing its apostrophe.**

    Ann,2,The lid doesn;t leak.
    Bob,2,The lid leaks.
    Cy,2,The lid leaks.

- Right: both are quoted, and Ann has no support. NOTES.md says that "n't" is a negation "however its
  apostrophe is typed".
- Got: only Ann's, with "2 other reviewers said something similar". `doesn"t`, `doesn' t`, `doesn''t`
  and the full-width `doesn＇t` agree with "leaks" too.

### For the owner to decide
I saw each of these. They follow the rules as written, but could hurt a copywriter.

README.md doesn't warn of these:
- **Other denials count as agreement.** "Nothing leaks from the lid." gets support from "The lid
  leaks.", or keeps it out. "None", "neither", "barely", "zero" and "leak-free" agree with it too, as
  do `doesn&#39;t` and `doesnâ€™t`, which exported reviews can have.
- **`--avoid` goes by spelling.** `Nescafe` lets "Nescafé" through, and `wifi` lets "Wi-Fi" through.
  So does `recommend`, if the review's word has an invisible soft hyphen.
- **A heading joins the list item before it.** In a list of pros and cons, one quote is "Easy to clean
  Cons:". The items under "Cons:" are then praise, if the review has five stars.
- **A stray `"` can swallow other people's reviews.** In a tab-separated file, if one text starts with
  it and a later one ends with it, the rows between are quoted as the first reviewer's.

README.md or NOTES.md names these:
- **Keeping a complaint can turn it into praise.** If a five-star review has "The lid leaks." before
  two one-star reviews do, keeping it shows it as praise with no support, and the complaint is gone.
- **New reviews can end a report that has kept quotes.** Two that were accepted together were refused
  after five reviews were added, until the limit rose from 0.2 to 0.44. NOTES.md's open question
  covers this.
- **Praise can hide a complaint.** One "The lid seals well." keeps out two "The lid seals badly."
- **Half a sentence can be quoted.** "I would never pay Rs. 500 for this mug." gives "500 for this
  mug.", and a file that's cut short gives "Great mug if you".
- **Negation can be misread.** "I can't recommend it." supports "I can't recommend it enough.", and
  "The 16 oz. mug doesn't leak." keeps out "The 16 oz. mug leaks."
- **Words with one stem agree.** "I hate the hat." supports "I hate the color."
- **Blank names are one person,** so in an anonymous file no quote has any support.
- **Some options are costly.** On 100,000 reviews, `--similar 0.1` took 8 s and 2.4 GB. I stopped
  `-w 10000000 --max-similarity 1` after a minute.
