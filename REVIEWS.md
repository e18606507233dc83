# Reviews
Each review describes the program at its commit. README.md gives what remains of these bugs and gaps.

## 2027-01-09, at 61d9f60
I found five bugs, all in code that isn't proved, and none in `--keep` itself.

I compared `--keep`, `--topics` and `--avoid` with a model of my own on about 1,500 generated files,
with no difference in quotes, order, support, mentions or refusals. I also tried 120,000 reviews of
jumbled punctuation, each control or invisible character in a quote and then in `--keep`, word forms,
denials, quotation marks, lists, odd CSV, a file cut short, a link, the report as input, a full disk,
one to four cores, 100,000 reviews in four styles, and reviews that repeat one piece 300,000 times.
Nothing panicked.

### Bugs, worst first
Each input is the rows under `reviewer,rating,text`. Options are the defaults unless they're given.

**1. A sentence with "without" agrees with its own denial.**

    Ann,2,It works without a monthly subscription.
    Bob,2,It doesn't work without a monthly subscription.
    Cy,2,It doesn't work without a monthly subscription.

- Right: both are quoted, and Ann has no support. This is a simple sentence and its denial by "n't",
  so NOTES.md's rule 6 applies. The owner's ticket gave that rule as "must hold".
- Got: only Ann's, with "2 other reviewers said something similar". They said the opposite. If Ann
  gives 5 stars and the others 1, her sentence keeps theirs out, and the complaints have "No quotes."

**2. `--avoid` and `--topics` miss regular forms of common words.** With
`--avoid "guarantee, use, ice, die"`:

    Ann,5,Guaranteed to keep coffee hot.
    Bob,5,I used it daily.
    Cy,5,Great for iced tea.
    Di,1,The battery died fast.

- Right: no quotes. README.md says that a term is found in any regular form, and rule 9 says that no
  quote mentions an avoided term.
- Got: all four are quoted. Likewise the topic `Failures: die` is "mentioned by 0" of those who wrote
  "It died after a week.", and keeping that sentence is refused because it "mentions no topic".
- Also missed: use/using, agree/agreed, dye/dyed, age/aging, sue/sued, go/going, lens/lenses,
  canvas/canvases, menu/menus, TV/TVs, ad/ads and shred/shredded.

**3. A name with an apostrophe matches unrelated words.** With a topics file that has
`Brand: O'Neill` and `Rival: L'Oreal`:

    Ann,5,Still hot at eleven o'clock.
    Bob,5,The O-ring seals well.
    Cy,5,Smells like L'Occitane soap.
    Di,5,It holds 1 L of water.

- Right: no quotes and no mentions, since nobody names either brand (rule 9).
- Got: Ann and Bob are quoted under Brand, and Cy and Di under Rival, and each topic is "mentioned by
  2 of 4 reviewers". "I love L'Occitane." also supports "I love L'Oreal.", even at `--similar 1`.

**4. Words inside some quotation marks are quoted as the reviewer's own.**

    Ann,1,The ad says «Best mug ever. It never leaks at all. Buy it now.» and that is a lie.

- Right: one quote. NOTES.md says that a sentence doesn't end inside quotation marks or brackets that
  close in the same paragraph.
- Got: three, which are "The ad says «Best mug ever.", "It never leaks at all." and "Buy it now.» and
  that is a lie." The same happens with `„ “`, `‹ ›`, `” ”`, `“ “` and `{ }`.

**5. "n't" isn't a negation with some ways of typing its apostrophe.**

    Ann,2,The lid doesn;t leak.
    Bob,2,The lid leaks.
    Cy,2,The lid leaks.

- Right: both are quoted, and Ann has no support. NOTES.md says that "n't" is a negation "however its
  apostrophe is typed".
- Got: only Ann's, with "2 other reviewers said something similar". `doesn"t`, `doesn' t`, `doesn''t`
  and the full-width `doesn＇t` agree with "leaks" too.

### For the owner to decide
I saw each of these. They follow the rules as written, but could hurt a copywriter.

README.md doesn't warn of these:
- **Other denials count as agreement.** "Nothing leaks from the lid." gets support from "The lid
  leaks.", or keeps it out. "None", "neither", "barely", "zero" and "leak-free" agree with it too, as
  do `doesn&#39;t` and `doesnâ€™t`, which exported reviews can have.
- **`--avoid` goes by spelling.** `Nescafe` lets "Nescafé" through, and `wifi` lets "Wi-Fi" through.
  So does `recommend`, if the review's word has an invisible soft hyphen.
- **A heading joins the list item before it.** In a list of pros and cons, one quote is "Easy to clean
  Cons:". The items under "Cons:" are then praise, if the review has five stars.
- **A stray `"` can swallow other people's reviews.** In a tab-separated file, if one text starts with
  it and a later one ends with it, the rows between are quoted as the first reviewer's.

README.md or NOTES.md names these:
- **Keeping a complaint can turn it into praise.** If a five-star review has "The lid leaks." before
  two one-star reviews do, keeping it shows it as praise with no support, and the complaint is gone.
- **New reviews can end a report that has kept quotes.** Two that were accepted together were refused
  after five reviews were added, until the limit rose from 0.2 to 0.44. NOTES.md's open question
  covers this.
- **Praise can hide a complaint.** One "The lid seals well." keeps out two "The lid seals badly."
- **Half a sentence can be quoted.** "I would never pay Rs. 500 for this mug." gives "500 for this
  mug.", and a file that's cut short gives "Great mug if you".
- **Negation can be misread.** "I can't recommend it." supports "I can't recommend it enough.", and
  "The 16 oz. mug doesn't leak." keeps out "The 16 oz. mug leaks."
- **Words with one stem agree.** "I hate the hat." supports "I hate the color."
- **Blank names are one person,** so in an anonymous file no quote has any support.
- **Some options are costly.** On 100,000 reviews, `--similar 0.1` took 8 s and 2.4 GB. I stopped
  `-w 10000000 --max-similarity 1` after a minute.

## 2027-01-09, second review, at 01fcb81
I found seven more bugs, all in code that isn't proved. The code hasn't changed since the review
above, so its five are still open.

I looked where that one didn't. On 60 files of 1,500 or 4,500 reviews, I compared the whole ranking
and every quote's support with a model of my own, with long sentences, prolific reviewers and five
values of `--similar`. Support agreed exactly, and the ranking did apart from rounding. On 150 CSV
files that are read in several pieces, with each separator, blank lines and doubled quotes, every
text, name, id, row number and rating was right, and the text report agreed with JSON. I also tried
headers, ratings, topics files, odd options, signs and numbers in denials and terms, lists, nested
quotations, boilerplate, reviews with no punctuation, and a million reviews. Nothing panicked, and
the slowest run took 7 s.

### Bugs, worst first
Each input is the rows under `reviewer,rating,text`, unless it has a header. Options are the defaults
unless they're given.

**6. A sentence with a negative number agrees with its own denial.**

    Ann,2,It works at -20 degrees.
    Bob,2,It doesn't work at -20 degrees.
    Cy,2,It doesn't work at -20 degrees.

- Right: both are quoted, and Ann has no support, as with "20 degrees" or Unicode's "−20". A minus
  sign isn't a dash, so this is one clause, and NOTES.md's must-hold rule 6 applies.
- Got: only Ann's, with "2 other reviewers said something similar". If Ann gives 5 stars and the
  others 1, the complaints have no quote. "It fits 12- or 16-ounce cans." agrees with its denial too.

**7. A list's numbers count as things that reviewers said.**

    Ann,1,1. The lid leaks. 2. It rusts fast.
    Bob,1,1. The lid leaks. 2. The paint chips.
    Cy,1,1. The base dents. 2. It tastes odd.
    Di,1,It lasted 2 days.

- Right: "The lid leaks." comes first, and Di has no support, since nobody else says how long it
  lasted. That's the report if each item has its own line.
- Got: "It lasted 2 days." comes first, with "3 other reviewers said something similar". With
  `--min-words 1`, the first two quotes are "2." and "1.", which aren't sentences (rule 1).

**8. A quotation inside a quotation lets an ad's words be quoted as the reviewer's.** Unlike bug 4,
this has only the keyboard's own marks.

    Ann,1,"The ad says ""Our ""Titan"" mug is the best. It never leaks at all. Buy it now."" and that is a lie."

- Right: one quote, as with curly marks. NOTES.md says that a sentence doesn't end inside quotation
  marks or brackets that close in the same paragraph.
- Got: three, which are `The ad says "Our "Titan" mug is the best.`, `It never leaks at all.` and
  `Buy it now." and that is a lie.` The same happens with `rockin'` inside single quotation marks, and
  with `:)` inside brackets.

**9. A small, valid file is refused if a review has several lines.**

    reviewer;rating;text
    Ann;5;"Nice mug, good size.
    Hot, even outside.
    Fits my car, just."

- Right: three quotes, as with commas for the semicolons. NOTES.md allows both, and tabs and bars.
- Got: exit code 1, and `the first row has no column called "reviewer"`, which is false. It happens
  with tabs and bars too, and with commas if a review has a list of three items with a tab after each
  bullet. None of 600 files with 1,000 reviews was refused.

**10. `--avoid` misses regular forms of words that have an accent or a digit.** This widens bug 2.
With `--avoid "café, sauté, PS5"`:

    Ann,5,Better than most cafés.
    Bob,5,Great for sautéed onions.
    Cy,5,Works with both PS5s.

- Right: no quotes, since README.md says that a term is found in any regular form (rule 9).
- Got: all three are quoted.

**11. Two unused columns with one name refuse the file.**

    reviewer,rating,text,photo,photo
    Ann,5,Keeps coffee hot.,a.jpg,b.jpg

- Right: Ann is quoted. NOTES.md says that other columns are ignored.
- Got: exit code 1, and "two columns have the same name, on line 1".

**12. Repeating a sentence can win a tie.** With `-w 3`, Bob writes "Keeps coffee hot.", and in the
next row Ann writes "Nice green color." ten times. Both give 5 stars.

- Right: Bob's, as when she writes it nine times. NOTES.md says that one reviewer's similar sentences
  share one vote, and that the earlier in the file wins a tie.
- Got: Ann's.

### For the owner to decide
I saw each of these. They follow the rules as written, but could hurt a copywriter.

README.md doesn't warn of these:
- **Text that no customer wrote can rank first.** If each review ends with "[This review was collected
  as part of a promotion.]", that's the top quote. If each has the seller's reply, "Our mugs never
  leak." is credited to a reviewer, with the others as its support.
- **A list's items lose what introduces them.** Under "Do not buy this if you want:", the item "Cold
  coffee by noon" is quoted alone, as praise. So is "- Very heavy lid", in a list of + and - items.
- **A question or a comparison can agree with its opposite.** "Does the lid leak? No." gives the quote
  "Does the lid leak?", supported by "The lid leaks." And "This is better than Yeti." supports "Yeti
  is better than this.", even at `--similar 1`.
- **Numbers and signs in a term are loose.** `1.5 L` finds "5.1 L", `$20` finds "20 hours", `AT&T`
  finds "T-shirt" and `USB-A` finds "USB-C", but `16 oz` misses "16oz".
- **Some products can't be named.** `can` is refused, `cans` misses "a soda can", and `can holder`
  finds "cup holder".
- **`--avoid cheap` lets "cheaper", "cheapest" and "cheaply" through.**
- **A topic's terms can run together.** `Heat: hot; warm` and `Heat: hot or warm` are each one term,
  so "Keeps coffee hot." isn't a mention. If lines end in a lone CR, all topics but the first are lost.

README.md or NOTES.md names the rule behind these, but not the harm:
- **Without names, the ranking is lost too.** If all the names are blank, or all "Amazon Customer",
  one "The box was dented." ranks ahead of 500 later reviews that say "The lid leaks."
- **"Note" agrees with a bare negation.** "It came with a note." is supported by "I would not." and
  "It is not for me."
