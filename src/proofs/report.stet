// Shows that the two sections have the same words as the quotes.
part of report

spec fn words_of(quotes: [Quote], all: Reviews) -> Int {
  quotes.sum(quote => words_in(quote.excerpt.bytes(all)))
}

proof fn words_shown(section: Section, quotes: [Quote], all: Reviews, side: Side) {
  require section.shows(quotes, all, side)
  claim section.quotes.sum(entry => words_in(entry.text))
    == words_of(on_side(quotes, all, side), all)

  prove section.quotes.map(entry => words_in(entry.text))
    == on_side(quotes, all, side).map(quote => words_in(quote.excerpt.bytes(all)))
}

proof fn two_sides(quotes: [Quote], all: Reviews) {
  require every quote in quotes { all.sides.get(quote.excerpt.review) is some(some(_)) }
  claim words_of(on_side(quotes, all, :praise), all)
      + words_of(on_side(quotes, all, :complaint), all)
    == words_of(quotes, all)
}
