// Shows that the sections have the same sentences and words as the quotes.
part of report

spec fn words_of(quotes: [Quote], all: Reviews) -> Int {
  quotes.sum(quote => words_in(quote.excerpt.bytes(all)))
}

proof fn words_shown(section: Section, quotes: [Quote], all: Reviews, side: Side) {
  require section.shows(quotes, all, side)
  claim section.quotes.sum(entry => words_in(entry.text))
    == words_of(on_side(quotes, all, side), all)

  prove section.quotes.map(entry => words_in(entry.text))
    == on_side(quotes, all, side).map(quote => words_in(quote.excerpt.bytes(all)))
}

proof fn two_sides(quotes: [Quote], all: Reviews) {
  require every quote in quotes { all.sides.get(quote.excerpt.review) is some(some(_)) }
  claim words_of(on_side(quotes, all, :praise), all)
      + words_of(on_side(quotes, all, :complaint), all)
    == words_of(quotes, all)
}

// Each entry shows one of the quotes, and together they have this many words.
spec fn are_drawn_from(entries: [Entry], quotes: [Quote], all: Reviews, words: Int) -> Bool {
  entries.sum(entry => words_in(entry.text)) == words and every entry in entries {
    any quote in quotes { entry.shows(quote, all) }
  }
}

proof fn side_shown(
  summary: Report,
  found: Digest,
  all: Reviews,
  asked: [brief.Topic],
  side: Side,
) {
  require summary.shows(found, all, asked)
  require asked.is_empty() or every quote in found.quotes { is_before(quote, asked.size) }
  claim are_drawn_from(
    summary.entries(side),
    found.quotes,
    all,
    words_of(on_side(found.quotes, all, side), all),
  )

  if summary.topics is some(topics) {
    topics_shown(topics, found, all, side)
  } else if (if side == :praise { summary.praise } else { summary.complaints }) is some(section) {
    words_shown(section, found.quotes, all, side)
  }
}

spec fn is_before(quote: Quote, end: Int) -> Bool { quote.topic is some(its) and its < end }

// The quotes under the first topics.
spec fn under_first(quotes: [Quote], end: Int) -> [Quote] {
  quotes.filter(quote => is_before(quote, end))
}

proof fn topics_shown(topics: [Topic], found: Digest, all: Reviews, side: Side) {
  require every at, topic in topics { topic.shows(found, at, all) }
  claim are_drawn_from(
    topics.flat_map(topic => topic.entries(side)),
    found.quotes,
    all,
    words_of(on_side(under_first(found.quotes, topics.size), all, side), all),
  )

  if topics.size > 0 {
    at = topics.size - 1
    topics_shown(topics[..at], found, all, side)
    section = if side == :praise { topics[at].praise } else { topics[at].complaints }
    words_shown(section, under(found.quotes, at), all, side)
    one_more_topic(found.quotes, at, all, side)
    prove every entry in section.quotes {
      any quote in found.quotes { entry.shows(quote, all) }
    }

    prove identical(
      topics.flat_map(topic => topic.entries(side)),
      topics[..at].flat_map(topic => topic.entries(side)) + section.quotes,
    )
  }
}

proof fn one_more_topic(quotes: [Quote], at: Int, all: Reviews, side: Side) {
  claim words_of(on_side(under_first(quotes, at + 1), all, side), all)
    == words_of(on_side(under_first(quotes, at), all, side), all)
      + words_of(on_side(under(quotes, at), all, side), all)
}

spec fn has_quote(entries: [Entry], quote: Quote, all: Reviews) -> Bool {
  any entry in entries { entry.shows(quote, all) }
}

// No quote is lost on its way into the report.
proof fn quote_shown(
  summary: Report,
  found: Digest,
  all: Reviews,
  asked: [brief.Topic],
  quote: Quote,
) {
  require summary.shows(found, all, asked), found.quotes.has(quote)
  require asked.is_empty() or is_before(quote, asked.size)
  require all.sides.get(quote.excerpt.review) is some(some(_))
  claim has_quote(summary.entries(:praise) + summary.entries(:complaint), quote, all)

  if all.sides.get(quote.excerpt.review) is some(some(side)) {
    if summary.topics is some(topics) and quote.topic is some(at) {
      section = if side == :praise { topics[at].praise } else { topics[at].complaints }
      in_section(section, under(found.quotes, at), all, side, quote)
      prove has_quote(topics[at].entries(side), quote, all)
    } else if (if side == :praise { summary.praise } else { summary.complaints }) is some(section) {
      in_section(section, found.quotes, all, side, quote)
    }

    prove has_quote(summary.entries(side), quote, all)
  }
}

proof fn in_section(section: Section, quotes: [Quote], all: Reviews, side: Side, quote: Quote) {
  require section.shows(quotes, all, side), quotes.has(quote)
  require all.sides.get(quote.excerpt.review) is some(some(its)) and its == side
  claim has_quote(section.quotes, quote, all)
}
