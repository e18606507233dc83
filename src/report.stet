// Writes the quotes out, as text for people or as JSON.
part proofs/report

import json { Json }
import printf
import unicode
import ./digest { Quote, Settings }
import ./reviews { Reviews, Side }
import ./sentences
import ./words { words_in }

pub data Report {
  budget: Size,
  words: Int,
  praise: Section,
  complaints: Section,
  mixed_reviews: Size,
}

pub data Section { reviews: Size, reviewers: Size, quotes: List<Entry> }

pub data Entry {
  text: Text,
  review: Text,
  reviewer: Text,
  rating: reviews.Rating,
  other_reviewers: Size,
}

Report is Json

// The entry has the quote's very bytes and its support, and cites the review that they're from.
spec fn Entry.shows(self, quote: Quote, all: Reviews) -> Bool {
  review = quote.excerpt.review
  @text.bytes == quote.excerpt.bytes(all)
    and @review == all.id(review)
    and @reviewer == all.name(review)
    and @rating == all.rating(review)
    and @other_reviewers == quote.supporters
}

spec fn on_side(quotes: [Quote], all: Reviews, side: Side) -> [Quote] {
  quotes.filter(quote => all.sides.get(quote.excerpt.review) is some(some(its)) and its == side)
}

// The section has just the quotes from this side's reviews, in their order.
spec fn Section.shows(self, quotes: [Quote], all: Reviews, side: Side) -> Bool {
  own = on_side(quotes, all, side)
  @quotes.size == own.size and every at, entry in @quotes { entry.shows(own[at], all) }
}

// The entry is one of the sentences of a review, and has that review's id, name and rating.
spec fn Entry.is_from(self, all: Reviews, review: Int) -> Bool {
  @review == all.id(review)
    and @reviewer == all.name(review)
    and @rating == all.rating(review)
    and any span in sentences.split(all.text(review)) {
      span.is_within(all.text_bytes(review))
        and @text.bytes == span.bytes_in(all.text_bytes(review))
    }
}

// Selects the quotes, and reports them.
pub fn summarize(all: Reviews, settings: Settings) -> Report {
  claim result.praise.shows(digest.of(all, settings).quotes, all, :praise)
  claim result.complaints.shows(digest.of(all, settings).quotes, all, :complaint)

  // These are about what a copywriter gets, however it was selected.
  spec entries = result.praise.quotes + result.complaints.quotes
  claim every entry in entries {
    any review in 0..all.count() { entry.is_from(all, review) }
  }

  claim entries.sum(entry => words_in(entry.text))
    == result.words
    <= result.budget
    == settings.limits.budget
  claim every entry in result.praise.quotes { entry.rating >= 4 }
  claim every entry in result.complaints.quotes { entry.rating <= 2 }

  quotes = digest.of(all, settings).quotes
  summary = Report.of(all, quotes, settings.limits.budget)
  proof {
    words_shown(summary.praise, quotes, all, :praise)
    words_shown(summary.complaints, quotes, all, :complaint)
    two_sides(quotes, all)
  }

  summary
}

fn Report.of(all: Reviews, quotes: [Quote], budget: Size) -> Report {
  claim result.praise.shows(quotes, all, :praise)
  claim result.complaints.shows(quotes, all, :complaint)
  claim every entry in result.praise.quotes { entry.rating >= 4 }
  claim every entry in result.complaints.quotes { entry.rating <= 2 }
  claim result.budget == budget and result.words == quotes.sum(quote => quote.excerpt.words)

  Report {
    budget,
    words: quotes.sum(quote => quote.excerpt.words),
    praise: Section.of(all, quotes, :praise),
    complaints: Section.of(all, quotes, :complaint),
    mixed_reviews: all.sides.count(side => side is none),
  }
}

fn Section.of(all: Reviews, quotes: [Quote], side: Side) -> Section {
  claim result.shows(quotes, all, side)
  claim every entry in result.quotes { reviews.side_of(entry.rating) == side }

  var has_written = List.filled(all.count(), false)
  for review, reviewer in all.reviewers { has_written[reviewer] |= all.sides[review] == side }
  own = quotes.filter(quote => all.sides[quote.excerpt.review] == side)
  Section {
    reviews: all.sides.count(each => each == side),
    reviewers: has_written.count(has => has),
    quotes: own.map(quote => Entry.of(all, quote)),
  }
}

fn Entry.of(all: Reviews, quote: Quote) -> Entry {
  claim result.shows(quote, all)

  review = quote.excerpt.review
  Entry {
    text: quote.excerpt.text(all),
    review: all.id(review),
    reviewer: all.name(review),
    rating: all.rating(review),
    other_reviewers: quote.supporters,
  }
}

pub fn Report.json(self) -> Text {
  claim result.ends_with("\n") and json.spells(result.bytes[..result.size - 1], self)

  "{json.encode(self)}\n"
}

pub fn Report.text(self) -> Text {
  var footer = "{@words.with_commas()} of {@budget.with_noun("word")} used."
  if @mixed_reviews > 0 {
    footer += " {@mixed_reviews.with_noun("mixed review")} left out."
  }

  "{@praise.text("Praise")}\n{@complaints.text("Complaints")}\n{footer}\n"
}

fn Section.text(self, title: Str) -> Text {
  var out = "{title} ({@reviews.with_noun("review")} by {@reviewers.with_noun("reviewer")})\n"
  if @quotes.is_empty() { out += "\n  No quotes.\n" }
  for entry in @quotes {
    out += "\n  “{on_one_line(entry.text)}”\n    {entry.credit()}\n"
  }

  out
}

fn Entry.credit(self) -> Text {
  name: Text = if @reviewer.is_blank() { "Anonymous" } else { on_one_line(@reviewer.trim()) }
  stars = @rating.text().without_trailing_zeros()
  support: Text = match @other_reviewers {
    0 => "no other reviewer"
    else => @other_reviewers.with_noun("other reviewer")
  }

  "{name}, {stars}/5, review {on_one_line(@review)} · {support} said something similar"
}

// Shows tabs and line breaks as spaces, and keeps a stranger's text from controlling the terminal.
fn on_one_line(text: Str) -> Text {
  parts = unicode.split_where(text, c => c.is_space() and c.is_unsafe_to_print())
  printf.replace_control_chars(parts.filter(part => not part.is_empty()).join(" "))
}
