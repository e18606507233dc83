// Writes the quotes out, as text for people or as JSON.
part proofs/report

import json { Json }
import printf
import unicode
import ./brief
import ./digest { Digest, Quote, Settings }
import ./reviews { Reviews, Side }
import ./sentences
import ./words { wording_of, words_in }

// It has either `praise` and `complaints`, or `topics`. JSON leaves out a field that's none.
pub data Report {
  budget: Size,
  words: Int,
  praise: Section? = none,
  complaints: Section? = none,
  topics: List<Topic>? = none,
  mixed_reviews: Size,
}

pub data Topic { name: Text, praise: Section, complaints: Section }

// Only a topic's sections have `mentioned_by`.
pub data Section { reviews: Size, reviewers: Size, mentioned_by: Size? = none, quotes: List<Entry> }

pub data Entry {
  text: Text,
  review: Text,
  reviewer: Text,
  rating: reviews.Rating,
  other_reviewers: Size,
}

Report is Json

// The entry has the quote's very bytes and its support, and cites the review that they're from.
spec fn Entry.shows(self, quote: Quote, all: Reviews) -> Bool {
  review = quote.excerpt.review
  @text.bytes == quote.excerpt.bytes(all)
    and @review == all.id(review)
    and @reviewer == all.name(review)
    and @rating == all.rating(review)
    and @other_reviewers == quote.supporters
}

spec fn on_side(quotes: [Quote], all: Reviews, side: Side) -> [Quote] {
  quotes.filter(quote => all.sides.get(quote.excerpt.review) is some(some(its)) and its == side)
}

// The section has just the quotes from this side's reviews, in their order.
spec fn Section.shows(self, quotes: [Quote], all: Reviews, side: Side) -> Bool {
  own = on_side(quotes, all, side)
  @quotes.size == own.size and every at, entry in @quotes { entry.shows(own[at], all) }
}

spec fn under(quotes: [Quote], topic: Int) -> [Quote] {
  quotes.filter(quote => quote.topic is some(its) and its == topic)
}

// The sections have just the quotes and the tally of the topic at this position.
spec fn Topic.shows(self, found: Digest, at: Int, all: Reviews) -> Bool {
  found.tallies.get(at) is some(tally)
    and @praise.shows(under(found.quotes, at), all, :praise)
    and @complaints.shows(under(found.quotes, at), all, :complaint)
    and @praise.mentioned_by == tally.praise
    and @complaints.mentioned_by == tally.complaints
}

// The report has two sections for each topic that was asked for, or else just two.
spec fn Report.shows(self, found: Digest, all: Reviews, asked: [brief.Topic]) -> Bool {
  match (@praise, @complaints, @topics) {
    (some(praise), some(complaints), none) => asked.is_empty()
      and praise.shows(found.quotes, all, :praise)
      and complaints.shows(found.quotes, all, :complaint)
    (none, none, some(topics)) => topics.size == asked.size > 0
      and every at, topic in topics { topic.name == asked[at].name and topic.shows(found, at, all) }
    else => false
  }
}

spec fn Topic.entries(self, side: Side) -> [Entry] {
  if side == :praise { @praise.quotes } else { @complaints.quotes }
}

// All that the report has under this side's headings.
spec fn Report.entries(self, side: Side) -> [Entry] {
  section = if side == :praise { @praise } else { @complaints }
  (section?.quotes else []) + (@topics else []).flat_map(topic => topic.entries(side))
}

// The entry is one of the sentences of a review, and has that review's id, name and rating.
spec fn Entry.is_from(self, all: Reviews, review: Int) -> Bool {
  @review == all.id(review)
    and @reviewer == all.name(review)
    and @rating == all.rating(review)
    and any span in sentences.split(all.text(review)).sentences {
      span.is_within(all.text_bytes(review))
        and @text.bytes == span.bytes_in(all.text_bytes(review))
    }
}

// Selects the quotes, and reports them.
pub fn summarize(all: Reviews, settings: Settings) -> Report {
  claim if settings.kept.is_empty() { succeeds }
  claim if succeeds { result.shows(digest.of(all, settings), all, settings.topics) }

  // These are about what a copywriter gets, however it was selected.
  spec entries = result.entries(:praise) + result.entries(:complaint)
  claim if succeeds {
    every entry in entries {
      any review in 0..all.count() { entry.is_from(all, review) }
    }
  }

  claim if succeeds {
    every written in settings.kept {
      any entry in entries { wording_of(entry.text) == wording_of(written) }
    }
  }

  claim if succeeds {
    entries.sum(entry => words_in(entry.text))
      == result.words
      <= result.budget
      == settings.limits.budget
  }

  claim if succeeds {
    every entry in result.entries(:praise) { entry.rating >= 4 }
  }

  claim if succeeds {
    every entry in result.entries(:complaint) { entry.rating <= 2 }
  }

  found = digest.of(all, settings)
  summary = Report.of(all, found, settings.topics, settings.limits.budget)
  proof {
    side_shown(summary, found, all, settings.topics, :praise)
    side_shown(summary, found, all, settings.topics, :complaint)
    two_sides(found.quotes, all)
    prove words_of(found.quotes, all) == found.quotes.sum(quote => quote.excerpt.words)
    prove every quote in found.quotes {
      has_quote(summary.entries(:praise) + summary.entries(:complaint), quote, all)
    } by {
      quote_shown(summary, found, all, settings.topics, quote)
    }
  }

  summary
}

fn Report.of(all: Reviews, found: Digest, asked: [brief.Topic], budget: Size) -> Report {
  claim result.shows(found, all, asked)
  claim every entry in result.entries(:praise) { entry.rating >= 4 }
  claim every entry in result.entries(:complaint) { entry.rating <= 2 }
  claim result.budget == budget and result.words == found.quotes.sum(quote => quote.excerpt.words)

  words = found.quotes.sum(quote => quote.excerpt.words)
  mixed_reviews = all.sides.count(side => side is none)
  praise = Section.of(all, found.quotes, :praise)
  complaints = Section.of(all, found.quotes, :complaint)
  if asked.is_empty() {
    return Report { budget, words, praise, complaints, mixed_reviews }
  }

  topics = List.filled_by(asked.size, at => {
    own = found.quotes.filter(quote => quote.topic == at)
    tally = found.tallies[at]
    Topic {
      name: asked[at].name,
      praise: praise.for_topic(tally.praise, entries_of(all, own, :praise)),
      complaints: complaints.for_topic(tally.complaints, entries_of(all, own, :complaint)),
    }
  })

  prove every topic in topics {
    (every entry in topic.praise.quotes { entry.rating >= 4 })
      and every entry in topic.complaints.quotes { entry.rating <= 2 }
  }

  Report { budget, words, topics, mixed_reviews }
}

fn Section.of(all: Reviews, quotes: [Quote], side: Side) -> Section {
  claim result.shows(quotes, all, side)
  claim every entry in result.quotes { reviews.side_of(entry.rating) == side }

  var has_written = List.filled(all.count(), false)
  for review, reviewer in all.reviewers { has_written[reviewer] |= all.sides[review] == side }
  Section {
    reviews: all.sides.count(each => each == side),
    reviewers: has_written.count(has => has),
    quotes: entries_of(all, quotes, side),
  }
}

// A topic's section has the whole side's counts of reviews and reviewers.
fn Section.for_topic(self, mentioned_by: Size, take quotes: List<Entry>) -> Section {
  Section { reviews: @reviews, reviewers: @reviewers, mentioned_by, quotes }
}

fn entries_of(all: Reviews, quotes: [Quote], side: Side) -> List<Entry> {
  claim result.size == on_side(quotes, all, side).size
  claim every at, entry in result { entry.shows(on_side(quotes, all, side)[at], all) }
  claim every entry in result { reviews.side_of(entry.rating) == side }

  quotes.filter(quote => all.sides[quote.excerpt.review] == side).map(quote => Entry.of(all, quote))
}

fn Entry.of(all: Reviews, quote: Quote) -> Entry {
  claim result.shows(quote, all)

  review = quote.excerpt.review
  Entry {
    text: quote.excerpt.text(all),
    review: all.id(review),
    reviewer: all.name(review),
    rating: all.rating(review),
    other_reviewers: quote.supporters,
  }
}

pub fn Report.json(self) -> Text {
  claim result.ends_with("\n") and json.spells(result.bytes[..result.size - 1], self)

  "{json.encode(self)}\n"
}

pub fn Report.text(self) -> Text {
  var footer = "{@words.with_commas()} of {@budget.with_noun("word")} used."
  if @mixed_reviews > 0 {
    footer += " {@mixed_reviews.with_noun("mixed review")} left out."
  }

  var parts = List<Text>()
  if @praise is some(section) { parts.push(section.text("Praise")) }
  if @complaints is some(section) { parts.push(section.text("Complaints")) }
  for topic in @topics else [] {
    name = on_one_line(topic.name)
    parts.push(topic.praise.text("{name}: praise"))
    parts.push(topic.complaints.text("{name}: complaints"))
  }

  "{parts.join("\n")}\n{footer}\n"
}

fn Section.text(self, title: Str) -> Text {
  counted = match @mentioned_by {
    some(count) => "mentioned by {count.with_commas()} of"
    none => "{@reviews.with_noun("review")} by"
  }

  var out = "{title} ({counted} {@reviewers.with_noun("reviewer")})\n"
  if @quotes.is_empty() { out += "\n  No quotes.\n" }
  for entry in @quotes {
    out += "\n  “{on_one_line(entry.text)}”\n    {entry.credit()}\n"
  }

  out
}

fn Entry.credit(self) -> Text {
  name: Text = if @reviewer.is_blank() { "Anonymous" } else { on_one_line(@reviewer.trim()) }
  stars = @rating.text().without_trailing_zeros()
  support: Text = match @other_reviewers {
    0 => "no other reviewer"
    else => @other_reviewers.with_noun("other reviewer")
  }

  "{name}, {stars}/5, review {on_one_line(@review)} · {support} said something similar"
}

// Shows tabs and line breaks as spaces, and keeps a stranger's text from controlling the terminal.
fn on_one_line(text: Str) -> Text {
  parts = unicode.split_where(text, c => c.is_space() and c.is_unsafe_to_print())
  printf.replace_control_chars(parts.filter(part => not part.is_empty()).join(" "))
}
