import random
import ./plain
import ./plain_sentences
import ./samples { random_reviews, reviews_of }

pub fn settings_for(budget: Size, min_words: Size = 1) -> Settings {
  limits = Limits { budget, max_similarity: vectors.score_of(0.3) }
  Settings { limits, min_words, threshold: vectors.score_of(0.4), cores: 3 }
}

fn quotes(all: Reviews, settings: Settings) -> List<Quote> { of(all, settings).quotes }

pub fn summary(all: Reviews, settings: Settings) -> List<Text> {
  quotes(all, settings).map(quote => "{quote.excerpt.text(all)} {quote.supporters}")
}

expect quotes(reviews_of([]), settings_for(99)).is_empty()

test "a reviewer supports a quote once, and its author and the other side don't at all" {
  all = reviews_of([
    (0, 5, "Stays hot. It stays hot."),
    (1, 5, "Stayed hot. Stays hot!"),
    (1, 4, "It really stays hot."),
    (2, 1, "Stays too hot."),
    (3, 3, "Stays hot."),
  ])
  expect summary(all, settings_for(99)) == ["Stays hot. 1"]
}

test "a small budget goes to what most people say" {
  all = reviews_of([(0, 5, "Lovely green."), (1, 5, "Stays hot."), (2, 4, "Stayed hot.")])
  expect summary(all, settings_for(3)) == ["Stays hot. 1"]
}

test "a sentence that's too short to quote still gives support" {
  all = reviews_of([(0, 1, "Leaks!"), (1, 1, "It really leaks. It is what it is.")])
  expect summary(all, settings_for(99, min_words: 3)) == ["It really leaks. 1"]
}

test "an avoided sentence still counts toward another's rank and support" {
  all = reviews_of([(0, 5, "Lovely green."), (1, 5, "Stays hot."), (2, 4, "Stays hot, like Yeti.")])
  settings = Settings { ..settings_for(3), avoided: brief.terms("yeti") }
  expect summary(all, settings) == ["Stays hot. 1"]
}

// Remarks on one theme have the same keywords, and those on different themes have none in common.
table Remark | text: Str                            | words: Int | theme: Int {
  hot        | "Stays hot."                         | 2          | 0
  stayed_hot | "It really stayed hot!"              | 4          | 0
  leaks      | "The lid leaks."                     | 3          | 1
  leaked     | "Leaking\u{a0}lids?"                 | 2          | 1
  cafe       | "Dr. Lee's café sells it for $4.50." | 7          | 2
}

type Person = Int where 0 <= it <= 3
type WholeStars = Int where 1 <= it <= 5
data Draft { person: Person, stars: WholeStars, remarks: List<Remark> }

test "the rules hold for any reviews" (drafts: List<Draft>, size: u8) {
  budget = size % 20
  all = reviews_of(drafts.map(draft => {
    text = draft.remarks.map(remark => remark.text).join(" ")
    (Size(draft.person), reviews.Rating(reviews.Stars.units(draft.stars * 100)), text)
  }))

  var words = 0, themes = Set<Int>()
  for quote in quotes(all, settings_for(budget)) {
    excerpt = quote.excerpt
    source = drafts[excerpt.review]
    remark = try source.remarks.first_where(each => each.text == excerpt.text(all))
    words += remark.words
    expect themes.add(remark.theme)

    side_stars = if all.sides[excerpt.review] == :praise { [4, 5] } else { [1, 2] }
    expect side_stars.has(source.stars)
    agreeing = drafts.filter(draft => {
      side_stars.has(draft.stars) and draft.remarks.any(each => each.theme == remark.theme)
    })

    expect quote.supporters == Set.of(agreeing.map(draft => draft.person)).size - 1
  }

  expect words <= budget
  for draft in drafts.filter(each => each.stars != 3) {
    expect draft.remarks.all(remark => themes.has(remark.theme) or words + remark.words > budget)
  }
}

fn matches_plain_version(listed: [reviews.Review], settings: Settings) -> Bool {
  all = Reviews.of(listed)
  found = quotes(all, settings).map(quote => {
    (Int(quote.excerpt.review), "{quote.excerpt.text(all)}", Int(quote.supporters))
  })

  found == plain.quotes(listed, settings)
}

test "the quotes are the plain version's" (
  seed: u64,
  count: u8,
  budget: u8,
  limit: vectors.Fraction,
) {
  limits = Limits { budget, max_similarity: vectors.score_of(limit) }
  settings = Settings { limits, min_words: count % 4, threshold: vectors.score_of(0.35) }
  expect matches_plain_version(random_reviews(seed, count % 13), settings)
}

test "the quotes of many reviews are the plain version's, with a small budget or a large one" {
  expect matches_plain_version(random_reviews(1, 120), settings_for(each(40, 9999)))
}

test "with avoided terms, the quotes are the plain version's" (seed: u64, count: u8, budget: u8) {
  var rng = random.new(seed)
  avoided = brief.terms(samples.random_terms(edit rng))
  settings = Settings { ..settings_for(budget), avoided }
  expect matches_plain_version(random_reviews(seed, count % 13), settings)
}

test "each topic's quotes and mentions are the plain version's" (
  seed: u64,
  count: u8,
  budget: u8,
  limit: vectors.Fraction,
) {
  var rng = random.new(seed)
  settings = Settings {
    ..settings_for(budget, min_words: count % 4),
    limits: Limits { budget, max_similarity: vectors.score_of(limit) },
    topics: List.filled_by(1 + rng.below(4), at => {
      Topic { name: "T{at}", terms: brief.terms(samples.random_terms(edit rng)) }
    }),
    avoided: if rng.below(2) == 0 { [] } else { brief.terms(samples.random_terms(edit rng)) },
  }

  listed = random_reviews(seed, count % 25)
  all = Reviews.of(listed)
  found = of(all, settings)
  expect matches_plain_version(listed, settings)
  expect found.quotes.map(quote => quote.topic) == plain.topics_of_quotes(listed, settings)
  expect found.tallies == settings.topics.map(topic => Tally {
    praise: plain.mentioned_by(listed, topic, :praise),
    complaints: plain.mentioned_by(listed, topic, :complaint),
  })
}

// Up to four of the reviews' sentences, some respaced. They may be mixed, unquotable or the same.
fn random_kept(edit rng: random.Rng, listed: [reviews.Review]) -> List<Text> {
  texts = listed.flat_map(review => {
    plain_sentences.split(review.text).map(span => "{review.text[span.start..span.end]}")
  })

  if texts.is_empty() { return ["Nothing."] }
  List.filled_by(1 + rng.below(4), _ => {
    texts[rng.below(texts.size)].replace(" ", [" ", "\t\n"][rng.below(2)])
  })
}

fn with_random_kept(seed: u64, listed: [reviews.Review]) -> Settings {
  var rng = random.new(seed)
  Settings {
    ..settings_for(rng.below(60), min_words: rng.below(6)),
    topics: List.filled_by(rng.below(2) * rng.below(6), at => {
      Topic { name: "T{at}", terms: brief.terms(samples.random_terms(edit rng)) }
    }),
    avoided: if rng.below(4) > 0 { [] } else { brief.terms(samples.random_terms(edit rng)) },
    kept: random_kept(edit rng, listed),
  }
}

// Most draws are refused, so it checks that enough of them give a report.
test "with kept sentences, the quotes and the refusals are the plain version's" {
  var reports = 0, reports_by_topic = 0
  for seed in 0..600 {
    listed = random_reviews(u64(seed), 12)
    settings = with_random_kept(u64(seed), listed)
    all = Reviews.of(listed)
    if plain.is_refused(listed, settings) {
      expect of(all, settings) fails favorites.Refusal { .. }
      continue
    }

    expect matches_plain_version(listed, settings)
    expect quotes(all, settings).map(quote => quote.topic)
      == plain.topics_of_quotes(listed, settings)
    reports += 1
    reports_by_topic += Int(settings.topics.size > 1)
  }

  expect reports >= 50 and reports_by_topic >= 10
}

test "keeping a report's quotes changes no support and no count of mentions" (seed: u64) {
  listed = random_reviews(seed, 12)
  all = Reviews.of(listed)
  settings = Settings { ..with_random_kept(seed, listed), kept: [] }

  // With no limits, every sentence that could be kept is quoted.
  limits = Limits { budget: 9999, max_similarity: vectors.score_of(1) }
  unlimited = of(all, Settings { ..settings, limits, min_words: 0 })
  kept = quotes(all, settings).reversed().map(quote => "{quote.excerpt.text(all)}")
  found = of(all, Settings { ..settings, kept })
  expect found.tallies == unlimited.tallies
  for quote in found.quotes {
    same = try unlimited.quotes.first_where(other => other.sentence == quote.sentence)
    expect quote.supporters == same.supporters
  }
}
