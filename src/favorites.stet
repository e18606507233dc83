// Finds the sentences that a copywriter asks to keep, and the sections that they go in.
import parallel
import ./corpus { Corpus }
import ./headings { Heading }
import ./mentions { Mentions }
import ./selection { Limits, Pick }
import ./vectors { Hundredths }
import ./words { wording, wording_of }

// The last three reasons are rules of every report, which keeping a sentence doesn't lift.
pub type Reason =
  | not_found
  | no_keyword
  | not_printable
  | no_topic
  | avoided
  | over_budget(kept_words: Int)
  | too_similar(other: Text, similarity: Hundredths)

pub data Refusal { sentence: Text, reason: Reason }

pub Refusal is Shown {
  fn text(self) -> Text {
    why: Text = match @reason {
      :not_found => "isn't a whole sentence of any review (mixed reviews aren't searched)"
      :no_keyword => "has no keyword"
      :not_printable => "isn't safe to print"
      :no_topic => "mentions no topic"
      :avoided => "mentions a term of --avoid"
      :over_budget(needed) => "doesn't fit the budget: the kept sentences need --words {needed}"
      :too_similar(other, similarity) =>
        "is too like \"{other}\": keeping both needs --max-similarity {similarity}"
    }

    "\"{@sentence}\" {why}"
  }
}

// Returns the kept sentences in the order given, each once, or refuses if a report can't have them.
pub fn picks(all: Corpus, mentioned: Mentions, sentences: [Text], limits: Limits) -> List<Pick> {
  claim if sentences.is_empty() { succeeds }
  claim if succeeds {
    every written in sentences {
      any pick in result { is_worded(all, pick.sentence, wording_of(written)) }
    }
  }

  claim if succeeds {
    every pick in result { pick.heading.may_take(pick.sentence, mentioned) }
  }

  claim if succeeds { selection.words_of(all, result) <= limits.budget }
  claim if succeeds { selection.is_varied(all, result, limits.max_similarity) }

  wanted = sentences.map(written => wording(written))
  earliest = find(all, Set.of(wanted))
  var kept = List<Pick>()
  for text in wanted {
    sentence = earliest.get(text) else fail Refusal { sentence: text, reason: :not_found }
    if kept.any(pick => pick.sentence == sentence) { continue }
    heading = heading_for(all, mentioned, sentence) catch reason {
      fail Refusal { sentence: text, reason }
    }

    kept.push(Pick { sentence, heading })
  }

  check_budget(all, kept, limits.budget)
  check_variety(all, kept, limits.max_similarity)
  kept
}

// A kept sentence goes on its own side, and under the first topic that it mentions.
fn heading_for(all: Corpus, mentioned: Mentions, sentence: u32) -> Heading {
  claim if succeeds { result.may_take(sentence, mentioned) }

  if all.vectors.at(sentence).is_empty() { fail Reason.no_keyword }
  if not all.is_printable(sentence) { fail Reason.not_printable }
  if mentioned.avoided.has(sentence) { fail Reason.avoided }
  side = all.side(sentence) else panic("a mixed review has no sentences")
  if mentioned.topics.is_empty() { return Heading { topic: none, side } }
  topic = mentioned.topics.find_where(several => several.has(sentence)) else fail Reason.no_topic
  Heading { topic, side }
}

fn check_budget(all: Corpus, kept: [Pick], budget: Size) {
  claim succeeds == (selection.words_of(all, kept) <= budget)

  var used = 0
  for pick in kept {
    used += all.words(pick.sentence)
    if used > budget {
      reason = Reason.over_budget(kept.sum(each => all.words(each.sentence)))
      fail Refusal { sentence: wording_at(all, pick.sentence), reason }
    }
  }
}

fn check_variety(all: Corpus, kept: [Pick], max_similarity: u32) {
  claim succeeds == every later, pick in kept {
    every earlier in 0..later {
      all.score(kept[earlier].sentence, pick.sentence) <= max_similarity
    }
  }

  for at, pick in kept {
    for earlier in kept[..at] {
      score = all.similarity(earlier.sentence, pick.sentence)
      if score > max_similarity {
        rounded_up = Hundredths.units(score.ceil_div(vectors.identical_score / 100))
        reason = Reason.too_similar(wording_at(all, earlier.sentence), rounded_up)
        fail Refusal { sentence: wording_at(all, pick.sentence), reason }
      }
    }
  }
}

spec fn is_worded(all: Corpus, sentence: Int, chars: [Int]) -> Bool {
  all.excerpts.get(sentence) is some(excerpt) and wording_of(excerpt.bytes(all.reviews)) == chars
}

fn wording_at(all: Corpus, sentence: Int) -> Text {
  claim is_worded(all, sentence, utf8_chars(result))

  wording(all.excerpts[sentence].text(all.reviews))
}

// Returns the earliest sentence with each of these wordings, if there is one.
fn find(all: Corpus, wanted: Set<Text>) -> Map<Text, u32> {
  claim every text, sentence in result { is_worded(all, sentence, utf8_chars(text)) }

  var earliest = Map<Text, u32>()
  if wanted.is_empty() { return earliest }
  matches = parallel.filled_by(all.excerpts.size, at => wanted.has(wording_at(all, at)))
  for at, is_match in matches {
    if is_match { _ = earliest.get_or_insert(wording_at(all, at), u32(at)) }
  }

  earliest
}
