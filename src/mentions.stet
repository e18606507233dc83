// Finds the sentences that mention a term.
//
// It scans them again, with negations ignored, because their vectors can't tell it. There "not
// leak" is another word than "leak".
import parallel
import ./brief { Term, Topic }
import ./corpus { Corpus }
import ./keywords
import ./reviews { Side }
import ./support { possible_reviewers }
import ./vocabulary { Batch }

// The sentences that mention each topic, and those that mention an avoided term.
pub data Mentions { topics: List<List<u32>>, avoided: List<u32> }

pub fn of(all: Corpus, topics: [Topic], avoided: [Term], parts: Size) -> Mentions {
  require parts > 0
  claim result.topics.size == topics.size

  var found = find(all, topics.map(topic => topic.terms) + [copy avoided], parts)
  last = found.remove(topics.size)
  Mentions { topics: found, avoided: last }
}

// Returns, for each group of terms, the sentences that mention any of them, in order. They're read
// in `parts` at once, which doesn't change the result.
fn find(all: Corpus, groups: [List<Term>], parts: Size) -> List<List<u32>> {
  require parts > 0
  claim result.size == groups.size

  if groups.all(terms => terms.is_empty()) { return List.filled(groups.size, []) }
  count = all.excerpts.size
  shares = parallel.filled_by(parts, part => {
    find_among(all, count * part / parts, count * (part + 1) / parts, groups)
  })

  List.filled_by(groups.size, group => shares.flat_map(share => share[group]))
}

fn find_among(all: Corpus, first: Int, end: Int, groups: [List<Term>]) -> List<List<u32>> {
  var batch = stems_of(all, first, end)
  by_word = index(groups, edit batch)
  var found = List.filled(groups.size, List<u32>())
  for at in 0..end - first {
    sentence = u32(first + at)
    words = batch.words[batch.starts[at]..batch.starts[at + 1]]
    for word in words {
      for sought in by_word[word] {
        if found[sought.group].last() != sentence and sought.rest.all(other => words.has(other)) {
          found[sought.group].push(sentence)
        }
      }
    }
  }

  found
}

fn stems_of(all: Corpus, first: Int, end: Int) -> Batch {
  excerpts = all.excerpts[first..end]
  bytes = excerpts.sum(excerpt => excerpt.span.end - excerpt.span.start)
  var scanner = keywords.Scanner.new(bytes)
  for excerpt in excerpts { scanner.add_stems(excerpt.text(all.reviews)) }
  scanner.finish()
}

// A term's group, and the numbers of its keywords after the first.
data Sought { group: Size, rest: List<u32> }

// Returns, for each of the batch's words, the terms that start with it.
fn index(groups: [List<Term>], edit batch: Batch) -> List<List<Sought>> {
  var by_word = List<List<Sought>>()
  for group, terms in groups {
    for term in terms {
      numbers = term.keywords.map(keyword => batch.number(keyword))
      by_word.grow_to(batch.keyword_count(), [])
      by_word[numbers[0]].push(Sought { group, rest: copy numbers[1..] })
    }
  }

  by_word
}

// How many reviewers wrote one of these sentences on this side. This asks once about each
// reviewer, so none can count twice.
pub spec fn authors(all: Corpus, listed: [u32], side: Side) -> Int {
  range_list(0, possible_reviewers).count(reviewer => has_written(all, reviewer, listed, side))
}

spec fn has_written(all: Corpus, reviewer: Int, listed: [u32], side: Side) -> Bool {
  any sentence in listed {
    all.excerpts.get(sentence) is some(excerpt)
      and all.reviews.sides[excerpt.review] == side
      and all.reviews.reviewers[excerpt.review] == reviewer
  }
}

pub fn count_authors(all: Corpus, listed: [u32], side: Side) -> Size {
  claim result == authors(all, listed, side)

  var seen = Set<u32>()
  for at, sentence in listed {
    invariant seen.size == authors(all, listed[..at], side)
    invariant every reviewer in 0..possible_reviewers {
      seen.has(u32(reviewer)) == has_written(all, reviewer, listed[..at], side)
    }

    author = all.reviewer(sentence)
    proof count_differs_at(
      range_list(0, possible_reviewers),
      author,
      reviewer => has_written(all, reviewer, listed[..at], side),
      reviewer => has_written(all, reviewer, listed[..at + 1], side),
    )

    if all.side(sentence) == side { seen.add(author) }
  }

  seen.size
}
