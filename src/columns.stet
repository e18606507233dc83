// Decides the columns of the similarity matrix. Sentences with the same vector share one.
//
// They go by topic, and then by position in the file.
import parallel
import ./numbering { Groups }
import ./vectors { Term, Vectors }

pub data Columns {
  vectors: List<[Term]>,
  of_sentences: List<u32>,  // The column of each sentence that was given.
}

pub fn Columns.of(all: Vectors, sentences: [u32]) -> Columns {
  from all

  hashes = parallel.map(sentences, sentence => hash_of(all.at(sentence)))
  distinct = numbering.of(hashes, (a, b) => all.at(sentences[a]) == all.at(sentences[b]))
  firsts = distinct.firsts.map(at => sentences[at])
  order = Groups.of(topics(all, firsts), all.words.size + 1).members

  var column_of = List.filled(order.size, u32(0))
  for column, number in order { column_of[number] = u32(column) }
  Columns {
    vectors: parallel.map(order, number => all.at(firsts[number])),
    of_sentences: parallel.map(distinct.numbers, number => column_of[number]),
  }
}

fn hash_of(terms: [Term]) -> u32 {
  var hash: u64 = 1
  for term in terms { hash = numbering.mix(hash, term.word) }
  u32(hash >> 32)
}

data Tally { weight: Int = 0, first: Int = Int.max_value() }

// A sentence's topic is the word that adds most to its similarity with all of them. Topics are
// numbered from 1, in order of their first use in these sentences.
fn topics(all: Vectors, sentences: [u32]) -> List<u32> {
  tallies = parallel.fold(
    sentences.size,
    4,
    List.filled(all.words.size, Tally {}),
    (edit found, at) => {
      for term in all.at(sentences[at]) {
        edit tally = found[term.word]
        tally = Tally { weight: tally.weight + term.weight, first: min(tally.first, at) }
      }
    },
    (edit found, take later) => {
      for word, edit tally in found {
        tally = Tally {
          weight: tally.weight + later[word].weight,
          first: min(tally.first, later[word].first),
        }
      }
    },
  )

  var words = List.filled(all.words.size, 0)
  for at, word in all.words { words[word.debut] = at }
  words.sort_by_int(word => min(tallies[word].first, sentences.size))
  var numbers = List.filled(words.size, u32(0))
  for at, word in words { numbers[all.words[word].debut] = u32(at + 1) }

  // The low bits of a key have the word's debut, so that of words that tie, the earliest wins.
  debuts = all.words.map(word => word.debut)
  parallel.map(sentences, sentence => {
    var best: i128 = -1
    for term in all.at(sentence) {
      best = max(
        best,
        i128(tallies[term.word].weight * term.weight) * (1 << 32)
          + (u32.max_value() - debuts[term.word]),
      )
    }

    if best < 0 { 0 } else { numbers[u32.max_value() - u32.wrap(best)] }
  })
}
