// Decides the columns of the similarity matrix. Sentences with the same vector share one.
//
// They go by position in the file.
import parallel
import ./numbering
import ./vectors { Term, Vectors }

pub data Columns {
  vectors: List<[Term]>,
  of_sentences: List<u32>,  // The column of each sentence that was given.
}

pub fn Columns.of(all: Vectors, sentences: [u32]) -> Columns {
  from all

  hashes = parallel.map(sentences, sentence => hash_of(all.at(sentence)))
  distinct = numbering.of(hashes, (a, b) => all.at(sentences[a]) == all.at(sentences[b]))
  Columns {
    vectors: parallel.map(distinct.firsts, at => all.at(sentences[at])),
    of_sentences: distinct.numbers,
  }
}

fn hash_of(terms: [Term]) -> u32 {
  var hash: u64 = 1
  for term in terms { hash = numbering.mix(hash, term.word) }
  u32(hash >> 32)
}
