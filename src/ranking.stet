// Ranks sentences by Katz centrality: a sentence is important if important sentences resemble it.
//
// PageRank would divide a sentence's importance among its neighbors. Every theme would then keep
// just what it started with, and a sentence that two people said would tie with one that 500 did.
import parallel
import ./matrix { Matrix }
import ./vectors { Vectors }

// The part of the top sentence's importance that comes from its neighbors. All start with the rest.
const inherited: F32 = 0.5

// Each round about halves the error, or better.
const rounds = 20

// Returns each sentence's importance, which is at most 1.
pub fn importance(similar: Matrix, votes: [F32]) -> List<F32> {
  var scores = List.filled(votes.size, 1.0 - inherited)
  for _ in 0..rounds {
    received = similar.times(List.filled_by(votes.size, at => scores[at] * votes[at]))
    most = received.max() else break
    if most == 0.0 { break }  // No sentence has a keyword.
    scores = received.map(amount => 1.0 - inherited + inherited * amount / most)
  }

  scores
}

// Returns how much each sentence counts toward the importance of those like it. Someone who says a
// thing n times gives each of them 1/n of a vote, so repeating it doesn't promote it.
pub fn votes(all: Vectors, sentences: [u32], reviewers: [Size], threshold: u32) -> List<F32> {
  require reviewers.size == sentences.size

  groups = List.filled_by(sentences.size, at => at).group_by(at => reviewers[at]).values()
  repeats = parallel.map(groups, own => {
    Matrix.of(all, own.map(at => sentences[at]), threshold).times(List.filled(own.size, F32(1)))
  })

  var shares = List.filled(sentences.size, F32(0))
  for group, own in groups {
    for at, count in repeats[group] {
      // A sentence with no keywords resembles nothing, not even itself.
      if count > 0.0 { shares[own[at]] = 1.0 / count }
    }
  }

  shares
}
