// Ranks sentences by Katz centrality: a sentence is important if important sentences resemble it.
//
// PageRank would divide a sentence's importance among its neighbors. Every theme would then keep
// just what it started with, and a sentence that two people said would tie with one that 500 did.
import parallel
import ./lanes { Lanes }
import ./matrix { Matrix }
import ./numbering { Groups }
import ./vectors { Vectors }

// The part of the top sentence's importance that comes from its neighbors. All start with the rest.
const inherited: F32 = 0.5

// Each round about halves the error, or better.
const rounds = 20

// Returns each sentence's importance, which is at most 1.
pub fn importance(similar: Matrix, votes: [F32]) -> List<F32> {
  ordered_votes = parallel.map(similar.members.members, at => votes[at])
  var values = List.filled(similar.rows.size, F32(0))
  var received = List.filled(similar.row_count(), F32(0)), most = F32(1)
  for _ in 0..rounds {
    values.parallel_chunks(4096, (first, edit part) => {
      starts = similar.members.starts
      for at, edit value in part {
        column = first + at
        own = score(received[similar.rows[column]], most)
        value = ordered_votes[starts[column]..starts[column + 1]].sum(vote => own * vote)
      }
    })

    similar.multiply(values, edit received)
    highest = parallel.reduce(received, F32(0), (a, b) => max(a, b), (a, b) => max(a, b))
    if highest == 0.0 { break }  // No sentence has a keyword.
    most = highest
  }

  var scores = List.filled(votes.size, F32(0))
  for column, row in similar.rows {
    for at in similar.members.at(column) { scores[at] = score(received[row], most) }
  }

  scores
}

inline fn score(received: F32, most: F32) -> F32 { 1.0 - inherited + inherited * received / most }

// Someone who wrote more sentences than this gets a matrix of their own.
const prolific = 4096

// Returns how much each sentence counts toward the importance of those like it. Someone who says a
// thing n times gives each of them 1/n of a vote, so repeating it doesn't promote it.
pub fn votes(
  all: Vectors,
  sentences: [u32],
  reviewers: [u32],
  threshold: u32,
  most: Size = prolific,
) -> List<F32> {
  require reviewers.size == sentences.size

  groups = Groups.of(reviewers, Int(reviewers.max() else 0) + 1)
  ordered = groups.members.map(at => sentences[at])

  // Each part has whole reviewers.
  share_count = min(sentences.size.ceil_div(2048), 16)
  firsts = List.filled_by(share_count + 1, at => {
    groups.starts.partition_point(start => Int(start) * share_count < at * sentences.size)
  })

  var repeats = List.filled(sentences.size, F32(0))
  parallel.parts(edit repeats, firsts.map(first => Int(groups.starts[first])), (at, edit part) => {
    starts = groups.starts[firsts[at]..=firsts[at + 1]]
    count_repeats(
      all,
      ordered[starts[0]..starts[starts.size - 1]],
      starts,
      threshold,
      most,
      edit part,
    )
  })

  var shares = List.filled(sentences.size, F32(0))
  for at, count in repeats {
    // A sentence with no keywords resembles nothing, not even itself.
    if count > 0.0 { shares[groups.members[at]] = 1.0 / count }
  }

  shares
}

simd fn count_repeats(
  all: Vectors,
  sentences: [u32],
  starts: [u32],
  threshold: u32,
  most: Size,
  edit repeats: [F32],
) {
  var held = Lanes.new<1>(all.words.size)
  for reviewer in 1..starts.size {
    first = starts[reviewer - 1] - starts[0]
    own = sentences[first..starts[reviewer] - starts[0]]
    if own.size > most {
      count_by_matrix(Matrix.of(all, own, threshold), edit repeats[first..first + own.size])
      continue
    }

    for several in own.chunks(lanes.width) {
      for lane, sentence in several { held.put(lane, all.at(sentence)) }
      for at, sentence in own {
        repeats[first + at] += F32(held.matches(all.at(sentence), threshold)[0].count_ones())
      }

      held.clear()
    }
  }
}

fn count_by_matrix(similar: Matrix, edit repeats: [F32]) {
  var totals = List.filled(similar.row_count(), F32(0))
  similar.multiply(
    List.filled_by(similar.rows.size, at => F32(similar.members.at(at).size)),
    edit totals,
  )
  for column, row in similar.rows {
    for at in similar.members.at(column) { repeats[at] = totals[row] }
  }
}
