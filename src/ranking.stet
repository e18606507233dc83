// Ranks sentences by Katz centrality: a sentence is important if important sentences resemble it.
//
// PageRank would divide a sentence's importance among its neighbors. Every theme would then keep
// just what it started with, and a sentence that two people said would tie with one that 500 did.
import parallel
import ./lanes { Lanes }
import ./matrix { Matrix }
import ./numbering { Groups }
import ./vectors { Vectors }

// The part of the top sentence's importance that comes from its neighbors. All start with the rest.
const inherited = 0.5

// Each round about halves the error, or better.
const rounds = 20

// Returns each sentence's importance, which is at most 1. It's worked out to twice the precision
// that's returned, so that the rounding in a sum doesn't part two sentences that rank alike.
pub fn importance(similar: Matrix, votes: [F64]) -> List<F32> {
  var row_votes = List.filled(similar.row_count(), 0.0)
  for sentence, row in similar.rows { row_votes[row] += votes[sentence] }

  var values = List.filled(similar.row_count(), 0.0)
  var received = List.filled(similar.row_count(), 0.0), most = 1.0
  bounds =
    List.filled_by(values.size.ceil_div(part_size) + 1, part => min(part * part_size, values.size))
  for _ in 0..rounds {
    changes = parallel.map_parts(edit values, bounds, (part, edit own) => {
      cast(row_votes[bounds[part]..], received[bounds[part]..], most, edit own)
    })

    // If nothing has changed, nothing will. That's so at once if no sentence has a keyword.
    if not changes.has(true) { break }
    similar.multiply(values, edit received)
    most = highest(received)
  }

  parallel.map(similar.rows, row => F32(score(received[row], most)))
}

simd fn highest(all: [F64]) -> F64 {
  require all.size % lanes.width == 0

  var most = [0.0; lanes.width]
  for several in all.chunks(lanes.width) {
    for k in 0..lanes.width {
      most[k] = if several[k] > most[k] { several[k] } else { most[k] }
    }
  }

  most.max() else 0.0
}

const part_size = 4096

// Gives each row its score times its votes. Returns true if any changed.
simd fn cast(votes: [F64], received: [F64], most: F64, edit values: [F64]) -> Bool {
  require votes.size >= values.size, received.size >= values.size

  var changes = 0
  for at, edit value in values {
    fresh = score(received[at], most) * votes[at]
    changes += Int(value != fresh)
    value = fresh
  }

  changes > 0
}

inline fn score(received: F64, most: F64) -> F64 { 1.0 - inherited + inherited * received / most }

// Someone who wrote more sentences than this gets a matrix of their own.
const prolific = 4096

// Returns how much each sentence counts toward the importance of those like it. Someone who says a
// thing n times gives each of them 1/n of a vote, so repeating it doesn't promote it.
pub fn votes(
  all: Vectors,
  sentences: [u32],
  reviewers: [u32],
  threshold: u32,
  most: Size = prolific,
) -> List<F64> {
  require reviewers.size == sentences.size

  groups = Groups.of(reviewers, Int(reviewers.max() else 0) + 1)
  ordered = groups.members.map(at => sentences[at])

  // Each part has whole reviewers.
  share_count = min(sentences.size.ceil_div(2048), 16)
  firsts = List.filled_by(share_count + 1, at => {
    groups.starts.partition_point(start => Int(start) * share_count < at * sentences.size)
  })

  var repeats = List.filled(sentences.size, 0.0)
  parallel.parts(edit repeats, firsts.map(first => Int(groups.starts[first])), (at, edit part) => {
    starts = groups.starts[firsts[at]..=firsts[at + 1]]
    count_repeats(
      all,
      ordered[starts[0]..starts[starts.size - 1]],
      starts,
      threshold,
      most,
      edit part,
    )
  })

  var shares = List.filled(sentences.size, 0.0)
  for at, count in repeats {
    // A sentence with no keywords resembles nothing, not even itself.
    if count > 0.0 { shares[groups.members[at]] = 1.0 / count }
  }

  shares
}

simd fn count_repeats(
  all: Vectors,
  sentences: [u32],
  starts: [u32],
  threshold: u32,
  most: Size,
  edit repeats: [F64],
) {
  var held = Lanes.new<1>(all.words.size)
  for reviewer in 1..starts.size {
    first = starts[reviewer - 1] - starts[0]
    own = sentences[first..starts[reviewer] - starts[0]]
    if own.size > most {
      count_by_matrix(Matrix.of(all, own, threshold), edit repeats[first..first + own.size])
      continue
    }

    for several in own.chunks(lanes.width) {
      for lane, sentence in several { held.put(lane, all.at(sentence)) }
      for at, sentence in own {
        repeats[first + at] += F64(held.matches(all.at(sentence), threshold)[0].count_ones())
      }

      held.clear()
    }
  }
}

fn count_by_matrix(similar: Matrix, edit repeats: [F64]) {
  var counts = List.filled(similar.row_count(), 0.0)
  var totals = List.filled(similar.row_count(), 0.0)
  for row in similar.rows { counts[row] += 1.0 }
  similar.multiply(counts, edit totals)
  for at, row in similar.rows { repeats[at] = totals[row] }
}
