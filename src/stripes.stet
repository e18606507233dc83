// Stores 64 rows of the matrix, without the columns in which no bit is set.
import masks
import ./lanes { width }

// A column is known here by the row that has the same vector. Its bits are split into halves, which
// suit 32-bit lanes.
pub data Column { row: u32, bits: [u32; 2] }

// Many columns have the same bits as a recent one, so a dense stripe lists those patterns apart. An
// entry says how far back its pattern is in that list, where 0 means that it's the next one.
pub data Entry { row: u32, back: u8 }

// Where most columns have just one bit, each row lists its own columns instead. Rows that have
// about as many are added up side by side, four to a team, and the shorter lists are padded.
const team_size = 4

pub data Team { lanes: [u8; team_size], steps: u32 }

pub type Stripe =
  | dense(entries: List<Entry>, patterns: List<[u32; 2]>)
  | sparse(teams: [Team; width / team_size], steps: List<[u32; team_size]>)

pub inline fn Column.of(row: u32, bits: u64) -> Column {
  Column { row, bits: [u32.wrap(bits), u32(bits >> 32)] }
}

pub inline fn Column.mask(self) -> u64 { u64(@bits[0]) | (u64(@bits[1]) << 32) }

// `padding` is a row whose value is always 0.
pub simd fn Stripe.of(columns: [Column], padding: u32) -> Stripe {
  if columns.sum(column => column.mask().count_ones()) > 3 * columns.size {
    return dense_of(columns)
  }

  var counts = [[u32(0); 32]; 2]
  for column in columns {
    for half in 0..2 {
      for k in 0..32 {
        counts[half][k] = counts[half][k] +% ((column.bits[half] >> k) & 1)
      }
    }
  }

  // Each lane's place in the order of their counts is the number of keys below its own.
  var keys = [u64(0); width], order = [u8(0); width]
  for lane in 0..width {
    keys[lane] = u64(counts[lane / 32][lane % 32]) * width + u64(lane)
  }

  for lane, key in keys {
    order[masks.bitmask_x64(k => keys[k] < key).count_ones()] = u8(lane)
  }

  // `next` has the step and the place in its team for each lane's next column.
  var teams = [Team { lanes: [0; team_size], steps: 0 }; width / team_size]
  var next = [0; width]
  var total = 0
  for first in 0..width by team_size {
    var team = Team {
      lanes: [0; team_size],
      steps: u32(keys[order[first + team_size - 1]] / width),
    }

    for place in 0..team_size {
      team.lanes[place] = order[first + place]
      next[order[first + place]] = total * team_size + place
    }

    total += team.steps
    teams[first / team_size] = team
  }

  if total > columns.size + width { return dense_of(columns) }
  var steps = List.filled(total, [padding; team_size])
  for column in columns {
    var rest = column.mask()
    while rest != 0 {
      edit at = next[masks.first_set_bit(rest)]
      steps[at >> 2][at & 3] = column.row
      at += team_size
      rest = masks.clear_first_set_bit(rest)
    }
  }

  :sparse(teams, steps)
}

fn dense_of(columns: [Column]) -> Stripe {
  var entries = List.filled(columns.size, Entry { row: 0, back: 0 })
  var patterns = List.filled(columns.size + 1, u64(0)), count = 0
  var places = [u32(0); 1024]  // Where a pattern with each hash last was. Place 0 matches none.
  for at, column in columns {
    mask = column.mask()
    edit place = places[(mask *% 0x9e37_79b9_7f4a_7c15) >> 54]
    back = count + 1 - place
    is_new = Int((patterns[place] != mask) | (back > 255))
    entries[at] = Entry { row: column.row, back: u8(back * (1 - is_new)) }
    patterns[count + 1] = mask
    place += u32(back * is_new)
    count += is_new
  }

  :dense(entries, patterns[1..count + 1].map(mask => Column.of(0, mask).bits))
}

// Starts loading its first kilobyte into the cache. The processor then sees the pattern.
pub fn Stripe.prefetch(self) {
  match self {
    :dense(entries, patterns) => {
      for at in 0..min(entries.size, 96) by 12 { entries.prefetch(at) }
      for at in 0..min(patterns.size, 64) by 8 { patterns.prefetch(at) }
    }
    :sparse(_, steps) => for at in 0..min(steps.size, 64) by 4 { steps.prefetch(at) }
  }
}

// Gives each row the total of its columns' values.
pub fn Stripe.multiply(self, values: [F64], edit totals: [F64]) {
  match self {
    :dense(entries, patterns) => multiply_dense(entries, patterns, values, edit totals)
    :sparse(teams, steps) => multiply_sparse(teams, steps, values, edit totals)
  }
}

simd fn multiply_dense(entries: [Entry], patterns: [[u32; 2]], values: [F64], edit totals: [F64]) {
  require totals.size == width

  // Columns that have the same bits are added up first.
  var shares = List.filled(patterns.size, 0.0), next = 0
  for entry in entries {
    shares[next - entry.back] += values[entry.row]
    next += Int(entry.back == 0)
  }

  var sums = [[0.0; 32]; 2]
  for at, bits in patterns {
    value = shares[at]
    for half in 0..2 {
      for k in 0..32 {
        if (bits[half] & (u32(1) << k)) != 0 { sums[half][k] += value }
      }
    }
  }

  for half in 0..2 {
    for k in 0..32 { totals[32 * half + k] = sums[half][k] }
  }
}

fn multiply_sparse(teams: [Team], steps: [[u32; team_size]], values: [F64], edit totals: [F64]) {
  var done = 0
  for team in teams {
    var sums = [0.0; team_size]
    for rows in steps[done..done + team.steps] {
      for k in 0..team_size { sums[k] += values[rows[k]] }
    }

    for k in 0..team_size { totals[team.lanes[k]] = sums[k] }
    done += team.steps
  }
}
