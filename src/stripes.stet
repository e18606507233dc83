// Stores 64 rows of the matrix, without the columns in which no bit is set.
import masks
import ./lanes { width }

// A column is known here by the row that has the same vector. Its bits are split into quarters,
// which are as wide as a vector of floats.
pub data Column { row: u32, bits: [u16; 4] }

pub data Bit { row: u32, lane: u8 }

// Most columns of a sparse stripe have just one bit, so it lists its bits instead.
pub type Stripe = dense(List<Column>) | sparse(List<Bit>)

pub inline fn Column.of(row: u32, bits: u64) -> Column {
  Column {
    row,
    bits: [u16.wrap(bits), u16.wrap(bits >> 16), u16.wrap(bits >> 32), u16(bits >> 48)],
  }
}

inline fn Column.mask(self) -> u64 {
  u64(@bits[0]) | (u64(@bits[1]) << 16) | (u64(@bits[2]) << 32) | (u64(@bits[3]) << 48)
}

pub simd fn Stripe.of(columns: [Column]) -> Stripe {
  ones = columns.sum(column => column.mask().count_ones())
  if ones > 2 * columns.size { return :dense(copy columns) }

  var bits = List.filled(ones, Bit { row: 0, lane: 0 }), at = 0, done: u64 = 0
  for edit bit in bits {
    // This goes on to the next column without a branch.
    rest = columns[at].mask() & ~done
    bit = Bit { row: columns[at].row, lane: u8(masks.first_set_bit(rest)) }
    is_last = Int(masks.clear_first_set_bit(rest) == 0)
    done = (rest ^ (rest -% 1)) & (u64(is_last) -% 1)
    at += is_last
  }

  :sparse(bits)
}

// Gives each row the total of its columns' values, added in order.
pub simd fn Stripe.multiply(self, values: [F32], edit totals: [F32]) {
  require totals.size == width

  match self {
    :dense(columns) => {
      var sums = [[F32(0); 16]; 4]
      for column in columns {
        value = values[column.row]
        for quarter in 0..4 {
          for k in 0..16 {
            sums[quarter][k] += if (column.bits[quarter] & (u16(1) << k)) != 0 {
              value
            } else {
              0.0
            }
          }
        }
      }

      for quarter in 0..4 {
        for k in 0..16 { totals[16 * quarter + k] = sums[quarter][k] }
      }
    }
    :sparse(bits) => {
      totals.fill(0.0)
      for bit in bits { totals[bit.lane] += values[bit.row] }
    }
  }
}
