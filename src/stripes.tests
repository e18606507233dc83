import random

// `variety` is how many different patterns there are, and `bits` the most that each has.
test "a stripe adds each row's values" {
  (variety, bits) = (each(1, 254, 255, 256, 600), each(1, 3, 40))
  var rng = random.new(1)
  patterns = List.filled_by(variety, _ => {
    var mask: u64 = 0
    for _ in 0..bits { mask |= u64(1) << rng.below(width) }
    mask
  })

  columns = List.filled_by(620, at => Column.of(u32(at), patterns[at % variety]))

  // Whole numbers add up in any order.
  values = List.filled_by(columns.size, _ => F64(1 + rng.below(1 << 40))) + [0.0]
  var totals = List.filled(width, 9.0)
  Stripe.of(columns, u32(columns.size)).multiply(values, edit totals)
  for lane, total in totals {
    expect total == columns.sum(column => values[column.row] * F64((column.mask() >> lane) & 1))
  }
}
