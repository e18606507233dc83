// Gives equal items the same number, without storing or copying them as a Map would.

pub data Numbering {
  numbers: List<u32>,  // Each item's, counting from 0 in order of first appearance.
  firsts: List<u32>,   // The first item that has each number.
}

// Takes each item's hash, and a function that tells whether the items at two positions are equal.
pub fn of(hashes: [u32], is_same: fn(Int, Int) -> Bool) -> Numbering {
  // A slot has one more than an item's position, or 0 if it's empty.
  var slots = List.filled(2 * hashes.size + 1, u32(0))
  var numbers = List.filled(hashes.size, u32(0)), firsts = List<u32>()
  for at, hash in hashes {
    if hashes.get(at + 16) is some(ahead) { slots.prefetch(home(ahead, slots.size)) }
    var slot = home(hash, slots.size)
    while slots[slot] != 0
        and not (hashes[slots[slot] - 1] == hash and is_same(slots[slot] - 1, at)) {
      slot = if slot + 1 == slots.size { 0 } else { slot + 1 }
    }

    if slots[slot] == 0 {
      slots[slot] = u32(at + 1)
      numbers[at] = u32(firsts.size)
      firsts.push(u32(at))
    } else {
      numbers[at] = numbers[slots[slot] - 1]
    }
  }

  Numbering { numbers, firsts }
}

inline fn home(hash: u32, size: Size) -> Int { Int((u64(hash) << 32).mul_high(u64(size))) }

// Adds a number to a hash, whose upper half is the better mixed.
pub inline fn mix(hash: u64, number: u64) -> u64 {
  (hash.rotate_left(26) ^ number) *% 0x9e37_79b9_7f4a_7c15
}

// Positions, grouped by a small key. Those of key k are `members[starts[k]..starts[k + 1]]`, in
// order.
pub type Groups { pub readonly starts: List<u32>, pub readonly members: List<u32> }

pub fn Groups.of(keys: [u32], key_count: Size) -> Groups {
  var starts = List.filled(key_count + 2, u32(0))
  for key in keys { starts[Int(key) + 2] += 1 }
  for at in 2..starts.size { starts[at] += starts[at - 1] }

  var members = List.filled(keys.size, u32(0))
  for at, key in keys {
    edit next = starts[Int(key) + 1]
    members[next] = u32(at)
    next += 1
  }

  starts.pop()
  Groups { starts, members }
}
