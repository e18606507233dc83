// Compares a sentence with up to 64 quotes at once, and gives just what `similarity` would.
import ./lanes { Lanes }
import ./vectors { Term, dot, is_ordered }

pub type Panel {
  lanes: Lanes<1>,
  pub readonly size: Size = 0,
  pub readonly members: ProofOnly<List<List<Term>>> = proof_only([]),
}
  claim @members.size == @size <= lanes.width
  claim every k in 0..lanes.width {
    @lanes.holds(0, k, if k < @size { @members[k] } else { [] })
  }

pub fn Panel.new(vocabulary: Size) -> Panel {
  claim result.size == 0

  Panel { lanes: Lanes.new<1>(vocabulary) }
}

pub inline fn Panel.add(edit self, terms: [Term]) {
  require @size < lanes.width
  proved require is_ordered(terms)
  claim @members == old @members + [terms]

  @lanes.put(@size, terms)
  @size += 1
  @members = proof_only(@members + [terms])
}

// Returns a bit for each member: whether it's at least this similar to `terms`.
pub inline fn Panel.matches(self, terms: [Term], least: u32) -> u64 {
  require 0 < least <= vectors.identical_score
  claim every k in 0..lanes.width {
    has_bit(result, k) == (k < @size and dot(@members[k], terms) >= least)
  }

  // An empty lane's product is 0, and so never matches.
  prove every k in 0..lanes.width {
    @lanes.product(0, k, terms) == if k < @size { 2 * dot(@members[k], terms) } else { 0 }
  }

  @lanes.matches(terms, least)[0]
}

pub inline fn Panel.has_match(self, terms: [Term], least: u32) -> Bool {
  require 0 < least <= vectors.identical_score
  claim result == any k in 0..@size { dot(@members[k], terms) >= least }

  @matches(terms, least) != 0
}
