// An edge is a list of whole-number heights, read clockwise round its piece. A height above zero is
// a bump, and one below zero is a hollow. Two pieces that face each other run in opposite
// directions along their seam, so the first step of one edge meets the last step of the other.

pub const tallest = 4

pub type Height = Int where -tallest <= it <= tallest
pub type Edge = List<Height>

// How far two edges run into each other at one step. It's below zero where they leave a gap.
pub type Overlap = Int where -2 * tallest <= it <= 2 * tallest

// This is the rule for a join, in the words of the brief.
pub spec fn is_reversed_complement(first: [Height], second: [Height]) -> Bool {
  first.size == second.size
    and every step in 0..first.size { first[step] == -second[second.size - 1 - step] }
}

// The one edge that fits this one.
pub fn answer_to(edge: [Height]) -> Edge {
  claim is_reversed_complement(result, edge)

  edge.reversed().map(height => -height)
}

pub fn fits(first: [Height], second: [Height]) -> Bool {
  claim result == is_reversed_complement(first, second)

  first == answer_to(second)
}

// What happens at each step of `first` when `second` is pressed against it.
pub fn overlaps(first: [Height], second: [Height]) -> List<Overlap> {
  require first.size == second.size
  claim result.size == first.size
  claim every step, overlap in result { overlap == first[step] + second[second.size - 1 - step] }
  claim result.all(overlap => overlap == 0) == is_reversed_complement(first, second)

  List.filled_by(first.size, step => first[step] + second[second.size - 1 - step])
}

// How much two edges differ from a fit: all of their gaps and collisions, added up.
pub fn misfit(first: [Height], second: [Height]) -> Int {
  require first.size == second.size
  claim result
    == range_list(0, first.size).sum(step => (first[step] + second[second.size - 1 - step]).abs())
  claim (result == 0) == is_reversed_complement(first, second)

  overlaps(first, second).sum(overlap => overlap.abs())
}

pub fn is_straight(edge: [Height]) -> Bool { edge.all(height => height == 0) }
