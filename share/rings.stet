// A sample's rings. People number them from 1, starting at the innermost.

// The oldest known trees have nearly this many.
pub const max_rings = 5_000

// Whether each ring is narrow, from the innermost to the last.
pub type Rings = List<Bool> where 1 <= it.size <= max_rings

pub fn count_narrow(rings: [Bool]) -> Int { rings.count(is_narrow => is_narrow) }
