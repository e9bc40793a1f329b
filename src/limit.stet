// The limits on evaluations that a caller may choose.

// The series needs at least 225 to give any answer.
pub const fewest = 256

// Evaluations are kept in memory, where this many take each method about half a gigabyte for a
// band.
pub const most = 10_000_000

pub type Limit = Int where fewest <= it <= most
