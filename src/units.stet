// The values that requests hold, with their limits.
import server/owned

pub type Name = Text where 1 <= it.char_count() <= 100

// A price for one crate, in the currency's smallest unit.
pub type Cents = Int where 0 <= it <= 1_000_000

// Reads a list's `after` and `limit` from the query string.
pub type Paging = owned.Wanted<100>
