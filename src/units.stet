// The values that requests hold, with their limits.
import time { Date }
import server/owned

pub type Name = Text where 1 <= it.char_count() <= 100

pub type Note = Text where it.char_count() <= 1000

// A price for one crate, in the currency's smallest unit.
pub type Cents = Int where 0 <= it <= 1_000_000

// The crates in one movement or count. A new movement needs some, but may be corrected to zero.
pub type Quantity = Int where 0 <= it <= 100_000
pub type PositiveQuantity = Quantity where it >= 1

pub type FreeDays = Int where 0 <= it <= 3650

pub type Day = Date where it.year >= 2000, "must be in 2000 or later"

// Reads a list's `after` and `limit` from the query string.
pub type Paging = owned.Wanted<100>
