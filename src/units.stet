// The values that requests hold, with their limits.
import error
import json { Json }
import time { Date }
import server/http
import server/owned

pub type Name = Text where 1 <= it.char_count() <= 100

pub type Note = Text where it.char_count() <= 1000

// A price for one crate, in the currency's smallest unit.
pub type Cents = Int where 0 <= it <= 1_000_000

// The crates in one movement. A count that's corrected may be zero, but a new one may not.
pub type Count = Int where 0 <= it <= 100_000
pub type Quantity = Count where it >= 1

pub type FreeDays = Int where 0 <= it <= 3650

pub type Day = Date where it.year >= 2000, "must be in 2000 or later"

// Reads a list's `after` and `limit` from the query string.
pub type Paging = owned.Wanted<100>

data NoFields is Json {}

// For a write that takes nothing. Whoever sends it a quantity means something that it wouldn't do.
pub fn check_empty(body: http.Body) {
  if body.bytes.is_empty() { return }
  _ = json.decode_strict<NoFields>(body.bytes) catch _ {
    fail error.bad_request("This takes no body, or just an empty object.")
  }
}
