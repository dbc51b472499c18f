// The distributor's days, which begin and end in its own time zone.
import error
import settings
import time { Date }
import zone { Zone }

pub fn today() -> Date { settings.Given<Zone>.get().to_local(Clock.now()).date }

// Returns the day that a request names, or today if it names none. It can't be in the future.
pub fn day_or_today(given: Date?) -> Date {
  now = today()
  day = given else now
  if day > now {
    fail error.bad_request("That day hasn't come yet.", code: "future_day")
  }

  day
}
