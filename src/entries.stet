// What every kind of entry has in common. An entry says when something happened, which may be long
// before it was recorded.
import error

// Returns the time at which an entry is recorded, which is now. Nothing may be recorded ahead of
// time, or a cleanout that was only planned would clear a tank.
pub fn recording_time(happened_at: Moment) -> Moment {
  claim if succeeds { happened_at <= result }

  now = Clock.now()
  if happened_at > now {
    fail error.bad_request("That time is in the future.", code: "future")
  }

  now
}
