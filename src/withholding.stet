// How long a cow's milk is withheld. A period begins when the medicine is given, and at the moment
// that it ends, it's over.

// A century, which is how a veterinarian withholds a cow for life.
pub type Hours = Int where 0 <= it <= 876_600

// No treatment is this far ahead. A limit is needed, since a sum stops at the end of Moment's
// range.
const year_10000 = Moment.from_seconds(253_402_300_800)

pub fn period_end(given_at: Moment, hours: Hours) -> Moment {
  require given_at < year_10000

  claim result.micros() == given_at.micros() + hours * 3_600_000_000

  given_at + 1h * hours
}

// Takes the end of each of a cow's periods. Returns none if she isn't withheld now.
pub fn withheld_until(period_ends: [Moment], now: Moment) -> Moment? {
  // She's free exactly when every period is over.
  claim (result is none) == every end in period_ends { end <= now }

  // She waits for the last one, and no longer.
  claim if result is some(until) {
    period_ends.has(until) and every end in period_ends { end <= until }
  }

  last = try period_ends.max()
  if now < last { last } else { none }
}

// The order of the periods isn't fixed, so this lets the new one go anywhere among them.
pub proof fn a_new_treatment_never_shortens_the_wait(
  before: [Moment],
  after: [Moment],
  now: Moment,
) {
  require every end in before { after.has(end) }

  claim if withheld_until(before, now) is some(earlier) {
    withheld_until(after, now) is some(later) and later >= earlier
  }
}
