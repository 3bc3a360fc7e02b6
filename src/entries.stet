// What every kind of entry has in common. An entry says when something happened, which may be long
// before it was recorded. It's never edited or deleted, and a mistaken one is voided.
import error
import json { Json }
import sql { Row }
import server/db { Tx }
import server/row_ids
import ./access { Editable }
import ./inputs { Reason }

// Who recorded an entry, and who voided it, if anyone has.
pub data Trail is Json, Row {
  recorded_by: Int,
  recorded_at: Moment,
  voided_by: Int?,
  voided_at: Moment?,
  void_reason: Text?,
}

// The reason is part of the entry's own row.
pub Trail is row_ids.Searchable { skip void_reason }

// A time zone's offset can reach back past this, to a time that a reply couldn't give in RFC 3339.
const year_0 = Moment.from_seconds(-62_167_219_200)

// How far ahead an entry that can block a tank may be. Refusing one would leave the tank clear.
pub const fast_clock_allowance = 60s

// Returns the time at which an entry is recorded, which is now. It may be dated up to `allowance`
// after that.
pub fn recording_time(happened_at: Moment, allowance: Duration) -> Moment {
  claim if succeeds { happened_at <= result + allowance }

  // The result is the clock's time, and an entry is never refused for being late.
  claim if succeeds { Clock.now returned result }
  claim if fails {
    happened_at < year_0 or any Clock.now() returned now { now + allowance < happened_at }
  }

  error.check(happened_at >= year_0, "That time is before the year 0.")
  now = Clock.now()
  if happened_at > now + allowance {
    fail error.bad_request("That time is in the future.", code: "future")
  }

  now
}

pub data Voiding is Json { reason: Reason }

// Names the entry that a new one replaces. Both changes are in one transaction, since a tank would
// look clear between voiding a treatment and entering it again.
pub data Correction is Json { id: Int, reason: Reason }

data Entry is Row { id: Int, voided_at: Moment? }

// The row's lock makes a second caller wait, and then see that it's void.
pub fn void<T: sql.Named>(
  edit tx: Tx,
  rows: Editable<T>,
  id: Int,
  account_id: Int,
  reason: Reason,
) {
  entry = tx.find_for_update<Entry>(rows, id) else fail error.not_found("There's no such entry.")
  if entry.voided_at is not none {
    fail error.conflict("That entry has already been voided.", code: "already_void")
  }

  tx.must_change("""
    update {rows} set voided_by = {account_id}, voided_at = {Clock.now()}, void_reason = {reason}
    where id = {id}
    """)
}
