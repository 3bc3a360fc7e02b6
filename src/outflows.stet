// Milk that left a tank, by a transfer or a collection, and when it counts as on record from. That
// matters because a cleanout never stops milk that was already on record as having left.
//
// An entry is on record from when it was recorded, unless it's a correction that inherited an
// earlier time. Only an inherited time is stored, so the column `on_record_since` is usually null.
// Other modules don't read that column for themselves, and take an `Outflow` from here.
import sql { Row }
import ./access { Collections, Transfers }

pub data Outflow is Row { tank_id: Int, at: Moment, on_record_since: Moment }

// Returns the time that a correction of this outflow inherits, given the correction's tank and
// time. If the same milk left, a cleanout that didn't stop the mistake mustn't stop its correction.
pub fn Outflow.inherited_by(self, tank_id: Int, at: Moment) -> Moment? {
  if tank_id == @tank_id and at == @at { @on_record_since } else { none }
}

// For an entry that has been fetched.
pub fn Outflow.new(tank_id: Int, at: Moment, recorded_at: Moment, inherited: Moment?) -> Outflow {
  Outflow { tank_id, at, on_record_since: inherited else recorded_at }
}

// The same, for the entries in a query.
const on_record_since: Sql = "coalesce(on_record_since, recorded_at) as on_record_since"

pub data Transferred is Row { outflow: Outflow, to_tank_id: Int }
pub data Collected is Row { outflow: Outflow, collection_id: Int }

pub fn of_transfers(transfers: sql.Rows<Transfers>) -> sql.Rows<Transferred> {
  "select from_tank_id as tank_id, at, {on_record_since}, to_tank_id from {transfers}"
}

pub fn of_collections(collections: sql.Rows<Collections>) -> sql.Rows<Collected> {
  "select tank_id, at, {on_record_since}, id as collection_id from {collections}"
}
