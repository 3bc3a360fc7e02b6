// Milkers record which tank each cow was milked into. A withheld cow's milking is never refused,
// since it has already happened, and it's what blocks the tank.
import error
import format { Flat }
import json { Json }
import sql { Row }
import server/db { Page, Tx }
import server/http { Created }
import server/row
import server/row_ids { Id }
import server/verbs { Verbs }
import ./access { Identity, Milker, Milkings, Reader }
import ./cows
import ./entries { Correction, Trail, Voiding }
import ./inputs { Paging }
import ./tanks

pub fn add_routes(edit router: http.Router<Identity>) {
  router.change("POST /milkings", record_milking)
  router.change("POST /milkings/:id/void", void_milking)
  router.read("GET /milkings", list_milkings)
  router.query("GET /milkings/:id", show_milking)
}

data Milking is Json, Row {
  id: Id<Milkings>,
  cow_id: Int,
  tank_id: Int,
  at: Moment,
  trail: Flat<Trail>,
}

data NewMilking is Json { cow_id: Int, tank_id: Int, at: Moment, corrects: Correction? }

fn record_milking(milker: Milker, edit tx: Tx, new: NewMilking) -> Created<Milking> {
  now = entries.recording_time(new.at, entries.fast_clock_allowance)
  cows.must_exist(edit tx, new.cow_id)
  tanks.must_exist(edit tx, new.tank_id)

  rows = access.milkings_for(edit tx, milker)
  if new.corrects is some(mistake) {
    entries.void(edit tx, rows, mistake.id, milker.id, mistake.reason)
  }

  Created(row.required(tx.execute_one<Milking>("""
    insert into {rows} (cow_id, tank_id, at, recorded_by, recorded_at)
    values ({new.cow_id}, {new.tank_id}, {new.at}, {milker.id}, {now})
    returning *
    """)))
}

fn void_milking(milker: Milker, edit tx: Tx, id: Int, voiding: Voiding) {
  rows = access.milkings_for(edit tx, milker)
  entries.void(edit tx, rows, id, milker.id, voiding.reason)
}

data Filter is http.Query { cow_id: Int? = none, tank_id: Int? = none }

fn list_milkings(_: Reader, filter: Filter, paging: Paging) -> Page<Milking> {
  var rows = access.milkings()
  if filter.cow_id is some(id) { rows = rows.where("cow_id = {id}") }
  if filter.tank_id is some(id) { rows = rows.where("tank_id = {id}") }
  db.page<Milking>(rows, "at desc, id desc", paging.page())
}

fn show_milking(_: Reader, edit tx: Tx, id: Int) -> Milking {
  error.found(tx.find<Milking>(access.milkings(), id))
}
