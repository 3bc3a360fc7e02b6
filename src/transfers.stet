// Milkers record that milk was moved from one tank to another. A transfer out of a blocked tank is
// never refused, since it has already happened.
import error
import format { Flat }
import json { Json }
import sql { Row }
import server/db { Page, Tx }
import server/http { Created }
import server/row
import server/row_ids { Id }
import server/verbs { Verbs }
import ./access { Identity, Milker, Reader, Transfers }
import ./entries { Correction, Trail, Voiding }
import ./inputs { Paging }
import ./outflows { Outflow }
import ./tanks

pub fn add_routes(edit router: http.Router<Identity>) {
  router.change("POST /transfers", record_transfer)
  router.change("POST /transfers/:id/void", void_transfer)
  router.read("GET /transfers", list_transfers)
  router.query("GET /transfers/:id", show_transfer)
}

data Transfer is Json, Row {
  id: Id<Transfers>,
  from_tank_id: Int,
  to_tank_id: Int,
  at: Moment,
  trail: Flat<Trail>,
}

data NewTransfer is Json { from_tank_id: Int, to_tank_id: Int, at: Moment, corrects: Correction? }

fn record_transfer(milker: Milker, edit tx: Tx, new: NewTransfer) -> Created<Transfer> {
  error.check(new.from_tank_id != new.to_tank_id, "A transfer needs two different tanks.")
  now = entries.recording_time(new.at, entries.fast_clock_allowance)
  tanks.must_exist(edit tx, new.from_tank_id)
  tanks.must_exist(edit tx, new.to_tank_id)

  rows = access.transfers_for(edit tx, milker)
  var inherited_time: Moment? = none
  if new.corrects is some(mistake) {
    entries.void(edit tx, rows, mistake.id, milker.id, mistake.reason)
    inherited_time = find_outflow(edit tx, mistake.id).inherited_by(new.from_tank_id, new.at)
  }

  Created(row.required(tx.execute_one<Transfer>("""
    insert into {rows}
      (from_tank_id, to_tank_id, at, recorded_by, recorded_at, on_record_since)
    values ({new.from_tank_id}, {new.to_tank_id}, {new.at}, {milker.id}, {now}, {inherited_time})
    returning *
    """)))
}

fn find_outflow(edit tx: Tx, id: Int) -> Outflow {
  transfer = access.transfers().where("id = {id}")
  row.required(tx.one<Outflow>("select * from {outflows.of_transfers(transfer)}"))
}

fn void_transfer(milker: Milker, edit tx: Tx, id: Int, voiding: Voiding) {
  rows = access.transfers_for(edit tx, milker)
  entries.void(edit tx, rows, id, milker.id, voiding.reason)
}

data Filter is http.Query { from_tank_id: Int? = none, to_tank_id: Int? = none }

fn list_transfers(_: Reader, filter: Filter, paging: Paging) -> Page<Transfer> {
  var rows = access.transfers()
  if filter.from_tank_id is some(id) { rows = rows.where("from_tank_id = {id}") }
  if filter.to_tank_id is some(id) { rows = rows.where("to_tank_id = {id}") }
  db.page<Transfer>(rows, "at desc, id desc", paging.page())
}

fn show_transfer(_: Reader, edit tx: Tx, id: Int) -> Transfer {
  error.found(tx.find<Transfer>(access.transfers(), id))
}
