// Milkers record that a tank was emptied and cleaned.
import error
import format { Flat }
import json { Json }
import sql { Row }
import server/db { Page, Tx }
import server/http { Created }
import server/row
import server/row_ids { Id }
import server/verbs { Verbs }
import ./access { Cleanouts, Identity, Milker, Reader }
import ./entries { Correction, Trail, Voiding }
import ./inputs { Paging }
import ./tanks

pub fn add_routes(edit router: http.Router<Identity>) {
  router.change("POST /cleanouts", record_cleanout)
  router.change("POST /cleanouts/:id/void", void_cleanout)
  router.read("GET /cleanouts", list_cleanouts)
  router.query("GET /cleanouts/:id", show_cleanout)
}

data Cleanout is Json, Row { id: Id<Cleanouts>, tank_id: Int, at: Moment, trail: Flat<Trail> }

data NewCleanout is Json { tank_id: Int, at: Moment, corrects: Correction? }

fn record_cleanout(milker: Milker, edit tx: Tx, new: NewCleanout) -> Created<Cleanout> {
  // A cleanout that was only planned would clear a tank, and refusing one only keeps it blocked.
  now = entries.recording_time(new.at, allowance: 0s)
  tanks.must_exist(edit tx, new.tank_id)

  rows = access.cleanouts_for(edit tx, milker)
  if new.corrects is some(mistake) {
    entries.void(edit tx, rows, mistake.id, milker.id, mistake.reason)
  }

  Created(row.required(tx.execute_one<Cleanout>("""
    insert into {rows} (tank_id, at, recorded_by, recorded_at)
    values ({new.tank_id}, {new.at}, {milker.id}, {now})
    returning *
    """)))
}

fn void_cleanout(milker: Milker, edit tx: Tx, id: Int, voiding: Voiding) {
  rows = access.cleanouts_for(edit tx, milker)
  entries.void(edit tx, rows, id, milker.id, voiding.reason)
}

data Filter is http.Query { tank_id: Int? = none }

fn list_cleanouts(_: Reader, filter: Filter, paging: Paging) -> Page<Cleanout> {
  var rows = access.cleanouts()
  if filter.tank_id is some(id) { rows = rows.where("tank_id = {id}") }
  db.page<Cleanout>(rows, "at desc, id desc", paging.page())
}

fn show_cleanout(_: Reader, edit tx: Tx, id: Int) -> Cleanout {
  error.found(tx.find<Cleanout>(access.cleanouts(), id))
}
