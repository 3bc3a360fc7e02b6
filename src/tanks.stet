// Anything that holds milk. No name may match another, and labels.stet says how that's kept so.
import error
import json { Json }
import sql { Row }
import server/db { Page, Tx }
import server/http { Created }
import server/row
import server/row_ids { Id }
import server/verbs { Verbs }
import ./access { Identity, Manager, Reader, Tanks, Worker }
import ./changes
import ./inputs { Label, Paging }
import ./labels

pub fn add_routes(edit router: http.Router<Identity>) {
  router.change("POST /tanks", add_tank)
  router.change("PUT /tanks/:id", correct_name)
  router.read("GET /tanks", list_tanks)
}

data Tank is Json, Row { id: Id<Tanks>, name: Text }
data NewTank is Json { name: Label }

fn add_tank(worker: Worker, edit tx: Tx, new: NewTank) -> Created<Tank> {
  rows = access.tanks_for(edit tx, worker)
  added = tx.execute_one<Tank>("""
    insert into {rows} (name, name_key)
    values ({new.name}, {labels.name_key(new.name)})
    on conflict (name_key) do nothing returning id, name
    """)
  Created(added else fail error.conflict("{labels.name_is_taken}"))
}

// If another tank's name matches, the database makes the reply a 409.
fn correct_name(manager: Manager, edit tx: Tx, id: Int, new: NewTank) -> Tank {
  rows = access.tanks_to_rename(edit tx, manager)
  before = error.found(tx.find_for_update<Tank>(rows, id))
  after = row.required(tx.execute_one<Tank>("""
    update {rows} set name = {new.name}, name_key = {labels.name_key(new.name)}
    where id = {id} returning id, name
    """))

  changes.record(edit tx, manager, :tank_renamed, id, before.name, after.name)
  after
}

fn list_tanks(_: Reader, paging: Paging) -> Page<Tank> {
  db.page<Tank>(access.tanks(), "id", paging.page())
}

pub fn must_exist(edit tx: Tx, id: Int) {
  if tx.find<Tank>(access.tanks(), id) is none { fail error.not_found("There's no such tank.") }
}
