// Milkers record which tank each cow was milked into. A withheld cow's milking is never refused,
// since it has already happened, and it's what blocks the tank.
import format { Flat }
import json { Json }
import sql { Row }
import server/db { Tx }
import server/http { Created }
import server/row
import server/row_ids { Id }
import server/verbs { Verbs }
import ./access { Milker, Milkings }
import ./cows
import ./entries { Correction, Trail, Voiding }
import ./tanks

pub fn add_routes(edit router: http.Router<Text>) {
  router.change("POST /milkings", record_milking)
  router.change("POST /milkings/:id/void", void_milking)
}

data Milking is Json, Row {
  id: Id<Milkings>,
  cow_id: Int,
  tank_id: Int,
  at: Moment,
  trail: Flat<Trail>,
}

data NewMilking is Json { cow_id: Int, tank_id: Int, at: Moment, corrects: Correction? }

fn record_milking(milker: Milker, edit tx: Tx, new: NewMilking) -> Created<Milking> {
  now = entries.recording_time(new.at)
  cows.must_exist(edit tx, new.cow_id)
  tanks.must_exist(edit tx, new.tank_id)

  rows = access.milkings_for(milker)
  if new.corrects is some(mistake) {
    entries.void(edit tx, rows, mistake.id, milker.id, mistake.reason)
  }

  Created(row.required(tx.execute_one<Milking>("""
    insert into {rows} (cow_id, tank_id, at, recorded_by, recorded_at)
    values ({new.cow_id}, {new.tank_id}, {new.at}, {milker.id}, {now})
    returning *
    """)))
}

fn void_milking(milker: Milker, edit tx: Tx, id: Int, voiding: Voiding) {
  entries.void(edit tx, access.milkings_for(milker), id, milker.id, voiding.reason)
}
