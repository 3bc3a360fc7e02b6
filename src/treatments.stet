// Veterinarians record the medicine that a cow is given, and how long her milk is withheld.
import error
import format { Flat }
import json { Json }
import sql { Row }
import server/db { Page, Tx }
import server/http { Created }
import server/row
import server/row_ids { Id }
import server/verbs { Verbs }
import ./access { Identity, Reader, Treatments, Veterinarian }
import ./cows
import ./entries { Correction, Trail, Voiding }
import ./inputs { Name, Paging }
import ./withholding { Hours }

pub fn add_routes(edit router: http.Router<Identity>) {
  router.change("POST /treatments", record_treatment)
  router.change("POST /treatments/:id/void", void_treatment)
  router.read("GET /treatments", list_treatments)
  router.query("GET /treatments/:id", show_treatment)
}

data Treatment is Json, Row {
  id: Id<Treatments>,
  cow_id: Int,
  medicine: Text,
  given_at: Moment,
  withheld_until: Moment,
  trail: Flat<Trail>,
}

data NewTreatment is Json {
  cow_id: Int,
  medicine: Name,
  given_at: Moment,
  withhold_hours: Hours,
  corrects: Correction?,
}

fn record_treatment(vet: Veterinarian, edit tx: Tx, new: NewTreatment) -> Created<Treatment> {
  // The row that's stored is the cow's, and withholds her for exactly the hours that were given.
  claim if succeeds {
    any Tx.execute_one<Treatment>(_, _) returned inserted {
      inserted is some(stored)
        and stored.cow_id == new.cow_id
        and stored.given_at == new.given_at
        and stored.withheld_until.micros()
          == new.given_at.micros() + new.withhold_hours * 3_600_000_000
    }
  }

  now = entries.recording_time(new.given_at, entries.fast_clock_allowance)
  cows.must_exist(edit tx, new.cow_id)

  rows = access.treatments_for(edit tx, vet)
  if new.corrects is some(mistake) {
    entries.void(edit tx, rows, mistake.id, vet.id, mistake.reason)
  }

  until = withholding.period_end(new.given_at, new.withhold_hours)
  added = row.required(tx.execute_one<Treatment>("""
    insert into {rows}
      (cow_id, medicine, given_at, withheld_until, recorded_by, recorded_at)
    values ({new.cow_id}, {new.medicine}, {new.given_at}, {until}, {vet.id}, {now})
    returning *
    """))

  // No proof sees what a statement does. Failing here rolls it back.
  if (added.cow_id, added.given_at, added.withheld_until) != (new.cow_id, new.given_at, until) {
    fail error.other("a treatment wasn't stored with the period that was given")
  }

  Created(added)
}

fn void_treatment(vet: Veterinarian, edit tx: Tx, id: Int, voiding: Voiding) {
  rows = access.treatments_for(edit tx, vet)
  entries.void(edit tx, rows, id, vet.id, voiding.reason)
}

data Filter is http.Query { cow_id: Int? = none }

fn list_treatments(_: Reader, filter: Filter, paging: Paging) -> Page<Treatment> {
  var rows = access.treatments()
  if filter.cow_id is some(id) { rows = rows.where("cow_id = {id}") }
  db.page<Treatment>(rows, "given_at desc, id desc", paging.page())
}

fn show_treatment(_: Reader, edit tx: Tx, id: Int) -> Treatment {
  error.found(tx.find<Treatment>(access.treatments(), id))
}
