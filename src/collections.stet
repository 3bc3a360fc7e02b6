// Collectors record the loads that leave. A pickup from a blocked tank is never refused, since it
// has already happened.
import error
import format { Flat }
import json { Json }
import sql { Row }
import server/db { Page, Tx }
import server/http { Created }
import server/row
import server/row_ids { Id }
import server/verbs { Verbs }
import ./access { Collections, Collector, Identity, Reader }
import ./blocking { Cause }
import ./entries { Correction, Trail, Voiding }
import ./inputs { Name, Paging }
import ./notices
import ./outflows { Outflow }
import ./reports { Report }
import ./tanks

pub fn add_routes(edit router: http.Router<Identity>) {
  router.change("POST /collections", record_collection)
  router.change("POST /collections/:id/void", void_collection)
  router.read("GET /collections", list_collections)
  router.query("GET /collections/:id", show_collection)
}

pub data Collection {
  id: Id<Collections>,
  tank_id: Int,
  at: Moment,
  load: Text,
  trail: Flat<Trail>,
  inherited_time: Moment? = none,  // Read this through `outflow`.
}

pub Collection is Row { inherited_time as "on_record_since" }
pub Collection is Json { skip inherited_time }
pub Collection is row_ids.Searchable { skip inherited_time }

pub fn Collection.outflow(self) -> Outflow {
  Outflow(@tank_id, @at, @trail.value.recorded_at, @inherited_time)
}

pub fn find(edit tx: Tx, id: Int) -> Collection {
  tx.find<Collection>(access.collections(), id)
    else fail error.not_found("There's no such collection.")
}

pub fn find_causes(edit tx: Tx, collection: Collection) -> List<Cause> {
  if collection.trail.value.voided_at is not none { return [] }
  blocking.find_causes(edit tx, :taken_by(collection.outflow()))
}

fn find_report(edit tx: Tx, take collection: Collection) -> Report {
  // A voided collection has no causes, and any other has all that the query found for its load.
  claim if succeeds {
    if collection.trail.value.voided_at is not none {
      result.causes.is_empty()
    } else {
      any blocking.find_causes(_, milk) returned found {
        milk is :taken_by(outflow)
          and outflow.tank_id == collection.tank_id
          and outflow.at == collection.at
          and outflow.on_record_since
            == (collection.inherited_time else collection.trail.value.recorded_at)
          and result.causes == found
      }
    }
  }

  causes = find_causes(edit tx, collection)
  sent = notices.find_all(edit tx, [collection.id.value])
  Report(collection, causes, sent)
}

data NewCollection is Json { tank_id: Int, at: Moment, load: Name, corrects: Correction? }

fn record_collection(collector: Collector, edit tx: Tx, new: NewCollection) -> Created<Report> {
  now = entries.recording_time(new.at, entries.fast_clock_allowance)
  tanks.must_exist(edit tx, new.tank_id)

  rows = access.collections_for(edit tx, collector)
  var inherited_time: Moment? = none
  if new.corrects is some(mistake) {
    entries.void(edit tx, rows, mistake.id, collector.id, mistake.reason)
    inherited_time = find(edit tx, mistake.id).outflow().inherited_by(new.tank_id, new.at)
  }

  added = row.required(tx.execute_one<Collection>("""
    insert into {rows} (tank_id, at, load, recorded_by, recorded_at, on_record_since)
    values ({new.tank_id}, {new.at}, {new.load}, {collector.id}, {now}, {inherited_time})
    returning *
    """))

  Created(find_report(edit tx, added))
}

fn void_collection(collector: Collector, edit tx: Tx, id: Int, voiding: Voiding) {
  rows = access.collections_for(edit tx, collector)
  entries.void(edit tx, rows, id, collector.id, voiding.reason)
}

data Filter is http.Query { tank_id: Int? = none }

fn list_collections(_: Reader, filter: Filter, paging: Paging) -> Page<Collection> {
  var rows = access.collections()
  if filter.tank_id is some(id) { rows = rows.where("tank_id = {id}") }
  db.page<Collection>(rows, "at desc, id desc", paging.page())
}

fn show_collection(_: Reader, edit tx: Tx, id: Int) -> Report {
  collection = find(edit tx, id)
  find_report(edit tx, collection)
}
