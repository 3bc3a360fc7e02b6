// The herd. No tag may match another, and labels.stet says how that's kept so.
import error
import json { Json }
import sql { Row }
import server/db { Page, Tx }
import server/http { Created }
import server/row
import server/row_ids { Id }
import server/verbs { Verbs }
import ./access { Cows, Identity, Manager, Reader, Worker }
import ./changes
import ./inputs { Label, Name, Paging }
import ./labels
import ./withholding

pub fn add_routes(edit router: http.Router<Identity>) {
  router.change("POST /cows", add_cow)
  router.change("PUT /cows/:id", correct_tag)
  router.read("GET /cows", list_cows)
  router.query("GET /cows/:id", show_cow)
}

data Cow is Json, Row { id: Id<Cows>, tag: Text }
data NewCow is Json { tag: Label }

fn add_cow(worker: Worker, edit tx: Tx, new: NewCow) -> Created<Cow> {
  rows = access.cows_for(edit tx, worker)
  added = tx.execute_one<Cow>("""
    insert into {rows} (tag, tag_key)
    values ({new.tag}, {labels.name_key(new.tag)})
    on conflict (tag_key) do nothing returning id, tag
    """)
  Created(added else fail error.conflict("{labels.tag_is_taken}"))
}

// If another cow's tag matches, the database makes the reply a 409.
fn correct_tag(manager: Manager, edit tx: Tx, id: Int, new: NewCow) -> Cow {
  rows = access.cows_to_rename(edit tx, manager)
  before = error.found(tx.find_for_update<Cow>(rows, id))
  after = row.required(tx.execute_one<Cow>("""
    update {rows} set tag = {new.tag}, tag_key = {labels.name_key(new.tag)}
    where id = {id} returning id, tag
    """))

  changes.record(edit tx, manager, :cow_renamed, id, before.tag, after.tag)
  after
}

data Filter is http.Query { tag: Name? = none }

fn list_cows(_: Reader, filter: Filter, paging: Paging) -> Page<Cow> {
  var rows = access.cows()
  if filter.tag is some(tag) { rows = rows.where("label_key = {labels.label_key_of(tag)}") }
  db.page<Cow>(rows, "id", paging.page())
}

data CowStatus is Json { id: Id<Cows>, tag: Text, withheld: Bool, withheld_until: Moment? }

fn show_cow(_: Reader, edit tx: Tx, id: Int) -> CowStatus {
  // She's called free exactly when every period that was found is over. Otherwise the reply gives
  // the end of the last one.
  claim if succeeds {
    any Tx.all<Moment>(_, _) returned found {
      any Clock.now() returned now {
        result.withheld == any end in found { end > now }
          and result.withheld == (result.withheld_until is not none)
          and if result.withheld_until is some(until) {
            found.has(until) and every end in found { end <= until }
          }
      }
    }
  }

  cow = find(edit tx, id)

  // A period of 0 hours withholds nothing, though a fast clock can put its end ahead of now.
  ends = tx.all<Moment>("""
    select withheld_until from {access.standing_treatments()}
    where cow_id = {id} and withheld_until > given_at
    """)
  until = withholding.withheld_until(ends, Clock.now())
  CowStatus { id: cow.id, tag: cow.tag, withheld: until is not none, withheld_until: until }
}

fn find(edit tx: Tx, id: Int) -> Cow {
  tx.find<Cow>(access.cows(), id) else fail error.not_found("There's no such cow.")
}

pub fn must_exist(edit tx: Tx, id: Int) { _ = find(edit tx, id) }
