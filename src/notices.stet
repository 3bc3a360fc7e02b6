// Managers record that the buyer of a load has been told about some of its treatments.
import error
import format { Flat }
import json { Json }
import sql { Row }
import server/db { Tx }
import server/http { Created }
import server/row
import server/row_ids { Id }
import server/verbs { Verbs }
import ./access { Identity, Manager, Notices }
import ./collections
import ./entries { Trail, Voiding }
import ./inputs { Name }

pub fn add_routes(edit router: http.Router<Identity>) {
  router.change("POST /notices", record_notice)
  router.change("POST /notices/:id/void", void_notice)
}

pub data Notice is Json, Row {
  id: Id<Notices>,
  collection_id: Int,
  treatment_ids: List<Int>,
  told: Text,
  trail: Flat<Trail>,
}

type TreatmentIds = List<Int>
  where not it.is_empty() and Set.of(it).size == it.size, "must have an id, and none twice"

data NewNotice is Json { collection_id: Int, treatment_ids: TreatmentIds, told: Name }

// A cause may be voided just after it's checked here. That needs no lock, since the outcome is the
// same as if the notice had come first.
fn record_notice(manager: Manager, edit tx: Tx, new: NewNotice) -> Created<Notice> {
  // A notice can't cover a treatment before it has been found in the load.
  claim before Tx.execute_one<Notice>(_, _) {
    any collections.find_causes(_, _) returned found {
      every id in new.treatment_ids {
        any cause in found { cause.treatment_id == id }
      }
    }
  }

  rows = access.notices_for(edit tx, manager)
  collection = collections.find(edit tx, new.collection_id)
  causes = Set.of(collections.find_causes(edit tx, collection).map(cause => cause.treatment_id))
  if not new.treatment_ids.all(id => causes.has(id)) {
    fail error.conflict("A treatment isn't among that collection's causes.", code: "not_a_cause")
  }

  by = manager.id.account_id
  Created(row.required(tx.execute_one<Notice>("""
    insert into {rows} (collection_id, treatment_ids, told, recorded_by, recorded_at)
    values ({new.collection_id}, {new.treatment_ids}::bigint[], {new.told}, {by}, {Clock.now()})
    returning *
    """)))
}

fn void_notice(manager: Manager, edit tx: Tx, id: Int, voiding: Voiding) {
  rows = access.notices_for(edit tx, manager)
  entries.void(edit tx, rows, id, manager.id.account_id, voiding.reason)
}

// The ids give the order, since two servers' clocks may disagree.
pub fn find_all(edit tx: Tx, collection_ids: [Int]) -> List<Notice> {
  tx.all<Notice>("""
    select * from {access.notices()} where collection_id = any({collection_ids}) order by id
    """)
}
