// The record of what managers have done to accounts, tokens, tags and tanks' names.
import json { Json }
import sql { Row }
import server/db { Page, Tx }
import server/http
import server/verbs { Verbs }
import ./access { Identity, Manager }
import ./inputs { Paging }

pub fn add_routes(edit router: http.Router<Identity>) { router.read("GET /changes", list_changes) }

pub type Kind = account_added | token_replaced | token_revoked | cow_renamed | tank_renamed
pub Kind is Json
pub Kind is Row

// Call this once the change has been sent to the database, so that its subject is locked. Then one
// subject's records have their ids and their times in the order of its changes.
pub fn record(
  edit tx: Tx,
  manager: Manager,
  kind: Kind,
  subject_id: Int,
  old_name: Str? = none,
  new_name: Str? = none,
) {
  by = http.caller_of_staff(manager).id.account_id
  tx.must_change("""
    insert into {access.changes_for(manager)} (at, made_by, kind, subject_id, old_name, new_name)
    values ({Clock.now()}, {by}, {kind}, {subject_id}, {old_name}, {new_name})
    """)
}

data Change is Row {
  id: Int,
  at: Moment,
  made_by: Int,
  kind: Kind,
  subject_id: Int,
  old_name: Text?,
  new_name: Text?,
}

Change is Json {
  made_by as "by"
  old_name as "old"
  new_name as "new"
}

// The ids give the order, since two servers' clocks may disagree.
fn list_changes(manager: Manager, paging: Paging) -> Page<Change> {
  db.page<Change>(access.changes(manager), "id desc", paging.page())
}
