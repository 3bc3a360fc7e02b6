// Managers add accounts, and hand out their tokens.
import error
import json { Json }
import sql { Row }
import server/auth
import server/db { Page, Tx }
import server/http
import server/row
import server/verbs { Verbs }
import ./access { Identity, Manager, Role, TokenKeeper }
import ./changes
import ./inputs { Name, Paging }

pub fn add_routes(edit router: http.Router<Identity>) {
  router.change("POST /accounts", add_account)
  router.read("GET /accounts", list_accounts)
  router.change("DELETE /accounts/:id/token", revoke_token)

  // A token is never stored, so a retry can't be sent the same one. It gets a new one.
  router.change("POST /accounts/:id/token", replace_token, key: :ignored)
}

data NewAccount is Json { name: Name, role: Role }

// Only the token's hash is stored, so this reply is the one chance to read it.
fn add_account(manager: Manager, edit tx: Tx, new: NewAccount) -> http.Response {
  rows = access.accounts_for(edit tx, manager)
  token = auth.new_token()
  id = row.required(tx.execute_one<Int>("""
    insert into {rows} (name, role, token_hash)
    values ({new.name}, {new.role}, {token.hash})
    returning id
    """))

  changes.record(edit tx, manager, :account_added, id)
  http.json(201, json.object().put("id", id).finish()).with_token("token", token)
}

data Account is Json, Row { id: Int, name: Text, role: Role }

fn list_accounts(manager: Manager, paging: Paging) -> Page<Account> {
  db.page<Account>(access.accounts(manager), "id", paging.page())
}

// The account's last token stops working.
fn replace_token(keeper: TokenKeeper, edit tx: Tx) -> http.Response {
  rows = access.accounts_for(edit tx, keeper.manager)
  token = auth.new_token()
  id = error.found(
    tx.execute_one<Int>(
      "update {rows} set token_hash = {token.hash} where id = {keeper.account_id} returning id"
    )
  )

  changes.record(edit tx, keeper.manager, :token_replaced, id)
  http.json_with_token(201, "token", token)
}

// The account stays, since the entries that it made refer to it.
fn revoke_token(keeper: TokenKeeper, edit tx: Tx) {
  rows = access.accounts_for(edit tx, keeper.manager)
  id = error.found(
    tx.execute_one<Int>(
      "update {rows} set token_hash = null where id = {keeper.account_id} returning id"
    )
  )

  changes.record(edit tx, keeper.manager, :token_revoked, id)
}
