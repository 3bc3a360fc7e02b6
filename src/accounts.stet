// Managers add accounts, and hand out their tokens.
import json { Json }
import server/auth
import server/db { Tx }
import server/http
import server/row
import server/verbs { Verbs }
import ./access { Manager, Role }
import ./words { Name }

pub fn add_routes(edit router: http.Router<Text>) { router.change("POST /accounts", add_account) }

data NewAccount is Json { name: Name, role: Role }

// Only the token's hash is stored, so this reply is the one chance to read it.
fn add_account(manager: Manager, edit tx: Tx, new: NewAccount) -> http.Response {
  token = auth.new_token()
  id = row.required(tx.execute_one<Int>("""
    insert into {access.accounts_for(manager)} (name, role, token_hash)
    values ({new.name}, {new.role}, {token.hash})
    returning id
    """))

  http.json(201, json.object().put("id", id).finish()).with_token("token", token)
}
