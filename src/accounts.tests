import codec
import keys
import tasks
import server/db
import server/scenarios { TestClient, anonymous, server_log, wait }
import server/test_db
import ./access { Role }
import ./dairy {
  admin, causes_of, fake_keys, farm_with_a_second_manager, farm_with_one_of_each, hire, kinds,
  strike_out, with_server, with_token,
}
import ./versions { with_upgraded_server }

with scenarios, Keys, keys.KeyChecks = fake_keys()

const new_milker: Str = `{"name":"Bo","role":"milker"}`

test "only a manager adds accounts" {
  with_server(() => {
    for role in Role.all {
      status = hire(role.name, role).post("/accounts", new_milker).status()
      expect status == if role == :manager { 201 } else { 403 }
    }

    expect anonymous().post("/accounts", new_milker).status() == 401
    expect with_token("stranger", "made up").post("/accounts", new_milker).status() == 401
  })
}

test "an account needs a name and a known role" {
  with_server(() => {
    for body in [`{"name":" ","role":"milker"}`, `{"name":"Bo","role":"cat"}`, `{"name":"Bo"}`] {
      expect admin().post("/accounts", body).status() == 400
    }
  })
}

test "a new token ends the last one, and a revoked one signs nobody in" {
  with_server(() => {
    first = hire("ann", :manager)
    second = with_token("ann", admin().post("/accounts/2/token", "").text_at("token"))
    expect first.get("/accounts").status() == 401
    expect second.get("/accounts").status() == 200

    expect admin().delete("/accounts/2/token").status() == 204
    expect second.get("/accounts").status() == 401
    expect admin().get("/accounts").json_at("items.1") == `{"id":2,"name":"ann","role":"manager"}`
    expect admin().delete("/accounts/3/token").status() == 404
  })
}

test "only a manager sees accounts or changes tokens" {
  with_server(() => {
    for role in Role.all.filter(role => role != :manager) {
      client = hire(role.name, role)
      expect client.get("/accounts").status() == 403
      expect client.post("/accounts/1/token", "").status() == 403
      expect client.delete("/accounts/1/token").status() == 403
    }
  })
}

test "account 1's token can't be revoked or replaced, and the reply says what to do instead" {
  with_server(() => {
    (farm, manager) = farm_with_a_second_manager()
    before = everything_stored()
    for method in ["DELETE", "POST"] {
      for client in [admin(), manager] {
        refused = client.call(method, "/accounts/1/token", "")
        expect refused.status() == 409 and not refused.contains(`"token"`)
        expect refused.text_at("error").contains("Change the ADMIN_TOKEN setting")
      }

      expect farm.milker.call(method, "/accounts/1/token", "").status() == 403
    }

    expect everything_stored() == before
    expect admin().post("/cows", `{"tag":"B7"}`).status() == 201
  })
}

// An older version issued tokens for account 1. Each of the accounts 1 to 3 has "old token N".
const old_accounts: List<Sql> = [
  "insert into account (name, role) values ('vera', 'veterinarian'), ('max', 'manager')",
  "update account set token_hash = sha256(convert_to('old token ' || id, 'utf8'))",
]

fn old_token(id: Int) -> TestClient { with_token("account {id}", "old token {id}") }

test "a token that an older version issued for account 1 signs nobody in" {
  with_upgraded_server(:before_admin_token_only, old_accounts, () => {
    expect old_token(2).get("/cows").status() == 200
    expect old_token(3).get("/changes").json_at("items") == "[]"
    expect old_token(3).post("/cows", `{"tag":"A12"}`).status() == 201
    expect admin().post("/cows", `{"tag":"B7"}`).status() == 201

    expect old_token(1).get("/cows").status() == 401
    expect old_token(1).post("/cows", `{"tag":"C3"}`).status() == 401
  })
}

type OldAccount = Int where 1 <= it <= 3

// Has each way that anyone has had to sign in, with the account that it's for.
type Logins = List<(Int, TestClient)>

fn working(logins: Logins) -> List<Bool> {
  logins.map(((_, client)) => client.get("/cows").status() == 200)
}

test "a manager is told that a token has ended exactly when every old way into its account has" (
  endings: [(OldAccount, Bool); 4],
) {
  set_time_limit(5m)
  with_upgraded_server(:before_admin_token_only, old_accounts, () => {
    var logins: Logins = [(1, admin()), (1, old_token(1)), (2, old_token(2)), (3, old_token(3))]
    manager = hire("ann", :manager)
    for (id, is_replaced) in endings {
      before = working(logins)
      reply = manager.call(if is_replaced { "POST" } else { "DELETE" }, "/accounts/{id}/token", "")
      is_told = reply.status() < 300
      for i, works in working(logins) {
        expect works == (before[i] and not (is_told and logins[i].0 == id))
      }

      if is_told and is_replaced { logins.push((id, with_token("new", reply.text_at("token")))) }
    }
  })
}

// Returns every row of every table, with bytes in hex.
fn everything_stored() -> Text {
  dump = test_db.rows("""
    select schema_to_xml('public', true, false, '')::text from set_config('xmlbinary', 'hex', true)
    """)
  dump[0][0] else panic("the schema has tables")
}

test "a token is never stored or logged, even for a request that may be repeated" {
  with_server(() => {
    manager = admin().with_header("idempotency-key", "k")
    first = manager.post("/accounts", new_milker).text_at("token")
    expect not manager.post("/accounts", new_milker).contains(first)
    second = manager.post("/accounts/2/token", "").text_at("token")
    expect with_token("bo", second).get("/cows").status() == 200

    stored = everything_stored()
    expect stored.contains("<name>Bo</name>")
    for token in [first, second] {
      expect not stored.contains(token) and not stored.lower_ascii().contains(codec.hex(token))
      expect not server_log(0).any(line => line.contains(token))
    }
  })
}

test "a veterinarian whose token has been revoked can't finish voiding a treatment" {
  with_server(() => {
    vet = farm_with_one_of_each().vet.with_slow_body(2s)
    replies = tasks.map_index(2, i => {
      if i == 0 { return strike_out(vet, "/treatments/1") }
      wait(500ms)
      admin().delete("/accounts/2/token")
    })

    expect causes_of(2) == [1]
    expect replies.map(reply => reply.status()) == [401, 204]
  })
}

// ## Writes that are under way when their token ends

data Write { role: Role, method: Str = "POST", path: Text, body: Text = "\{}" }

// Has one for each route that writes. They're for `farm_with_one_of_each`, with a notice, and
// then account 5.
fn one_of_each_write() -> List<Write> {
  voids = kinds.map(kind => Write {
    role: dairy.role_for(kind),
    path: "/{kind}/1/void",
    body: `{"reason":"spite"}`,
  })

  voids + [
    Write { role: :veterinarian, path: "/treatments", body: dairy.treatment(1, 0, 1).finish() },
    Write { role: :milker, path: "/milkings", body: dairy.milking(1, 1, at: 4).finish() },
    Write { role: :milker, path: "/transfers", body: dairy.transfer(2, 1, at: 4).finish() },
    Write { role: :milker, path: "/cleanouts", body: dairy.cleanout(2, at: 4).finish() },
    Write { role: :collector, path: "/collections", body: dairy.collection(2, at: 4).finish() },
    Write { role: :milker, path: "/cows", body: `{"tag":"B7"}` },
    Write { role: :milker, path: "/tanks", body: `{"name":"East"}` },
    Write { role: :manager, method: "PUT", path: "/cows/1", body: `{"tag":"B7"}` },
    Write { role: :manager, method: "PUT", path: "/tanks/1", body: `{"name":"East"}` },
    Write { role: :manager, path: "/notices", body: dairy.notice(1, [1]).finish() },
    Write { role: :manager, path: "/notices/1/void", body: `{"reason":"spite"}` },
    Write { role: :manager, path: "/accounts", body: new_milker },
    Write { role: :manager, path: "/accounts/5/token" },
    Write { role: :manager, method: "DELETE", path: "/accounts/2/token" },
  ]
}

// Sends `write` as account 5, and after `pause`, revokes or replaces that account's token. Returns
// the write's status.
fn race(leaver: TestClient, write: Write, ending: Str, pause: Duration) -> Int {
  outcomes = tasks.map_index(2, i => {
    if i == 0 {
      return (leaver.call(write.method, write.path, write.body).status(), "")
    }

    wait(pause)
    expect admin().call(ending, "/accounts/5/token", "").status() < 300
    (0, everything_stored())
  })

  expect everything_stored() == outcomes[1].1
  outcomes[0].0
}

test "once a token has been revoked or replaced, no route saves a slow request that has it" {
  set_time_limit(5m)
  (write, ending) = (each(one_of_each_write()), each("DELETE", "POST"))
  with_server(() => {
    _ = (farm_with_one_of_each(), dairy.notify(admin(), 1, [1]))
    expect race(hire("lee", write.role).with_slow_body(2s), write, ending, pause: 500ms) == 401

    // The same request works for someone who keeps their token.
    stayer = hire("sam", write.role).with_slow_body(2s)
    expect stayer.call(write.method, write.path, write.body).status() < 300
  })
}

fn keep_cows_locked(duration: Duration) {
  with db.Pool = db.new_pool(), db.Db = test_db.of_scene() {
    db.transaction_no_retry(tx => {
      _ = tx.all<Int>("select id from cow for update")
      _ = tasks.sleep(duration)
    })
  }
}

test "a write that's waiting in the database is saved before its token's end is answered" {
  paths = ["/treatments", "/milkings", "/cows/1"]
  write = each(one_of_each_write().filter(write => paths.has(write.path)))
  with_server(() => {
    _ = farm_with_one_of_each()
    leaver = hire("lee", write.role)
    _ = tasks.map_index(2, i => {
      if i == 0 { return keep_cows_locked(2s) }
      wait(500ms)
      expect race(leaver, write, "DELETE", pause: 500ms) < 300
    })
  })
}

test "when two managers revoke each other at once, one of them is left" {
  set_time_limit(5m)
  with_server(() => {
    managers = [hire("ann", :manager), hire("max", :manager)]
    statuses = tasks.map_index(2, i => managers[i].delete("/accounts/{3 - i}/token").status())
    expect statuses.sorted() == [204, 401]
    for i, manager in managers {
      expect manager.get("/accounts").status() == if statuses[i] == 204 { 200 } else { 401 }
    }
  })
}
