import json { Json }
import keys
import random
import tasks
import server/scenarios { TestClient, anonymous, kill, start, wait }
import server/test_db
import ./dairy {
  admin, fake_keys, farm_with_a_second_manager, page_of, pages_of, start_hour, with_server,
  with_token,
}

with scenarios, Keys, KeyChecks = fake_keys()

// What an item says, apart from its id and its time.
data Item { by: Int, kind: Text, subject_id: Int, from: Text? = none, to: Text? = none }

Item is Json {
  from as "old"
  to as "new"
}

fn listed() -> List<Item> { page_of<Item>("/changes").items }

fn first_accounts() -> List<Item> {
  [5, 4, 3, 2].map(subject_id => Item { by: 1, kind: "account_added", subject_id })
}

test "each new account is on record, and a refusal to end account 1's token isn't" {
  with_server(() => {
    (farm, manager) = farm_with_a_second_manager()
    for method in ["DELETE", "POST"] {
      for (client, status) in [(admin(), 409), (manager, 409), (farm.milker, 403)] {
        expect client.call(method, "/accounts/1/token", "").status() == status
      }
    }

    expect listed() == first_accounts()
  })
}

test "a manager who replaces or revokes a token is on record, which only managers see" {
  with_server(() => {
    (farm, manager) = farm_with_a_second_manager()
    vet = with_token("vera", manager.post("/accounts/2/token", "").text_at("token"))
    expect manager.delete("/accounts/3/token").status() == 204

    shown = manager.get("/changes")
    (revoked_at, replaced_at) = (shown.json_at("items.0.at"), shown.json_at("items.1.at"))
    expect shown.json_at("items.0")
      == `{"id":6,"at":` + revoked_at + `,"by":5,"kind":"token_revoked","subject_id":3}`
    expect shown.json_at("items.1")
      == `{"id":5,"at":` + replaced_at + `,"by":5,"kind":"token_replaced","subject_id":2}`

    for client in [vet, dairy.hire("mia", :milker), farm.collector] {
      expect client.get("/changes").status() == 403
    }

    expect anonymous().get("/changes").status() == 401
  })
}

test "a revocation's retry isn't on record, and doesn't end a token that was issued since" {
  with_server(() => {
    (farm, manager) = (dairy.open_farm(), admin().with_header("idempotency-key", "k"))
    expect manager.delete("/accounts/3/token").status() == 204
    milker = with_token("milo", admin().post("/accounts/3/token", "").text_at("token"))
    before = admin().get("/changes").body

    expect manager.delete("/accounts/3/token").status() == 204
    expect admin().get("/changes").body == before
    expect milker.get("/cows").status() == 200 and farm.milker.get("/cows").status() == 401
  })
}

fn rename_cow(manager: TestClient, id: Int, tag: Str) -> Int {
  manager.put("/cows/{id}", json.object().put("tag", tag).finish()).status()
}

test "a withheld cow's old tag stays on record, and the record outlasts a restart" {
  with_server(() => {
    (farm, manager) = farm_with_a_second_manager()
    _ = farm.treat(1, at: start_hour - 1, hours: 96)
    expect rename_cow(manager, 1, "Z99") == 200
    expect farm.milker.post("/cows", `{"tag":"A12"}`).int_at("id") == 2
    expect manager.put("/tanks/2", `{"name":"North silo"}`).status() == 200

    renames: List<Item> = [
      Item { by: 5, kind: "tank_renamed", subject_id: 2, from: "Silo", to: "North silo" },
      Item { by: 5, kind: "cow_renamed", subject_id: 1, from: "A12", to: "Z99" },
    ]

    items = renames + first_accounts()
    expect listed() == items
    expect manager.get("/cows/1").json_at("withheld") == "true"

    before = manager.get("/changes").body
    expect rename_cow(manager, 2, "z99") == 409 and rename_cow(manager, 99, "C3") == 404
    expect manager.delete("/accounts/99/token").status() == 404
    kill()
    start([])
    expect manager.get("/changes").body == before

    pages = pages_of<Item>("/changes", limit: 2)
    expect pages == [copy items[..2], copy items[2..4], copy items[4..]]
  })
}

// ## Any changes at all

data Attempt { method: Str, path: Text, body: Text = "", item: Item }

// Some of the ids are unknown, and some of the names are taken or blank.
fn any_attempt(edit rng: random.Rng, by: Int, account_count: Int) -> Attempt {
  (account, id) = (1 + rng.below(account_count + 1), 1 + rng.below(3))
  name = ["A12", " a12 ", "B7", "Silo", "Zoë \"2\"", " "][rng.below(6)]
  (token, body) = ("/accounts/{account}/token", json.object())
  (method, path, sent, kind, subject_id): (Str, Text, json.Writer, Str, Int) = match rng.below(5) {
    0 => {
      new = body.put("name", name).put("role", "manager")
      ("POST", "/accounts", new, "account_added", account_count + 1)
    }
    1 => ("POST", token, body, "token_replaced", account)
    2 => ("DELETE", token, body, "token_revoked", account)
    3 => ("PUT", "/cows/{id}", body.put("tag", name), "cow_renamed", id)
    else => ("PUT", "/tanks/{id}", body.put("name", name), "tank_renamed", id)
  }

  Attempt { method, path, body: sent.finish(), item: Item { by, kind, subject_id } }
}

// Returns the tag or the name that's stored for a rename's subject.
fn stored_name(item: Item) -> Text? {
  rows = test_db.rows("""
    select tag from cow where id = {item.subject_id} and {item.kind} = 'cow_renamed'
    union all select name from tank where id = {item.subject_id} and {item.kind} = 'tank_renamed'
    """)
  (try rows.first())[0]
}

fn stored_subjects() -> List<List<Text?>> {
  test_db.rows("""
    select account::text from account
    union all select cow::text from cow union all select tank::text from tank order by 1
    """)
}

test "each change that's carried out adds one true item, and nothing else adds any" (seed: u32) {
  set_time_limit(5m)
  with_server(() => {
    ((farm, manager), _) = (farm_with_a_second_manager(), dairy.new_cow("B7"))
    var rng = random.new(seed), items = first_accounts()
    var clients: List<TestClient> = [admin(), farm.vet, farm.milker, farm.collector, manager]
    for step in 0..20 {
      by = 1 + rng.below(clients.size)
      attempt = any_attempt(edit rng, by, clients.size)
      (before, from) = (stored_subjects(), stored_name(attempt.item))
      client = clients[by - 1].with_header("idempotency-key", "{step}")
      reply = client.call(attempt.method, attempt.path, attempt.body)
      if reply.status() >= 400 {
        expect reply.status() < 500 and stored_subjects() == before
      } else {
        items.insert(0, Item { ..copy attempt.item, from, to: stored_name(attempt.item) })
        expect admin().get("/changes").is_time_near("items.0.at", 0s)
        if attempt.method == "POST" {
          (id, holder) = (attempt.item.subject_id, with_token("holder", reply.text_at("token")))
          if id > clients.size { clients.push(holder) } else { clients[id - 1] = holder }
        }
      }

      // A retry is sent its earlier answer, except that a token is replaced again.
      if attempt.item.kind != "token_replaced" {
        _ = client.call(attempt.method, attempt.path, attempt.body)
      }

      expect listed() == items
      wait(1m)
    }
  })
}

test "a manager who ends their own token is on record, as is one who changes nothing" {
  with_server(() => {
    (_, first) = farm_with_a_second_manager()
    second = with_token("max", first.post("/accounts/5/token", "").text_at("token"))
    expect rename_cow(second, 1, "A12") == 200
    for client in [second, admin()] { expect client.delete("/accounts/5/token").status() == 204 }
    expect listed()[..4] == [
      Item { by: 1, kind: "token_revoked", subject_id: 5 },
      Item { by: 5, kind: "token_revoked", subject_id: 5 },
      Item { by: 5, kind: "cow_renamed", subject_id: 1, from: "A12", to: "A12" },
      Item { by: 5, kind: "token_replaced", subject_id: 5 },
    ]
  })
}

// Expects the renames to lead, one by one, from the first name to the stored one. Returns them.
fn unbroken_renames(first_name: Str) -> List<Item> {
  renames = listed().filter(item => item.to is not none).reversed()
  var name: Text? = first_name
  for rename in renames {
    expect rename.from == name
    name = rename.to
  }

  if renames.last() is some(last) { expect stored_name(last) == name }
  renames
}

test "when renames race, each one's old name is the last one's new name" {
  set_time_limit(5m)
  (path, field, first_name) = each(("/cows/1", "tag", "A12"), ("/tanks/1", "name", "Parlor"))
  with_server(() => {
    // One account's writes take turns, so a race needs several.
    managers = [farm_with_a_second_manager().1, dairy.hire("ann", :manager), admin()]
    statuses = simulate(only: [], () => tasks.map_index(3, i => {
      managers[i].put(path, json.object().put(field, "Name {i}").finish()).status()
    }))

    expect statuses == [200, 200, 200] and unbroken_renames(first_name).size == 3
  })
}

test "whatever fails, a change is saved with its record or not at all, and a retry makes it once" {
  set_time_limit(5m)
  with_server(() => {
    manager = farm_with_a_second_manager().1.with_header("idempotency-key", "k")
    _ = simulate(() => manager.put("/cows/1", `{"tag":"Z99"}`))

    // If its caller was cut off, the rename may still be running. Until it ends, two requests could
    // see the register before and after it, so one statement looks at both tables.
    [[renamed, recorded]] = test_db.rows("""
      select (select count(*) from cow where tag = 'Z99'),
        (select count(*) from change where kind = 'cow_renamed')
      """)
      else panic("that's one row of two counts")
    expect renamed == recorded
    wait(1m)

    is_renamed = admin().get("/cows/1").text_at("tag") == "Z99"
    expect unbroken_renames("A12").size == if is_renamed { 1 } else { 0 }
    expect rename_cow(manager, 1, "Z99") == 200 and unbroken_renames("A12").size == 1
  })
}
