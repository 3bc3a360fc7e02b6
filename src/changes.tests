import json { Json }
import keys
import server/scenarios { TestClient, anonymous, kill, start }
import ./dairy { admin, fake_keys, farm_with_a_second_manager, with_server, with_token }

with scenarios, Keys, KeyChecks = fake_keys()

// What an item says, apart from its id and its time.
data Item { by: Int, kind: Text, subject_id: Int, from: Text? = none, to: Text? = none }

Item is Json {
  from as "old"
  to as "new"
}

data Listing is Json { items: List<Item>, next: Text? }

fn listed(query: Str = "") -> Listing { json.decode<Listing>(admin().get("/changes{query}").body) }

fn first_three_accounts() -> List<Item> {
  [4, 3, 2].map(subject_id => Item { by: 1, kind: "account_added", subject_id })
}

test "each new account is on record, and a refusal to end account 1's token isn't" {
  with_server(() => {
    (farm, manager) = farm_with_a_second_manager()
    for method in ["DELETE", "POST"] {
      for (client, status) in [(admin(), 409), (manager, 409), (farm.milker, 403)] {
        expect client.call(method, "/accounts/1/token", "").status() == status
      }
    }

    expect listed().items == first_three_accounts()
  })
}

test "a manager who replaces or revokes a token is on record, which only managers see" {
  with_server(() => {
    (_, manager) = farm_with_a_second_manager()
    vet = with_token("vera", manager.post("/accounts/2/token", "").text_at("token"))
    expect manager.delete("/accounts/3/token").status() == 204

    shown = manager.get("/changes")
    (revoked_at, replaced_at) = (shown.json_at("items.0.at"), shown.json_at("items.1.at"))
    expect shown.json_at("items.0")
      == `{"id":5,"at":` + revoked_at + `,"by":4,"kind":"token_revoked","subject_id":3}`
    expect shown.json_at("items.1")
      == `{"id":4,"at":` + replaced_at + `,"by":4,"kind":"token_replaced","subject_id":2}`

    for client in [vet, dairy.hire("mia", :milker), dairy.hire("cleo", :collector)] {
      expect client.get("/changes").status() == 403
    }

    expect anonymous().get("/changes").status() == 401
  })
}

fn rename_cow(manager: TestClient, id: Int, tag: Str) -> Int {
  manager.put("/cows/{id}", json.object().put("tag", tag).finish()).status()
}

test "a withheld cow's old tag stays on record, and the record outlasts a restart" {
  with_server(() => {
    (farm, manager) = farm_with_a_second_manager()
    _ = farm.treat(1, at: 680, hours: 96)
    expect rename_cow(manager, 1, "Z99") == 200
    expect farm.milker.post("/cows", `{"tag":"A12"}`).int_at("id") == 2
    expect manager.put("/tanks/2", `{"name":"North silo"}`).status() == 200

    renames: List<Item> = [
      Item { by: 4, kind: "tank_renamed", subject_id: 2, from: "Silo", to: "North silo" },
      Item { by: 4, kind: "cow_renamed", subject_id: 1, from: "A12", to: "Z99" },
    ]

    items = renames + first_three_accounts()
    expect listed().items == items
    expect manager.get("/cows/1").json_at("withheld") == "true"

    before = manager.get("/changes").body
    expect rename_cow(manager, 2, "z99") == 409 and rename_cow(manager, 99, "C3") == 404
    expect manager.delete("/accounts/99/token").status() == 404
    kill()
    start([])
    expect manager.get("/changes").body == before

    var page = listed("?limit=2"), pages: List<List<Item>> = [copy page.items]
    while page.next is some(next) {
      page = listed("?limit=2&after={next}")
      pages.push(page.items)
    }

    expect pages == [copy items[..2], copy items[2..4], copy items[4..]]
  })
}
