import keys
import server/scenarios
import ./access { Role }
import ./dairy { new_cow, admin, fake_keys, hire, with_server }

with scenarios, Keys, KeyChecks = fake_keys()

test "a mistyped tag can be corrected" {
  with_server(() => {
    (id, _) = (new_cow("A21"), new_cow("B7"))
    expect admin().put("/cows/{id}", `{"tag":"A12"}`).text_at("tag") == "A12"
    expect admin().get("/cows?tag=a12").int_at("items.0.id") == id
    expect admin().put("/cows/99", `{"tag":"C3"}`).status() == 404
  })
}

test "everyone but a collector adds cows, and only a manager changes a tag" {
  with_server(() => {
    id = new_cow("A12")
    for role in Role.all {
      (client, body) = (hire(role.name, role), json.object().put("tag", role.name).finish())
      expect client.post("/cows", body).status() == if role == :collector { 403 } else { 201 }
      renamed = client.put("/cows/{id}", `{"tag":"A13"}`)
      expect renamed.status() == if role == :manager { 200 } else { 403 }
    }
  })
}
