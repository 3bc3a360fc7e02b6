import keys
import server/scenarios
import ./access { Role }
import ./dairy { new_tank, admin, fake_keys, hire, with_server }

with scenarios, Keys, KeyChecks = fake_keys()

test "a mistyped name can be corrected" {
  with_server(() => {
    (id, _) = (new_tank("Nroth"), new_tank("South"))
    expect admin().put("/tanks/{id}", `{"name":"North"}`).status() == 200
    expect admin().get("/tanks").json_at("items")
      == `[{"id":1,"name":"North"},{"id":2,"name":"South"}]`
  })
}

test "everyone but a collector adds tanks, and only a manager renames one" {
  with_server(() => {
    id = new_tank("North")
    for role in Role.all {
      (client, body) = (hire(role.name, role), json.object().put("name", role.name).finish())
      expect client.post("/tanks", body).status() == if role == :collector { 403 } else { 201 }
      renamed = client.put("/tanks/{id}", `{"name":"East"}`)
      expect renamed.status() == if role == :manager { 200 } else { 403 }
    }
  })
}
