import keys
import server/scenarios { anonymous }
import ./dairy { admin, fake_keys, hire, with_server, with_token }

with scenarios, Keys, keys.KeyChecks = fake_keys()

const new_milker: Str = `{"name":"Bo","role":"milker"}`

test "only a manager adds accounts" {
  with_server(() => {
    for role in Role.all {
      status = hire(role.name, role).post("/accounts", new_milker).status()
      expect status == if role == :manager { 201 } else { 403 }
    }

    expect anonymous().post("/accounts", new_milker).status() == 401
    expect with_token("stranger", "made up").post("/accounts", new_milker).status() == 401
  })
}

test "an account needs a name and a known role" {
  with_server(() => {
    for body in [`{"name":" ","role":"milker"}`, `{"name":"Bo","role":"cat"}`, `{"name":"Bo"}`] {
      expect admin().post("/accounts", body).status() == 400
    }
  })
}
