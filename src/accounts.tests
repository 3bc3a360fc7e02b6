import codec
import keys
import tasks
import server/scenarios { anonymous, server_log, wait }
import server/test_db
import ./dairy {
  admin, causes_of, fake_keys, farm_with_one_of_each, hire, strike_out, with_server, with_token,
}

with scenarios, Keys, keys.KeyChecks = fake_keys()

const new_milker: Str = `{"name":"Bo","role":"milker"}`

test "only a manager adds accounts" {
  with_server(() => {
    for role in Role.all {
      status = hire(role.name, role).post("/accounts", new_milker).status()
      expect status == if role == :manager { 201 } else { 403 }
    }

    expect anonymous().post("/accounts", new_milker).status() == 401
    expect with_token("stranger", "made up").post("/accounts", new_milker).status() == 401
  })
}

test "an account needs a name and a known role" {
  with_server(() => {
    for body in [`{"name":" ","role":"milker"}`, `{"name":"Bo","role":"cat"}`, `{"name":"Bo"}`] {
      expect admin().post("/accounts", body).status() == 400
    }
  })
}

test "a new token ends the last one, and a revoked one signs nobody in" {
  with_server(() => {
    first = hire("ann", :manager)
    second = with_token("ann", admin().post("/accounts/2/token", "").text_at("token"))
    expect first.get("/accounts").status() == 401
    expect second.get("/accounts").status() == 200

    expect admin().delete("/accounts/2/token").status() == 204
    expect second.get("/accounts").status() == 401
    expect admin().get("/accounts").json_at("items.1") == `{"id":2,"name":"ann","role":"manager"}`
    expect admin().delete("/accounts/3/token").status() == 404
  })
}

test "only a manager sees accounts or changes tokens" {
  with_server(() => {
    for role in Role.all.filter(role => role != :manager) {
      client = hire(role.name, role)
      expect client.get("/accounts").status() == 403
      expect client.post("/accounts/1/token", "").status() == 403
      expect client.delete("/accounts/1/token").status() == 403
    }
  })
}

test "a token is never stored or logged, even for a request that may be repeated" {
  with_server(() => {
    manager = admin().with_header("idempotency-key", "k")
    first = manager.post("/accounts", new_milker).text_at("token")
    expect not manager.post("/accounts", new_milker).contains(first)
    second = manager.post("/accounts/2/token", "").text_at("token")
    expect with_token("bo", second).get("/cows").status() == 200

    // This is every row of every table, with bytes in hex.
    dump = test_db.rows("""
      select schema_to_xml('public', true, false, '')::text from set_config('xmlbinary', 'hex', true)
      """)
    stored = dump[0][0] else ""
    expect stored.contains("<name>Bo</name>")
    for token in [first, second] {
      expect not stored.contains(token) and not stored.lower_ascii().contains(codec.hex(token))
      expect not server_log(0).any(line => line.contains(token))
    }
  })
}

test "a veterinarian whose token has been revoked can't finish voiding a treatment" {
  with_server(() => {
    vet = farm_with_one_of_each().vet.with_slow_body(2s)
    replies = tasks.map_index(2, i => {
      if i == 0 { return strike_out(vet, "/treatments/1") }
      wait(500ms)
      admin().delete("/accounts/2/token")
    })

    expect causes_of(2) == [1]
    expect replies.map(reply => reply.status()) == [401, 204]
  })
}
