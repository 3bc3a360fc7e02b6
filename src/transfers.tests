import keys
import server/scenarios
import ./access { Role }
import ./dairy { fake_keys, hire, new_tank, open_farm, start_hour, with_server }

with scenarios, Keys, KeyChecks = fake_keys()

test "a transfer needs two different tanks and a time that isn't far ahead" {
  with_server(() => {
    (farm, north, south) = (open_farm(), new_tank("North"), new_tank("South"))
    expect farm.pump(99, south, at: 0).status() == 404
    expect farm.pump(north, 99, at: 0).status() == 404
    expect farm.pump(north, north, at: 0).status() == 400
    expect farm.pump(north, south, at: start_hour + 1).text_at("code") == "future"
    expect farm.pump(north, south, at: start_hour).status() == 201
  })
}

test "only a milker records a transfer" {
  with_server(() => {
    body = dairy.transfer(new_tank("North"), new_tank("South"), at: 0).finish()
    for role in Role.all {
      status = hire(role.name, role).post("/transfers", body).status()
      expect status == if role == :milker { 201 } else { 403 }
    }
  })
}
