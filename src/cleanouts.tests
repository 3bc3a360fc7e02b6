import keys
import server/scenarios
import ./access { Role }
import ./dairy { fake_keys, hire, new_tank, open_farm, start_hour, with_server }

with scenarios, Keys, KeyChecks = fake_keys()

test "a cleanout needs a known tank, and a time that's given and has passed" {
  with_server(() => {
    (farm, tank) = (open_farm(), new_tank("North"))
    expect farm.clean(99, at: 0).status() == 404
    expect farm.clean(tank, at: start_hour + 1).text_at("code") == "future"
    expect farm.milker.post("/cleanouts", `{"tank_id":1}`).status() == 400
    expect farm.clean(tank, at: start_hour).status() == 201
  })
}

test "a time that's before the year 0 in UTC is refused" {
  with_server(() => {
    (farm, _) = (open_farm(), new_tank("North"))
    body = `{"tank_id":1,"at":"0000-01-01T00:00:00+00:01"}`
    expect farm.milker.post("/cleanouts", body).status() == 400
  })
}

test "only a milker records a cleanout" {
  with_server(() => {
    body = dairy.cleanout(new_tank("North"), at: 0).finish()
    for role in Role.all {
      status = hire(role.name, role).post("/cleanouts", body).status()
      expect status == if role == :milker { 201 } else { 403 }
    }
  })
}
