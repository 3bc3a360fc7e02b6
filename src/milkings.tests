import keys
import server/scenarios
import ./access { Role }
import ./dairy { fake_keys, hire, new_cow, new_tank, open_farm, start_hour, with_server }

with scenarios, Keys, KeyChecks = fake_keys()

test "a milking needs a known cow, a known tank and a time that isn't far ahead" {
  with_server(() => {
    (farm, cow, tank) = (open_farm(), new_cow("A12"), new_tank("North"))
    expect farm.milk(99, tank, at: 0).text_at("error") == "There's no such cow."
    expect farm.milk(cow, 99, at: 0).text_at("error") == "There's no such tank."
    expect farm.milk(cow, tank, at: start_hour + 1).text_at("code") == "future"
    expect farm.milk(cow, tank, at: start_hour).int_at("recorded_by") == 3
  })
}

test "only a milker records a milking" {
  with_server(() => {
    body = dairy.milking(new_cow("A12"), new_tank("North"), at: 0).finish()
    for role in Role.all {
      status = hire(role.name, role).post("/milkings", body).status()
      expect status == if role == :milker { 201 } else { 403 }
    }
  })
}
