import keys
import server/scenarios { wait }
import ./access { Role }
import ./dairy { fake_keys, hire, hour, new_cow, open_farm, start_hour, with_server }

with scenarios, Keys, KeyChecks = fake_keys()

test "a treatment is kept with its period, and with who recorded it and when" {
  with_server(() => {
    (farm, cow) = (open_farm(), new_cow("A12"))
    treatment = farm.treat(cow, at: 6, hours: 96)
    expect treatment.text_at("given_at") == "2027-02-01T06:00:00.000Z"
    expect treatment.text_at("withheld_until") == "2027-02-05T06:00:00.000Z"
    expect treatment.int_at("recorded_by") == 2 and treatment.is_time_near("recorded_at", 0s)
  })
}

test "a cow is withheld until the last of her overlapping periods ends" {
  with_server(() => {
    (farm, cow, other) = (open_farm(), new_cow("A12"), new_cow("B7"))
    expect farm.milker.get("/cows/{cow}").json_at("withheld") == "false"

    // The later treatment's period is the first to end.
    _ = farm.treat(cow, at: start_hour - 11, hours: 20)
    _ = farm.treat(cow, at: start_hour - 1, hours: 2)
    wait(2h)
    shown = farm.milker.get("/cows/{cow}")
    expect shown.json_at("withheld") == "true"
    expect shown.json_at("withheld_until") == json.encode(hour(start_hour + 9))
    expect farm.milker.get("/cows/{other}").json_at("withheld") == "false"

    _ = farm.treat(cow, at: start_hour + 1, hours: 9)
    wait(7h)
    expect farm.milker.get("/cows/{cow}").json_at("withheld_until")
      == json.encode(hour(start_hour + 10))
    wait(1h)
    expect farm.milker.get("/cows/{cow}").json_at("withheld") == "false"
  })
}

test "a period of 0 hours withholds nothing, even before the time that it gives" {
  with_server(() => {
    (farm, cow) = (open_farm(), new_cow("A12"))
    wait(hour(start_hour + 1) - 20s - Clock.now())
    expect farm.treat(cow, at: start_hour + 1, hours: 0).status() == 201
    expect farm.milker.get("/cows/{cow}").json_at("withheld") == "false"
  })
}

test "a treatment needs a known cow, a time that isn't far ahead and a period of up to a century" {
  with_server(() => {
    (farm, cow) = (open_farm(), new_cow("A12"))
    expect farm.treat(99, at: 0, hours: 1).status() == 404
    expect farm.treat(cow, at: start_hour + 1, hours: 1).text_at("code") == "future"
    expect farm.treat(cow, at: 0, hours: -1).status() == 400
    expect farm.treat(cow, at: 0, hours: 876_601).status() == 400
    expect farm.treat(cow, at: 0, hours: 876_600).status() == 201
  })
}

test "a medicine and a reason are limited by their characters, and a time may have an offset" {
  with_server(() => {
    (farm, cow) = (open_farm(), new_cow("A12"))
    dose = json.object()
      .put("cow_id", cow)
      .put("given_at", "2026-01-01T05:30:00+05:30")
      .put("withhold_hours", 96)
    refused = farm.vet.post("/treatments", dose.put("medicine", "é".repeat(201)).finish())
    kept = farm.vet.post("/treatments", dose.put("medicine", "é".repeat(200)).finish())
    expect refused.status() == 400 and kept.status() == 201
    expect kept.text_at("given_at") == "2026-01-01T00:00:00.000Z"
    expect kept.text_at("withheld_until") == "2026-01-05T00:00:00.000Z"

    for (size, status) in [(2001, 400), (2000, 204)] {
      voiding = json.object().put("reason", "é".repeat(size))
      expect farm.vet.post("/treatments/1/void", voiding.finish()).status() == status
    }
  })
}

test "only a veterinarian records a treatment" {
  with_server(() => {
    body = dairy.treatment(new_cow("A12"), at: 0, hours: 1).finish()
    for role in Role.all {
      status = hire(role.name, role).post("/treatments", body).status()
      expect status == if role == :veterinarian { 201 } else { 403 }
    }
  })
}
