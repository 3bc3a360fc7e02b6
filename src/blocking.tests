import keys
import server/scenarios { anonymous }
import ./access { Role }
import ./dairy { causes_of, fake_keys, hire, id_of, new_cow, new_tank, open_farm, with_server }

with scenarios, Keys, KeyChecks = fake_keys()

test "one withheld cow blocks her tank, and anyone who's signed in can see why" {
  with_server(() => {
    (farm, healthy, sick) = (open_farm(), new_cow("B7"), new_cow("A12"))
    (north, south) = (new_tank("North"), new_tank("South"))
    _ = farm.treat(sick, at: 0, hours: 48)
    for (cow, tank) in [(healthy, north), (healthy, south), (sick, north), (sick, north)] {
      _ = farm.milk(cow, tank, at: 5)
    }

    for role in Role.all {
      client = hire(role.name, role)
      expect client.get("/tanks/{south}/status").body == `{"tank_id":2,"blocked":false,"causes":[]}`
      expect client.get("/tanks/{north}/status").body
        == `{"tank_id":1,"blocked":true,"causes":[{"cow_id":2,"cow_tag":"A12","treatment_id":1,`
          + `"medicine":"Penicillin","given_at":"2027-02-01T00:00:00.000Z",`
          + `"withheld_until":"2027-02-03T00:00:00.000Z","milking_ids":[3,4]}]}`
    }

    expect anonymous().get("/tanks/{north}/status").status() == 401
  })
}

test "a tank that doesn't exist isn't called clear" {
  with_server(() => {
    expect open_farm().milker.get("/tanks/1/status").status() == 404
  })
}

test "a period includes its first moment, and not the one at which it ends" {
  with_server(() => {
    (farm, cow) = (open_farm(), new_cow("A12"))
    _ = farm.treat(cow, at: 10, hours: 5)
    _ = farm.treat(cow, at: 20, hours: 0)
    for at in [9, 10, 14, 15, 20] {
      tank = new_tank("Filled at {at}")
      _ = farm.milk(cow, tank, at)
      expect causes_of(tank).is_empty() == not (at == 10 or at == 14)
    }
  })
}

test "overlapping treatments are each named, and a shorter one doesn't end the longer" {
  with_server(() => {
    (farm, cow, north, south) = (open_farm(), new_cow("A12"), new_tank("North"), new_tank("South"))
    long = id_of(farm.treat(cow, at: 0, hours: 96))
    short = id_of(farm.treat(cow, at: 10, hours: 12))
    _ = farm.milk(cow, north, at: 15)
    _ = farm.milk(cow, south, at: 50)
    expect causes_of(north) == [long, short] and causes_of(south) == [long]
  })
}

test "a tank stays blocked after the cow's period ends, until it's cleaned after her milking" {
  with_server(() => {
    (farm, cow, north, south) = (open_farm(), new_cow("A12"), new_tank("North"), new_tank("South"))
    treatment = id_of(farm.treat(cow, at: 0, hours: 24))
    _ = farm.milk(cow, north, at: 10)
    _ = farm.clean(south, at: 11)
    _ = farm.clean(north, at: 9)
    expect causes_of(north) == [treatment]

    // At the same moment, the cleanout may have come first.
    _ = farm.clean(north, at: 10)
    expect causes_of(north) == [treatment]

    _ = farm.clean(north, at: 11)
    expect causes_of(north).is_empty()
    _ = farm.milk(cow, north, at: 12)
    expect causes_of(north) == [treatment]
  })
}
