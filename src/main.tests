// Tests that cover every route, including any that's added later.
import json
import keys
import tasks
import server/access_test { Customer }
import server/db
import server/request_search
import server/scenarios { anonymous, kill, start }
import server/test_db
import server/two_worlds
import ./access { Role }
import ./dairy {
  admin, causes_of, fake_keys, hire, id_of, new_cow, new_tank, open_farm, strike_out, with_server,
}

with scenarios, Keys, KeyChecks = fake_keys()

test "entries that are made at once all count, and outlast a restart" {
  with_server(() => {
    (farm, cow) = (open_farm(), new_cow("A12"))
    (north, south, east) = (new_tank("North"), new_tank("South"), new_tank("East"))
    replies = tasks.map_index(5, i => match i {
      0 => farm.clean(south, at: 4)
      1 => farm.pump(south, east, at: 3)
      2 => farm.pump(north, south, at: 2)
      3 => farm.milk(cow, north, at: 1)
      else => farm.treat(cow, at: 0, hours: 24)
    })

    expect replies.all(reply => reply.status() == 201)

    kill()
    start([])
    expect causes_of(north) == [1] and causes_of(south).is_empty() and causes_of(east) == [1]
  })
}

// Sends each kind of write once, so that the searches below have an example of it.
fn set_up_staff(name: Str) -> Customer {
  farm = dairy.Farm {
    vet: hire("{name} vet", :veterinarian),
    milker: hire("{name} milker", :milker),
    collector: hire("{name} collector", :collector),
  }

  (manager, collector) = (hire("{name} manager", :manager), farm.collector)
  (cow, north, south) = (new_cow(name), new_tank("{name} north"), new_tank("{name} south"))
  for round in 0..2 {
    treatment = id_of(farm.treat(cow, at: 0, hours: 24))
    _ = farm.milk(cow, north, at: 1)
    _ = farm.pump(north, south, at: 2)
    _ = farm.clean(north, at: 3)
    notice = dairy.notify(manager, id_of(farm.collect(south, at: 3)), [treatment])
    if round == 1 { _ = strike_out(manager, "/notices/{id_of(notice)}") }
  }

  _ = strike_out(farm.vet, "/treatments/{id_of(farm.treat(cow, at: 4, hours: 1))}")
  _ = strike_out(farm.milker, "/milkings/{id_of(farm.milk(cow, north, at: 5))}")
  _ = strike_out(farm.milker, "/transfers/{id_of(farm.pump(north, south, at: 6))}")
  _ = strike_out(farm.milker, "/cleanouts/{id_of(farm.clean(north, at: 7))}")
  _ = strike_out(collector, "/collections/{id_of(farm.collect(south, at: 8))}")

  spare =
    manager.post("/accounts", json.object().put("name", name).put("role", Role.milker).finish())
  _ = manager.post("/accounts/{id_of(spare)}/token", "")
  _ = manager.delete("/accounts/{id_of(spare)}/token")

  Customer {
    people: [manager, farm.vet, farm.milker, collector],
    never_changes: [
      ([manager, farm.milker, collector], "select * from treatment"),
      ([manager, farm.vet, collector], "select * from milking"),
      ([manager, farm.vet, collector], "select * from transfer"),
      ([manager, farm.vet, collector], "select * from cleanout"),
      ([manager, farm.vet, farm.milker], "select * from collection"),
      ([farm.vet, farm.milker, collector], "select account::text from account"),
      ([farm.vet, farm.milker, collector], "select * from change"),
      ([farm.vet, farm.milker, collector], "select * from notice"),
    ],
    refused: [(collector, "POST PUT DELETE /* except /collections/*")],
  }
}

// There's one dairy, so everyone who's signed in shares its rows.
test "no route lets in a stranger, or lets one role do another's work" {
  set_time_limit(10m)
  access_test.run(with_server, set_up_staff, [:shared("/*")], read_rows: test_db.rows)
}

test "no request gets a 500" (seed: request_search.Seed) {
  set_time_limit(10m)
  request_search.run(with_server, seed, set_up_staff)
}

test "someone who isn't signed in can't tell that a tank is blocked" {
  set_time_limit(5m)
  two_worlds.run(with_server, worlds => {
    (farm, cow, tank) = (open_farm(), new_cow("A12"), new_tank("North"))
    (revoked, replaced) = (hire("rex", :manager), hire("ria", :veterinarian))
    expect admin().delete("/accounts/5/token").status() == 204
    expect admin().post("/accounts/6/token", "").status() == 201

    _ = farm.milk(cow, tank, at: 1)
    _ = worlds.secretly(
      owner: farm.vet,
      outsiders: [anonymous(), dairy.with_token("stranger", "made up"), revoked, replaced],
      () => farm.treat(cow, at: 0, hours: 1000),
    )
  })
}

test "no reply to anyone but a manager shows that someone else's token was replaced" {
  set_time_limit(5m)
  two_worlds.run(with_server, worlds => {
    farm = dairy.farm_with_one_of_each()
    others = [farm.milker, farm.collector, anonymous()]
    _ = worlds.secretly(
      owner: farm.vet,
      outsiders: others,
      () => admin().post("/accounts/2/token", ""),
    )
  })
}

// Adds the record of a replacement, and leaves the token as it is.
fn feign_replacement(at: Moment) {
  with db.Pool = db.new_pool(), db.Db = test_db.of_scene() {
    db.transaction(tx => tx.execute(db.unchecked("""
      insert into change (at, made_by, kind, subject_id) values ({at}, 1, 'token_replaced', 2)
      """)))
  }
}

test "a manager learns that a token was replaced, and nothing of the token" {
  set_time_limit(5m)
  two_worlds.run(with_server, worlds => {
    farm = dairy.farm_with_one_of_each()
    _ = worlds.secretly_either(
      owner: farm.vet,
      outsiders: [hire("max", :manager)],
      () => admin().post("/accounts/2/token", ""),
      () => {
        feign_replacement(Clock.now())
        admin().get("/changes")
      },
    )
  })
}
