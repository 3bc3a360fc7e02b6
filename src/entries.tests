import keys
import tasks
import server/scenarios { Reply }
import server/test_db
import ./access { Role }
import ./dairy {
  Farm, causes_of, correcting, fake_keys, farm_with_a_blocked_tank, farm_with_one_of_each, hire,
  kinds, new_cow, new_tank, small_farm, strike_out, with_server,
}

with scenarios, Keys, KeyChecks = fake_keys()

test "a voided entry no longer counts" {
  with_server(() => {
    (farm, kind) = (farm_with_one_of_each(), each(kinds))
    expect causes_of(1).is_empty() and causes_of(2) == [1]

    expect strike_out(farm.keeper_of(kind), "/{kind}/1").status() == 204
    expect causes_of(1).is_empty() == (kind != "cleanouts")
    expect causes_of(2).is_empty() == (kind != "cleanouts" and kind != "collections")
    expect farm.vet.get("/cows/1").json_at("withheld") == "{kind != "treatments"}"
  })
}

test "voiding a cleanout blocks the tanks downstream of it too" {
  with_server(() => {
    (farm, east) = (farm_with_one_of_each(), new_tank("East"))
    _ = farm.pump(1, east, at: 4)
    expect causes_of(east).is_empty()
    _ = strike_out(farm.milker, "/cleanouts/1")
    expect causes_of(east) == [1]
  })
}

test "only the role that records an entry voids it, with a reason" {
  with_server(() => {
    farm = farm_with_one_of_each()
    for role in Role.all {
      client = hire(role.name, role)
      for kind in kinds {
        keeper = dairy.role_for(kind)
        expect strike_out(client, "/{kind}/1").status() == if role == keeper { 204 } else { 403 }
      }
    }

    expect strike_out(farm.vet, "/treatments/2").status() == 404
    expect farm.vet.post("/treatments/1/void", `{"reason":" "}`).status() == 400
  })
}

test "when two milkers void an entry at once, only one is recorded" {
  with_server(() => {
    milkers = [farm_with_one_of_each().milker, hire("mia", :milker)]
    statuses = tasks.map_index(2, i => strike_out(milkers[i], "/milkings/1").status())
    expect statuses.sorted() == [204, 409]

    winner = if statuses[0] == 204 { "3" } else { "5" }
    expect test_db.rows("select voided_by from milking") == [[winner]]
  })
}

test "a voided entry stays on record, with who voided it, when and why" {
  with_server(() => {
    (farm, collector) = (farm_with_one_of_each(), hire("cole", :collector))
    for i, kind in kinds {
      expect not collector.get("/{kind}/1").contains("void")
      _ = strike_out(farm.keeper_of(kind), "/{kind}/1")

      entry = collector.get("/{kind}/1")
      expect entry.int_at("voided_by") == [2, 3, 3, 3, 4][i]
      expect entry.text_at("void_reason") == "a slip" and entry.is_time_near("voided_at", 0s)
      listed = collector.get("/{kind}").json_at("items.0")
      ending = if kind == "collections" {
        `,"causes":[],"notices":[],"recall":"none"}`
      } else {
        `}`
      }

      expect listed.trim_suffix(`}`) + ending == entry.body
      expect collector.get("/{kind}/2").status() == 404
    }
  })
}

fn Farm.listed(self, path: Str) -> List<Int> {
  page = @milker.get(path)
  List.filled_by(page.int_at("items.size"), i => page.int_at("items.{i}.id"))
}

test "lists begin with what happened last, and can be narrowed and paged" {
  with_server(() => {
    (farm, cow) = (farm_with_one_of_each(), new_cow("B7"))
    _ = farm.treat(cow, at: 5, hours: 1)
    _ = farm.milk(cow, 1, at: 0)
    _ = farm.milk(cow, 2, at: 1)
    _ = farm.pump(2, 1, at: 0)
    _ = farm.clean(2, at: 0)
    _ = farm.collect(1, at: 0)

    expect farm.listed("/treatments") == [2, 1] and farm.listed("/treatments?cow_id=1") == [1]
    expect farm.listed("/milkings") == [3, 1, 2] and farm.listed("/milkings?cow_id=2") == [3, 2]
    expect farm.listed("/milkings?cow_id=2&tank_id=1") == [2]
    expect farm.listed("/transfers") == [1, 2] and farm.listed("/transfers?to_tank_id=1") == [2]
    expect farm.listed("/transfers?from_tank_id=1") == [1]
    expect farm.listed("/cleanouts") == [1, 2] and farm.listed("/cleanouts?tank_id=2") == [2]
    expect farm.listed("/collections") == [1, 2] and farm.listed("/collections?tank_id=1") == [2]

    next = farm.milker.get("/milkings?limit=1").text_at("next")
    expect farm.listed("/milkings?after={next}") == [1, 2]
  })
}

test "a correction replaces an entry of any kind, once" {
  with_server(() => {
    (farm, east) = (farm_with_one_of_each(), new_tank("East"))
    expect farm.correct("treatments", 1, dairy.treatment(1, at: 1, hours: 5)).status() == 201
    expect causes_of(2) == [2]
    expect farm.correct("transfers", 1, dairy.transfer(1, east, at: 2)).status() == 201
    expect causes_of(2).is_empty() and causes_of(east) == [2]
    expect farm.correct("cleanouts", 1, dairy.cleanout(2, at: 3)).status() == 201
    expect causes_of(1) == [2]
    expect farm.correct("milkings", 1, dairy.milking(1, 2, at: 4)).status() == 201
    expect causes_of(1).is_empty() and causes_of(2) == [2]

    again = farm.correct("milkings", 1, dairy.milking(1, 1, at: 4))
    expect again.text_at("code") == "already_void" and causes_of(1).is_empty()
  })
}

test "a correction that's refused leaves the old entry standing" {
  with_server(() => {
    farm = farm_with_one_of_each()
    expect farm.correct("treatments", 1, dairy.treatment(99, at: 0, hours: 5)).status() == 404
    expect causes_of(2) == [1]
  })
}

test "whatever fails, a tank never looks clear during a correction, and a retry makes it once" {
  set_time_limit(5m)
  with_server(() => {
    farm = farm_with_one_of_each()
    vet = farm.vet.with_header("idempotency-key", "k")
    correction = correcting(1, dairy.treatment(1, at: 0, hours: 5))
    _ = simulate(() => tasks.map_index(3, i => {
      if i == 0 {
        _ = vet.post("/treatments", correction)
      } else {
        status = farm.milker.get("/tanks/2/status")
        if status.end is :status(200) { expect status.int_at("causes.size") == 1 }
      }
    }))

    corrected = vet.post("/treatments", correction)
    expect causes_of(2) == [corrected.int_at("id")]
    expect test_db.rows("select count(*) from treatment") == [["2"]]
  })
}

// Each of these leaves tank 2 blocked, as the entry that it replaces did.
fn correction_of(kind: Str) -> json.Writer {
  match kind {
    "treatments" => dairy.treatment(1, at: 0, hours: 5)
    "milkings" => dairy.milking(1, 1, at: 0)
    "transfers" => dairy.transfer(1, 2, at: 1)
    "collections" => dairy.collection(2, at: 4)
    else => dairy.cleanout(1, at: 4)
  }
}

test "of two corrections at once only one is recorded, and the tank never looks clear" {
  set_time_limit(5m)
  with_server(() => {
    (farm, kind) = (farm_with_one_of_each(), each(kinds))

    // One account's writes take turns, so a race needs two.
    other = hire("other", dairy.role_for(kind))
    keepers = [farm.keeper_of(kind), other]
    statuses = simulate(only: [], () => tasks.map_index(3, i => {
      if i < 2 {
        return keepers[i].post("/{kind}", correcting(1, correction_of(kind))).status()
      }

      for _ in 0..4 { expect causes_of(2).size == 1 and causes_of(1).is_empty() }
      200
    }))

    expect statuses.sorted() == [200, 201, 409]
    expect farm.listed("/{kind}").size == 2 and causes_of(2).size == 1
  })
}

test "an entry isn't lost because someone else used its idempotency key" {
  with_server(() => {
    farm = farm_with_one_of_each()
    for milker in [farm.milker, hire("mia", :milker)] {
      client = milker.with_header("idempotency-key", "k")
      for _ in 0..2 {
        expect client.post("/milkings", dairy.milking(1, 1, at: 4).finish()).status() == 201
      }
    }

    expect farm.listed("/milkings") == [3, 2, 1]
  })
}

// ## Clocks that are fast

// Sends an entry for cow 1 and tank 1, or a cleanout of tank 2.
fn Farm.enter(self, kind: Str, at: Moment, is_correction: Bool = false) -> Reply {
  body = match kind {
    "treatments" => dairy.treatment(1, at, hours: 96)
    "milkings" => dairy.milking(1, 1, at)
    "transfers" => dairy.transfer(1, 2, at)
    "collections" => dairy.collection(1, at)
    else => dairy.cleanout(2, at)
  }

  @keeper_of(kind).post("/{kind}", if is_correction { correcting(1, body) } else { body.finish() })
}

test "entries from a fast clock keep their times, and count at once" {
  with_server(() => {
    (farm, now) = (small_farm(), Clock.now())
    for (kind, field, lead) in [
      ("treatments", "given_at", 20s),
      ("milkings", "at", 30s),
      ("transfers", "at", 40s),
    ] {
      expect farm.enter(kind, now + lead).status() == 201
      listed = farm.milker.get("/{kind}")
      expect listed.json_at("items.0.{field}") == json.encode(now + lead)
      expect listed.is_time_near("items.0.recorded_at", 0s)
    }

    expect farm.milker.get("/cows/1").json_at("withheld_until") == json.encode(now + 20s + 96h)
    expect farm.enter("cleanouts", now + 50s).status() == 400
    for tank in 1..=2 {
      expect causes_of(tank) == [1]
      expect farm.milker.get("/tanks/{tank}/status").json_at("causes.0.milking_ids") == "[1]"
    }
  })
}

test "an entry may be 60 seconds ahead and no more, and a cleanout may not be ahead at all" {
  (kind, is_correction) = (each(kinds), each(false, true))
  with_server(() => {
    (farm, allowance) = (farm_with_one_of_each(), if kind == "cleanouts" { 0s } else { 60s })
    refused = farm.enter(kind, Clock.now() + allowance + 1s, is_correction)
    expect refused.status() == 400 and refused.text_at("code") == "future"
    expect farm.listed("/{kind}") == [1] and not farm.milker.get("/{kind}/1").contains("void")

    expect farm.enter(kind, Clock.now() + allowance, is_correction).status() == 201
    expect farm.milker.get("/{kind}/1").contains("void") == is_correction
  })
}

test "cleaning a tank doesn't clear one that its milk has already gone to, by a fast clock" {
  with_server(() => {
    farm = farm_with_a_blocked_tank(at: 10)
    expect farm.enter("transfers", Clock.now() + 40s).status() == 201
    expect causes_of(2) == [1]

    expect farm.clean(1, Clock.now()).status() == 201
    expect causes_of(1).is_empty() and causes_of(2) == [1]
  })
}

// A request takes some milliseconds to arrive, so this calls the check itself.
test "the allowance is exact to the microsecond" {
  (now, allowance) = (Clock.now(), each(0s, fast_clock_allowance))
  expect recording_time(now + allowance, allowance) == now
  expect recording_time(now + allowance + 1us, allowance) fails _
}
