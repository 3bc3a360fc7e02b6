import keys
import tasks
import server/scenarios { anonymous, wait }
import ./access { Role }
import ./dairy {
  Farm, admin, fake_keys, hire, hour, new_cow, open_farm, pages_of, start_hour, strike_out,
  with_server,
}

with scenarios, Keys, KeyChecks = fake_keys()

fn listing() -> Page<WithheldCow> {
  json.decode_strict<Page<WithheldCow>>(admin().get("/withheld").body)
}

// Gives each cow, the treatment that she's shown by, and when her milk can go back in.
fn summary(cows: [WithheldCow]) -> List<(Int, Int, Moment)> {
  cows.map(cow => (cow.cow_id, cow.treatment_id, cow.withheld_until))
}

fn listed() -> List<(Int, Int, Moment)> { summary(listing().items) }

fn farm_with_four_cows() -> Farm {
  for cow in 1..=4 { expect new_cow("A{cow}") == cow }
  open_farm()
}

// Cows 1 and 3 are withheld, and cow 2's period is over.
fn farm_with_three_treatments() -> Farm {
  farm = farm_with_four_cows()
  expect listed().is_empty()
  _ = farm.treat(3, at: start_hour - 10, hours: 96)
  _ = farm.treat(1, at: start_hour - 2, hours: 48)
  _ = farm.treat(2, at: start_hour - 100, hours: 96)
  farm
}

test "anyone who's signed in gets the withheld cows in order, a page at a time" {
  with_server(() => {
    _ = farm_with_three_treatments()
    for role in Role.all {
      expect hire(role.name, role).get("/withheld").json_at("items")
        == `[{"cow_id":1,"cow_tag":"A1","treatment_id":2,"medicine":"Penicillin",`
          + `"given_at":"2027-03-01T07:00:00.000Z","withheld_until":"2027-03-03T07:00:00.000Z"},`
          + `{"cow_id":3,"cow_tag":"A3","treatment_id":1,"medicine":"Penicillin",`
          + `"given_at":"2027-02-28T23:00:00.000Z","withheld_until":"2027-03-04T23:00:00.000Z"}]`
    }

    expect anonymous().get("/withheld").status() == 401

    pages = pages_of<WithheldCow>("/withheld", limit: 1).map(page => summary(page))
    expect pages == [[(1, 2, hour(start_hour + 46))], [(3, 1, hour(start_hour + 86))]]
  })
}

test "a cow is listed once, by the standing treatment that she was given last" {
  with_server(() => {
    farm = farm_with_three_treatments()
    before = listing().items
    expect farm.treat(3, at: start_hour - 1, hours: 96, medicine: "Cephapirin").status() == 201
    after = listing().items
    expect listed() == [(1, 2, hour(start_hour + 46)), (3, 4, hour(start_hour + 95))]
    expect after[1].medicine == "Cephapirin"

    expect farm.treat(3, at: start_hour - 30, hours: 96).status() == 201
    expect listing().items == after
    _ = strike_out(farm.vet, "/treatments/4")
    expect listing().items == before
  })
}

test "a corrected treatment or tag counts at once, and a tie goes to the higher id" {
  with_server(() => {
    farm = farm_with_three_treatments()
    _ = farm.correct("treatments", 2, dairy.treatment(4, at: start_hour - 2, hours: 48))
    expect listed() == [(3, 1, hour(start_hour + 86)), (4, 4, hour(start_hour + 46))]

    _ = admin().put("/cows/4", `{"tag":"B4"}`)
    expect listing().items.map(item => item.cow_tag) == ["A3", "B4"]
    _ = farm.treat(4, at: start_hour - 2, hours: 48)
    expect listed() == [(3, 1, hour(start_hour + 86)), (4, 5, hour(start_hour + 46))]
  })
}

test "a fast clock's treatment lists a cow at once, unless it's for 0 hours, and time frees her" {
  with_server(() => {
    (farm, began) = (farm_with_four_cows(), Clock.now())
    expect farm.treat(1, began + 40s, hours: 1).status() == 201
    expect farm.treat(2, began + 40s, hours: 0, medicine: "Vitamins").status() == 201
    expect farm.treat(3, began - 59m - 50s, hours: 1).status() == 201
    expect listed() == [(1, 1, began + 40s + 1h), (3, 3, began + 10s)]
    wait(15s)
    expect listed() == [(1, 1, began + 40s + 1h)]
  })
}

test "a later, shorter treatment is shown, but doesn't let her milk back in any sooner" {
  (at, hours) = (each(start_hour - 10, start_hour - 1), each(0, 2, 12))
  with_server(() => {
    farm = farm_with_four_cows()
    _ = (farm.treat(1, at: start_hour - 10, hours: 24), farm.treat(1, at, hours))
    for pause in [0s, 14h - 1m] {
      wait(pause)
      expect listed() == [(1, 2, hour(start_hour + 14))]
    }

    wait(1m)
    expect listed().is_empty()
  })
}

test "a cow is on the list exactly once while two vets correct and add to her treatments" {
  set_time_limit(5m)
  with_server(() => {
    (farm, other) = (farm_with_three_treatments(), hire("val", :veterinarian))
    dose = dairy.treatment(1, at: start_hour - 1, hours: 48)
    _ = simulate(only: [], () => tasks.map_index(3, i => match i {
      0 => expect farm.correct("treatments", 2, dose).status() == 201
      1 => expect other.post("/treatments", dose.finish()).status() == 201
      else => for _ in 0..4 { expect listing().items.map(item => item.cow_id) == [1, 3] }
    }))

    expect listed() == [(1, 5, hour(start_hour + 47)), (3, 1, hour(start_hour + 86))]
  })
}
