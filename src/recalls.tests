import json
import keys
import sql
import tasks
import server/db { Schema }
import server/scenarios { anonymous, kill, start, wait }
import server/test_db
import ./database
import ./main
import ./model
import ./dairy {
  Farm, admin, causes_of, correcting, fake_keys, farm_with_a_blocked_tank, hire, id_of, new_cow,
  notify, open_farm, page_of, pages_of, recall_of, small_farm, start_hour, strike_out, with_server,
}
import ./versions { with_upgraded_server }

with scenarios, Keys, KeyChecks = fake_keys()

fn recalled() -> List<Int> {
  page_of<model.Report>("/recalls").items.map(report => report.id)
}

fn recalled_in_pages(limit: Int) -> List<List<Int>> {
  pages_of<model.Report>("/recalls", limit).map(page => page.map(report => report.id))
}

fn shown(id: Int) -> model.Report {
  json.decode<model.Report>(admin().get("/collections/{id}").body)
}

// Gives a collection's recall, each cause's treatment and milkings, and its notices.
fn summary(id: Int) -> Text {
  report = shown(id)
  causes = report.causes.map(cause => " {cause.treatment_id}:{cause.milking_ids}").join("")
  "{report.recall}{causes}, notices {report.notices.map(notice => notice.id)}"
}

// Three daily loads have left, and then a treatment is entered that covers the last two.
fn farm_with_a_forgotten_treatment() -> Farm {
  farm = small_farm()
  for day in 0..3 {
    _ = (farm.milk(1, 1, at: 24 * day + 5), farm.pump(1, 2, at: 24 * day + 6))
    _ = farm.clean(1, at: 24 * day + 7)
    load = farm.collect(2, at: 24 * day + 8, load: "D{day + 1}")
    expect load.status() == 201 and load.body.ends_with(`"causes":[],"notices":[],"recall":"none"}`)
    _ = farm.clean(2, at: 24 * day + 9)
  }

  expect recalled().is_empty()
  _ = farm.treat(1, at: 20, hours: 48)
  farm
}

test "a late treatment recalls the loads that took its milk, though every tank is clear" {
  with_server(() => {
    farm = farm_with_a_forgotten_treatment()
    expect causes_of(1).is_empty() and causes_of(2).is_empty() and recalled() == [3, 2]
    expect summary(3) == "open 1:[3], notices []" and summary(2) == "open 1:[2], notices []"
    expect summary(1) == "none, notices []"

    expect recalled_in_pages(limit: 1) == [[3], [2]]

    for client in [farm.vet, farm.milker, farm.collector] {
      expect client.get("/recalls").body == admin().get("/recalls").body
    }
  })
}

test "a notice covers only the treatments that it names, and only while it stands" {
  with_server(() => {
    farm = farm_with_a_forgotten_treatment()
    _ = notify(admin(), 2, [1])
    expect summary(2) == "notified 1:[2], notices [1]" and recalled() == [3]
    _ = farm.milk(1, 2, at: 31)
    expect summary(2) == "notified 1:[2, 4], notices [1]"

    _ = (new_cow("B7"), farm.milk(2, 1, at: 29), farm.treat(2, at: 28, hours: 12))
    expect summary(2) == "open 1:[2, 4] 2:[5], notices [1]"
    expect notify(admin(), 2, [1]).status() == 201 and recall_of(2) == "open"
    expect notify(admin(), 2, [2]).status() == 201 and recall_of(2) == "notified"

    expect strike_out(admin(), "/notices/3").status() == 204
    expect summary(2) == "open 1:[2, 4] 2:[5], notices [1, 2, 3]" and recalled() == [3, 2]
    expect strike_out(admin(), "/notices/3").status() == 409
  })
}

test "no earlier notice covers a corrected treatment or a corrected collection" {
  with_server(() => {
    farm = farm_with_a_forgotten_treatment()
    _ = (notify(admin(), 2, [1]), notify(admin(), 3, [1]))
    expect recalled().is_empty()

    _ = farm.correct("treatments", 1, dairy.treatment(1, at: 20, hours: 24))
    expect summary(3) == "none, notices [2]" and summary(2) == "open 2:[2], notices [1]"
    expect notify(admin(), 2, [1, 2]).status() == 409
    expect notify(admin(), 2, [2]).status() == 201 and recall_of(2) == "notified"

    _ = farm.correct("collections", 2, dairy.collection(2, at: 32, load: "D9"))
    expect summary(2) == "none, notices [1, 3]"
      and farm.collector.get("/collections/2").contains("void")
    expect summary(4) == "open 2:[2], notices []" and recalled() == [4]
  })
}

test "a retry shows a load as it was, and the load itself follows a late treatment and a new tag" {
  with_server(() => {
    var farm = small_farm()
    farm.collector = farm.collector.with_header("idempotency-key", "k")
    _ = farm.milk(1, 1, at: 5)
    first = farm.collect(1, at: 8)
    _ = farm.treat(1, at: 0, hours: 96)
    retry = farm.collect(1, at: 8)
    expect first.text_at("recall") == "none" and retry.status() == 201 and retry.body == first.body
    expect admin().get("/collections").int_at("items.size") == 1
    expect recall_of(1) == "open" and recalled() == [1]

    _ = (notify(admin(), 1, [1]), admin().put("/cows/1", `{"tag":"Z99"}`))
    expect recall_of(1) == "notified" and recalled().is_empty()
    for path in ["/collections/1", "/tanks/1/status"] {
      expect admin().get(path).text_at("causes.0.cow_tag") == "Z99"
    }

    _ = strike_out(admin(), "/notices/1")
    expect recalled() == [1]
      and admin().get("/recalls").text_at("items.0.causes.0.cow_tag") == "Z99"
  })
}

test "milk that's carried between two silos opens each load, until both are clean at once" {
  with_server(() => {
    farm = small_farm()
    _ = (farm.treat(1, at: 0, hours: 6), farm.milk(1, 1, at: 5))
    _ = (farm.collect(1, at: 8), farm.pump(1, 2, at: 9), farm.clean(1, at: 10))
    _ = (farm.collect(2, at: 11), farm.pump(2, 1, at: 12), farm.clean(2, at: 13))
    _ = farm.collect(1, at: 14)
    expect recalled() == [3, 2, 1] and causes_of(1) == [1] and causes_of(2).is_empty()

    _ = (farm.clean(1, at: 15), farm.pump(1, 2, at: 16))
    expect farm.collect(2, at: 17).text_at("recall") == "none"
    expect recalled() == [3, 2, 1] and causes_of(1).is_empty() and causes_of(2).is_empty()
  })
}

test "a load takes what came at its own moment, and the latest load is listed first" {
  with_server(() => {
    farm = small_farm()
    _ = (farm.treat(1, at: 0, hours: 96), farm.milk(1, 1, at: 10))
    _ = (farm.pump(1, 2, at: 10), farm.clean(2, at: 12))
    states = [(2, 9), (2, 10), (2, 12), (2, 13), (1, 12), (1, 15)].map(((tank, at)) => {
      farm.collect(tank, at).text_at("recall")
    })

    expect states == ["none", "open", "open", "none", "open", "open"]
    expect causes_of(1) == [1] and recalled() == [6, 5, 3, 2]
    _ = strike_out(farm.milker, "/cleanouts/1")
    expect recalled() == [6, 4, 5, 3, 2]
  })
}

test "cleaning a tank doesn't clear a load that has already left it, by a fast clock" {
  with_server(() => {
    farm = farm_with_a_blocked_tank(at: start_hour - 1)
    recorded = farm.collect(1, Clock.now() + 40s)
    expect recorded.status() == 201 and recorded.text_at("recall") == "open"

    wait(1s)
    expect farm.clean(1, Clock.now()).status() == 201
    for pause in [0s, 2m] {
      wait(pause)
      expect causes_of(1).is_empty() and recall_of(1) == "open" and recalled() == [1]
    }

    refused = farm.correct("collections", 1, dairy.collection(1, Clock.now() + 61s))
    expect refused.status() == 400 and recalled() == [1]
  })
}

// The tank is cleaned a second from now, by a true clock, and then two minutes pass.
fn Farm.clean_promptly(self, tank: Int) {
  wait(1s)
  expect @clean(tank, Clock.now()).status() == 201
  wait(2m)
}

test "a fast clock's load stays open however often its docket is corrected, until its time is" {
  with_server(() => {
    (farm, at) = (farm_with_a_blocked_tank(at: start_hour - 1), Clock.now() + 40s)
    _ = farm.collect(1, at)
    farm.clean_promptly(1)
    for id in 2..=3 {
      reply = farm.correct("collections", id - 1, dairy.collection(1, at, "D{id}"))
      expect reply.is_time_near("recorded_at", 0s) and not reply.contains("on_record_since")
      expect reply.body == admin().get("/collections/{id}").body
      expect summary(id) == "open 1:[1], notices []" and recalled() == [id]
      wait(2m)
    }

    kill()
    start([])
    expect recalled() == [3]

    moved = farm.correct("collections", 3, dairy.collection(1, at + 1m, "D3"))
    expect moved.text_at("recall") == "none" and recalled().is_empty()

    // That one was a new entry, so going back to the first time makes another.
    moved_back = farm.correct("collections", 4, dairy.collection(1, at, "D3"))
    expect moved_back.text_at("recall") == "none" and recalled().is_empty()
  })
}

test "a fast clock's load is always listed once while two collectors correct its docket" {
  set_time_limit(5m)
  with_server(() => {
    (farm, at) = (farm_with_a_blocked_tank(at: start_hour - 1), Clock.now() + 40s)
    collectors = [farm.collector, hire("cole", :collector)]
    _ = farm.collect(1, at)
    farm.clean_promptly(1)
    correction = correcting(1, dairy.collection(1, at, "D2"))
    statuses = simulate(only: [], () => tasks.map_index(3, i => {
      if i < 2 {
        return collectors[i].post("/collections", correction).status()
      }

      for _ in 0..4 { expect recalled().size == 1 }
      200
    }))

    expect statuses.sorted() == [200, 201, 409]
    expect recalled() == [2] and summary(2) == "open 1:[1], notices []"
  })
}

test "a fast clock's transfer takes its milk to each corrected destination, and to the load there" {
  with_server(() => {
    (farm, at) = (farm_with_a_blocked_tank(at: start_hour - 1), Clock.now() + 40s)
    _ = farm.pump(1, 2, at)
    farm.clean_promptly(1)
    _ = farm.collect(3, Clock.now())
    expect causes_of(2) == [1] and recalled().is_empty()

    for i, to in [3, 2, 3] {
      reply = farm.correct("transfers", i + 1, dairy.transfer(1, to, at))
      expect reply.is_time_near("recorded_at", 0s)
      expect [1, 2, 3].filter(tank => not causes_of(tank).is_empty()) == [to]
      expect causes_of(to) == [1] and recalled().has(1) == (to == 3)
      expect admin().get("/tanks/{to}/status").json_at("causes.0.milking_ids") == "[1]"
    }

    expect farm.correct("transfers", 4, dairy.transfer(1, 3, at + 1us)).status() == 201
    expect causes_of(3).is_empty() and recalled().is_empty()
  })
}

test "a correction of the tank that the milk left is a new entry" {
  with_server(() => {
    (farm, at) = (farm_with_a_blocked_tank(at: start_hour - 1), Clock.now() + 40s)
    _ = farm.collect(2, at)
    _ = farm.pump(2, 3, at)
    farm.clean_promptly(1)

    load = farm.correct("collections", 1, dairy.collection(1, at, "D1"))
    expect farm.correct("transfers", 1, dairy.transfer(1, 3, at)).status() == 201
    expect load.text_at("recall") == "none" and recalled().is_empty() and causes_of(3).is_empty()
  })
}

test "no refused request changes the recalls, and nor does a restart" {
  with_server(() => {
    farm = farm_with_a_forgotten_treatment()
    before = admin().get("/recalls").body
    for client in [hire("max", :manager), farm.vet, farm.milker] {
      expect client.post("/collections", dairy.collection(2, at: 56).finish()).status() == 403
      expect strike_out(client, "/collections/3").status() == 403
    }

    expect notify(farm.collector, 3, [1]).status() == 403
    expect farm.collector.post("/cleanouts", dairy.cleanout(2, at: 55).finish()).status() == 403
    expect farm.collector.post("/cows", `{"tag":"C3"}`).status() == 403
    expect anonymous().get("/recalls").status() == 401
    expect farm.collect(99, at: 56).status() == 404
    expect farm.collect(2, at: 56, load: " ").status() == 400

    expect notify(admin(), 3, []).status() == 400 and notify(admin(), 3, [1, 1]).status() == 400
    expect admin().post("/notices", dairy.notice(3, [1], told: " ").finish()).status() == 400
    expect notify(admin(), 3, [1, 99]).status() == 409 and notify(admin(), 1, [1]).status() == 409
    expect notify(admin(), 99, [1]).status() == 404
    expect admin().get("/recalls").body == before

    kill()
    start([])
    expect admin().get("/recalls").body == before
  })
}

// Cow 1's withheld milk went from tank 1, which was then cleaned, to tank 2.
const old_entries: List<Sql> = [
  "insert into cow (tag, tag_key) values ('A12', 'a12')",
  "insert into tank (name, name_key) values ('Parlor', 'parlor'), ('Silo', 'silo')",
  "insert into treatment values (default, 1, 'Garlic', '2027-01-01Z', '2027-01-09Z', 1, now())",
  "insert into milking values (default, 1, 1, '2027-01-02Z', 1, now())",
  "insert into transfer values (default, 1, 2, '2027-01-03Z', 1, now())",
  "insert into cleanout values (default, 1, '2027-01-04Z', 1, now())",
]

test "a database from before collections keeps its entries, and an old token can record one" {
  collector: Sql = """
    with recorded as (
      insert into change (at, made_by, kind, subject_id) values (now(), 1, 'account_added', 2))
    insert into account (name, role, token_hash) values ('cleo', 'collector', sha256('old token'))
    """

  with_upgraded_server(:before_collections, old_entries + [collector], () => {
    cleo = dairy.with_token("cleo", "old token")
    for kind in dairy.kinds {
      expect cleo.get("/{kind}").int_at("items.size") == if kind == "collections" { 0 } else { 1 }
    }

    expect causes_of(1).is_empty() and causes_of(2) == [1] and recalled().is_empty()
    collected = cleo.post("/collections", dairy.collection(2, at: 0).finish())
    expect id_of(collected) == 1 and recalled() == [1]
  })
}

// Collection 1 was on record when tank 2 was cleaned. Collection 2 and transfer 2 were too, but an
// older version then corrected each of them, and kept its tank and its time.
const old_corrections: List<Sql> = [
  "insert into cleanout values (default, 2, '2027-01-31 23:59:21Z', 1, now())",
  """
    insert into collection values
      (default, 2, '2027-02-01Z', 'D1', 1, '2027-01-31 23:59:20Z', null, null, null),
      (default, 2, '2027-02-01Z', 'D2', 1, '2027-01-31 23:59:20Z', 1, now(), 'a slip'),
      (default, 2, '2027-02-01Z', 'D3', 1, now(), null, null, null)
    """,
  """
    insert into transfer values
      (default, 2, 1, '2027-02-01Z', 1, '2027-01-31 23:59:20Z', 1, now(), 'a slip'),
      (default, 2, 1, '2027-02-01Z', 1, now(), null, null, null)
    """,
]

test "an older version's corrections stay as they are, and a new docket changes no old load" {
  with_upgraded_server(:before_inherited_times, old_entries + old_corrections, () => {
    expect causes_of(1).is_empty() and recalled() == [1]

    farm = open_farm()
    for (id, recall) in [(1, "open"), (3, "none")] {
      corrected = farm.correct("collections", id, dairy.collection(2, at: 0, load: "D9"))
      expect corrected.text_at("recall") == recall
    }

    expect recalled() == [4]
  })
}

test "a page is full however many clean loads lie between the open ones, even at one moment" {
  loads: Sql = """
    insert into collection (tank_id, at, load, recorded_by, recorded_at)
    select case when n in (1, 200, 201, 700, 701, 1200) then 2 else 1 end,
      '2027-01-05Z', 'D1', 1, now()
    from generate_series(1, 1200) n
    """

  test_db.run(main.main, database.Migrations.steps, inserts: old_entries + [loads], () => {
    expect recalled_in_pages(limit: 2) == [[1200, 701], [700, 201], [200, 1]]
  })
}
