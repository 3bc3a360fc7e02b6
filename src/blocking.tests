import keys
import server/row
import server/scenarios { anonymous }
import server/test_db
import ./access { Role }
import ./dairy {
  causes_of, fake_keys, farm_with_a_blocked_tank, hire, id_of, new_cow, new_tank, open_farm,
  with_server,
}

with scenarios, Keys, KeyChecks = fake_keys()

test "one withheld cow blocks her tank, and anyone who's signed in can see why" {
  with_server(() => {
    (farm, healthy, sick) = (open_farm(), new_cow("B7"), new_cow("A12"))
    (north, south) = (new_tank("North"), new_tank("South"))
    _ = farm.treat(sick, at: 0, hours: 48)
    for (cow, tank) in [(healthy, north), (healthy, south), (sick, north), (sick, north)] {
      _ = farm.milk(cow, tank, at: 5)
    }

    for role in Role.all {
      client = hire(role.name, role)
      expect client.get("/tanks/{south}/status").body == `{"tank_id":2,"blocked":false,"causes":[]}`
      expect client.get("/tanks/{north}/status").body
        == `{"tank_id":1,"blocked":true,"causes":[{"cow_id":2,"cow_tag":"A12","treatment_id":1,`
          + `"medicine":"Penicillin","given_at":"2027-02-01T00:00:00.000Z",`
          + `"withheld_until":"2027-02-03T00:00:00.000Z","milking_ids":[3,4]}]}`
    }

    expect anonymous().get("/tanks/{north}/status").status() == 401
  })
}

test "a tank that doesn't exist isn't called clear" {
  with_server(() => {
    expect open_farm().milker.get("/tanks/1/status").status() == 404
  })
}

test "a period includes its first moment, and not the one at which it ends" {
  with_server(() => {
    (farm, cow) = (open_farm(), new_cow("A12"))
    _ = farm.treat(cow, at: 10, hours: 5)
    _ = farm.treat(cow, at: 20, hours: 0)
    for at in [9, 10, 14, 15, 20] {
      tank = new_tank("Filled at {at}")
      _ = farm.milk(cow, tank, at)
      expect causes_of(tank).is_empty() == not (at == 10 or at == 14)
    }
  })
}

test "overlapping treatments are each named, and a shorter one doesn't end the longer" {
  with_server(() => {
    (farm, cow, north, south) = (open_farm(), new_cow("A12"), new_tank("North"), new_tank("South"))
    long = id_of(farm.treat(cow, at: 0, hours: 96))
    short = id_of(farm.treat(cow, at: 10, hours: 12))
    _ = farm.milk(cow, north, at: 15)
    _ = farm.milk(cow, south, at: 50)
    expect causes_of(north) == [long, short] and causes_of(south) == [long]
  })
}

test "a tank stays blocked after the cow's period ends, until it's cleaned after her milking" {
  with_server(() => {
    (farm, cow, north, south) = (open_farm(), new_cow("A12"), new_tank("North"), new_tank("South"))
    treatment = id_of(farm.treat(cow, at: 0, hours: 24))
    _ = farm.milk(cow, north, at: 10)
    _ = farm.clean(south, at: 11)
    _ = farm.clean(north, at: 9)
    expect causes_of(north) == [treatment]

    // At the same moment, the cleanout may have come first.
    _ = farm.clean(north, at: 10)
    expect causes_of(north) == [treatment]

    _ = farm.clean(north, at: 11)
    expect causes_of(north).is_empty()
    _ = farm.milk(cow, north, at: 12)
    expect causes_of(north) == [treatment]
  })
}

fn blocked_tanks() -> List<Int> { [1, 2, 3, 4].filter(tank => not causes_of(tank).is_empty()) }

test "a chain of transfers blocks each tank, until that tank is cleaned" {
  with_server(() => {
    farm = farm_with_a_blocked_tank(at: 10)
    for from in 1..=3 { _ = farm.pump(from, from + 1, at: 10 + from) }
    expect blocked_tanks() == [1, 2, 3, 4]

    for (tank, left) in [(2, [1, 3, 4][..]), (1, [3, 4][..]), (3, [4][..])] {
      _ = farm.clean(tank, at: 20)
      expect blocked_tanks() == left
    }

    _ = farm.clean(4, at: 20)
    expect blocked_tanks().is_empty()
  })
}

test "milk doesn't go upstream, or through a transfer before it came or after it was cleaned out" {
  with_server(() => {
    farm = farm_with_a_blocked_tank(at: 10)
    _ = farm.pump(1, 2, at: 9)
    _ = farm.pump(3, 1, at: 11)
    _ = farm.clean(1, at: 12)
    _ = farm.pump(1, 4, at: 13)
    expect blocked_tanks().is_empty()
  })
}

test "milk that comes back blocks a cleaned tank again" {
  with_server(() => {
    farm = farm_with_a_blocked_tank(at: 10)
    _ = farm.pump(1, 2, at: 11)
    _ = farm.clean(1, at: 12)
    _ = farm.pump(2, 1, at: 13)
    _ = farm.clean(2, at: 14)
    _ = farm.pump(3, 1, at: 15)
    expect blocked_tanks() == [1]
  })
}

test "entries at the same moment are taken in the order that blocks the most, even in a circle" {
  with_server(() => {
    farm = farm_with_a_blocked_tank(at: 10)
    for (from, to) in [(3, 2), (2, 3), (1, 2), (4, 2)] { _ = farm.pump(from, to, at: 11) }
    for tank in 1..=4 { _ = farm.clean(tank, at: 11) }
    expect blocked_tanks() == [2, 3]
  })
}

test "a treatment that's entered late blocks the tanks that its milk is still in" {
  with_server(() => {
    farm = farm_with_a_blocked_tank(at: 10)
    cow = new_cow("B7")
    _ = farm.clean(1, at: 11)
    _ = farm.milk(cow, 2, at: 30)
    _ = farm.pump(2, 3, at: 31)
    _ = farm.clean(2, at: 32)
    _ = farm.pump(3, 4, at: 33)
    expect blocked_tanks().is_empty()

    late = id_of(farm.treat(cow, at: 29, hours: 2))
    expect blocked_tanks() == [3, 4] and causes_of(4) == [late]
  })
}

test "entries a microsecond apart keep their order" {
  with_server(() => {
    farm = farm_with_a_blocked_tank(at: 10)
    for (from, to, micros) in [(2, 4, 0), (1, 2, 1), (3, 2, 2), (2, 3, 3)] {
      _ = farm.pump(from, to, dairy.hour(11) + 1us * micros)
    }

    expect blocked_tanks() == [1, 2, 3]
  })
}

test "the earliest time that can be written is like any other" {
  with_server(() => {
    (farm, _, tank) = (open_farm(), new_cow("A12"), new_tank("North"))
    treatment = farm.vet.post(
      "/treatments",
      `{"cow_id":1,"medicine":"Garlic","given_at":"0000-01-01T00:00:00Z","withhold_hours":1}`,
    )
    _ = farm.milker.post("/milkings", `{"cow_id":1,"tank_id":1,"at":"0000-01-01T00:30:00Z"}`)
    expect causes_of(tank) == [id_of(treatment)]
  })
}

// ## The work that a status takes

// For `days` days, each cow is milked once into tank 1 or 2, by turns, and that tank is pumped into
// the other. Tank 4 was filled from tank 3 at one moment, and feeds tank 1 every day.
data Shape {
  cow_count: Int,
  days_between_treatments: Int,
  withhold_hours: Int,
  tied_transfers: Int,
  is_cleaned: Bool,
  has_statistics: Bool,
}

const days = 300

fn fill(edit tx: Tx, shape: Shape) {
  tx.execute("insert into tank (name, name_key) select n, n from generate_series(1, 4) n")
  tx.execute("""
    with day as (
      select n, {dairy.hour(-24 * days)}::timestamptz + n * interval '24h' as at
      from generate_series(1, {days}::int) n
    ),
    herd as (
      insert into cow (tag, tag_key) select n, n from generate_series(1, {shape.cow_count}::int) n
      returning id
    ),
    treated as (
      insert into treatment (cow_id, medicine, given_at, withheld_until, recorded_by, recorded_at)
      select herd.id, 'Garlic', at, at + {1h * shape.withhold_hours}, 1, now() from day, herd
      where n % {shape.days_between_treatments} = 0
    ),
    milked as (
      insert into milking (cow_id, tank_id, at, recorded_by, recorded_at)
      select herd.id, 1 + n % 2, at + interval '5h', 1, now() from day, herd
    ),
    pumped as (
      insert into transfer (from_tank_id, to_tank_id, at, recorded_by, recorded_at)
      select 1 + n % 2, 2 - n % 2, at + interval '6h', 1, now() from day
      union all select 4, 1, at + interval '1h', 1, now() from day
      union all select 3, 4, at, 1, now() from day, generate_series(1, {shape.tied_transfers}::int)
      where n = 1
    )
    insert into cleanout (tank_id, at, recorded_by, recorded_at)
    select 1 + n % 2, at + interval '7h', 1, now() from day where {shape.is_cleaned}
    """)

  if shape.has_statistics {
    tx.execute("analyze cow, tank, treatment, milking, transfer, cleanout")
  }
}

// Counts each entry, and each pair of a treatment and a milking in its period.
fn size_of_history(edit tx: Tx) -> Int {
  row.required(tx.one<Int>("""
    select (select count(*) from treatment) + (select count(*) from milking)
      + (select count(*) from transfer) + (select count(*) from cleanout)
      + (select count(*) from treatment join milking using (cow_id)
          where given_at <= at and at < withheld_until)
    """))
}

fn rows_read_so_far(edit tx: Tx) -> Int {
  row.required(tx.one<Int>("""
    select sum(pg_stat_get_xact_tuples_returned(oid))::bigint from pg_class
    where relnamespace = 'public'::regnamespace
    """))
}

test "a status reads only a few rows for each entry, whatever shape the history has" {
  set_time_limit(5m)
  (days_between_treatments, withhold_hours) = each((1, 0), (1, 96), (100, 876_600), (1000, 0))
  shape = Shape {
    cow_count: each(1, 8),
    days_between_treatments,
    withhold_hours,
    tied_transfers: each(1, 300),
    is_cleaned: each(false, true),
    has_statistics: each(false, true),
  }

  with_server(() => with db.Pool = db.new_pool(), db.Db = test_db.of_scene() {
    (size, rows_read) = db.transaction(tx => {
      fill(edit tx, shape)
      entries = size_of_history(edit tx)

      // These tables are so small that Postgres wouldn't always bother with an index.
      _ = tx.one<Text>("select set_config('enable_seqscan', 'off', true)")
      before = rows_read_so_far(edit tx)
      _ = find_causes(edit tx, :in_tank(2))
      (entries, rows_read_so_far(edit tx) - before)
    })

    expect 0 < rows_read <= 4 * size
  })
}
