// Enters the same history in the server and in model.tests' plain register, which have to agree.
import json
import keys
import random
import server/scenarios { Reply, TestClient, wait }
import ./dairy {
  Farm, fake_keys, hour, id_of, new_cow, new_tank, open_farm, strike_out, with_server,
}
import ./model { CowStatus, Entry, Event, TankStatus }

with scenarios, Keys, KeyChecks = fake_keys()

// ## A history

data History { farm: Farm, cow_count: Int, tank_count: Int, entries: List<Entry> = [] }

fn History.new(cow_count: Int, tank_count: Int) -> History {
  for cow in 1..=cow_count { expect new_cow(model.tag_of(cow)) == cow }
  for tank in 1..=tank_count { expect new_tank("Tank {tank}") == tank }
  History { farm: open_farm(), cow_count, tank_count }
}

fn path_of(event: Event) -> Str {
  match event {
    :treatment(_, _, _) => "/treatments"
    :milking(_, _) => "/milkings"
    :transfer(_, _) => "/transfers"
    :cleanout(_) => "/cleanouts"
  }
}

fn body_of(event: Event, at: Moment) -> json.Writer {
  match event {
    :treatment(cow, medicine, hours) => {
      body = json.object().put("cow_id", cow).put("medicine", medicine)
      body.put("given_at", at).put("withhold_hours", hours)
    }
    :milking(cow, tank) => json.object().put("cow_id", cow).put("tank_id", tank).put("at", at)
    :transfer(from, to) =>
      json.object().put("from_tank_id", from).put("to_tank_id", to).put("at", at)
    :cleanout(tank) => json.object().put("tank_id", tank).put("at", at)
  }
}

fn History.keeper_of(self, event: Event) -> TestClient {
  if event is :treatment(_, _, _) { @farm.vet } else { @farm.milker }
}

fn History.record(edit self, event: Event, at: Moment) {
  created = @keeper_of(event).post(path_of(event), body_of(event, at).finish())
  @entries.push(Entry { id: id_of(created), at, event })
}

fn History.void(edit self, index: Int) {
  entry = @entries.remove(index)
  expect strike_out(@keeper_of(entry.event), "{path_of(entry.event)}/{entry.id}").status() == 204
}

// Compares all that the server says about each tank and each cow.
fn History.expect_agreement(self) {
  contents = model.replay(@entries, @tank_count)
  for tank in 1..=@tank_count {
    shown = json.decode_strict<TankStatus>(@farm.milker.get("/tanks/{tank}/status").body)
    expect shown == model.tank_status(@entries, tank, contents[tank])
  }

  for cow in 1..=@cow_count {
    shown = json.decode_strict<CowStatus>(@farm.milker.get("/cows/{cow}").body)
    expect shown == model.cow_status(@entries, cow, Clock.now())
  }
}

// ## Random histories

// This is small, and so is the farm, so that entries often meet, and often at the same moment.
const hour_count = 8

fn History.any_event(self, edit rng: random.Rng) -> Event {
  (cow, tank) = (1 + rng.below(@cow_count), 1 + rng.below(@tank_count))
  match rng.below(10) {
    0 => :treatment(cow, "Medicine {rng.below(1000)}", rng.below(hour_count))
    1..=3 => :milking(cow, tank)
    4..=7 => :transfer(tank, 1 + (tank + rng.below(@tank_count - 1)) % @tank_count)
    else => :cleanout(tank)
  }
}

// Each entry has a random time, so most of them are entered late. The times run up to the present,
// so some periods haven't ended yet.
test "the server agrees with a plain replay of the entries" (seed: u32) {
  set_time_limit(5m)
  with_server(() => {
    var history = History(cow_count: 2, tank_count: 4), rng = random.new(seed)
    for step in 1..=48 {
      if step % 7 == 0 {
        history.void(rng.below(history.entries.size))
      } else {
        history.record(history.any_event(edit rng), hour(681 - rng.below(hour_count)))
      }

      if step % 8 == 0 { history.expect_agreement() }
    }
  })
}

// ## Histories that chance wouldn't reach

test "no number of short treatments frees a cow from a long one, whenever it was given or entered" {
  with_server(() => {
    var history = History(cow_count: 3, tank_count: 0)
    for i in 0..=120 {
      for cow in 1..=3 {
        // Cow 1's long treatment is her first, cow 2's is in the middle, and cow 3's is her last.
        hours = if i == 60 * (cow - 1) { 1000 } else { 125 }
        history.record(:treatment(cow, "Penicillin", hours), hour(560 + i))
      }
    }

    history.expect_agreement()
    for cow in 1..=3 {
      until = history.farm.vet.get("/cows/{cow}").json_at("withheld_until")
      expect until == json.encode(hour(1560 + 60 * (cow - 1)))
    }
  })
}
