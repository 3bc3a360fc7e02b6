// A slow, plain register, written from the spec's words. It pours the milk forward hour by hour,
// where the server's query follows it backward, and the two have to agree.
import json { Json }
import keys
import random
import server/scenarios { Reply }
import ./dairy { Farm, fake_keys, id_of, new_cow, new_tank, open_farm, strike_out, with_server }

with scenarios, Keys, KeyChecks = fake_keys()

// These are small, so that entries often meet, and often at the same moment.
const cow_count = 2
const tank_count = 4
const hour_count = 8

type Event =
  | treatment(cow: Int, hours: Int)
  | milking(cow: Int, tank: Int)
  | transfer(from: Int, to: Int)
  | cleanout(tank: Int)

data Entry { id: Int, at: Int, event: Event }
data Residue { treatment: Int, milking: Int }

// Has a set for each tank, at the tank's id.
type Contents = List<Set<Residue>>

fn empty_tanks() -> Contents { List.filled(tank_count + 1, Set<Residue>()) }

fn residues_in_milk(entries: [Entry], milking: Entry, cow: Int) -> List<Residue> {
  entries
    .filter(entry => {
      entry.event is :treatment(treated, hours)
        and treated == cow
        and 0 <= milking.at - entry.at < hours
    })
    .map(entry => Residue { treatment: entry.id, milking: milking.id })
}

fn replay(entries: [Entry]) -> Contents {
  var held = empty_tanks()
  for hour in 0..hour_count {
    now = entries.filter(entry => entry.at == hour)

    // Nobody knows the order within a moment, so milk goes as far as any order could take it.
    var arrived = empty_tanks()
    for _ in now {
      for entry in now {
        match entry.event {
          :milking(cow, tank) => arrived[tank].extend(residues_in_milk(entries, entry, cow))
          :transfer(from, to) => arrived[to].add_all(held[from].union(arrived[from]))
          :treatment(_, _) | :cleanout(_) => {}
        }
      }
    }

    for tank in 1..=tank_count {
      if now.any(entry => entry.event == :cleanout(tank)) { held[tank] = Set() }
      held[tank].add_all(arrived[tank])
    }
  }

  held
}

fn any_event(edit rng: random.Rng) -> Event {
  (cow, tank) = (1 + rng.below(cow_count), 1 + rng.below(tank_count))
  match rng.below(10) {
    0 => :treatment(cow, rng.below(hour_count))
    1..=3 => :milking(cow, tank)
    4..=7 => :transfer(tank, 1 + (tank + rng.below(tank_count - 1)) % tank_count)
    else => :cleanout(tank)
  }
}

fn Farm.record(self, event: Event, at: Int) -> Reply {
  match event {
    :treatment(cow, hours) => @treat(cow, at, hours)
    :milking(cow, tank) => @milk(cow, tank, at)
    :transfer(from, to) => @pump(from, to, at)
    :cleanout(tank) => @clean(tank, at)
  }
}

fn Farm.void(self, entry: Entry) -> Reply {
  match entry.event {
    :treatment(_, _) => strike_out(@vet, "/treatments/{entry.id}")
    :milking(_, _) => strike_out(@milker, "/milkings/{entry.id}")
    :transfer(_, _) => strike_out(@milker, "/transfers/{entry.id}")
    :cleanout(_) => strike_out(@milker, "/cleanouts/{entry.id}")
  }
}

data ShownCause is Json { treatment_id: Int, milking_ids: List<Int> }
data ShownStatus is Json { blocked: Bool, causes: List<ShownCause> }

fn Farm.expect_tanks_to_hold(self, expected: Contents) {
  for tank in 1..=tank_count {
    status = json.decode<ShownStatus>(@milker.get("/tanks/{tank}/status").body)
    shown = status.causes.flat_map(cause => {
      cause.milking_ids.map(milking => Residue { treatment: cause.treatment_id, milking })
    })

    expect status.blocked == not expected[tank].is_empty()
    expect Set.of(shown) == expected[tank] and shown.size == expected[tank].size
  }
}

// Each entry has a random time, so most of them are entered late.
test "the server agrees with a plain replay of the entries" (seed: u32) {
  set_time_limit(5m)
  with_server(() => {
    farm = open_farm()
    for cow in 1..=cow_count { expect new_cow("Cow {cow}") == cow }
    for tank in 1..=tank_count { expect new_tank("Tank {tank}") == tank }

    var rng = random.new(seed), entries = List<Entry>()
    for step in 1..=48 {
      if step % 7 == 0 {
        expect farm.void(entries.remove(rng.below(entries.size))).status() == 204
      } else {
        (event, at) = (any_event(edit rng), rng.below(hour_count))
        entries.push(Entry { id: id_of(farm.record(event, at)), at, event })
      }

      if step % 8 == 0 { farm.expect_tanks_to_hold(replay(entries)) }
    }
  })
}
