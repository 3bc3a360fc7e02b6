// A slow, plain register, written from the spec's words. It pours the milk forward moment by
// moment, where the server's query follows it backward. histories.tests compares the two.
import json { Json }

pub type Event =
  | treatment(cow: Int, medicine: Text, hours: Int)
  | milking(cow: Int, tank: Int)
  | transfer(from: Int, to: Int)
  | cleanout(tank: Int)
  | collection(tank: Int, load: Text)

pub data Entry { id: Int, at: Moment, on_record_since: Moment, event: Event }

// Returns the tank that the milk left.
pub fn source_of(event: Event) -> Int? {
  match event {
    :transfer(tank, _) | :collection(tank, _) => tank
    else => none
  }
}

// Returns the entry as it counts, given that it corrects `mistake`.
pub fn as_correction(entry: Entry, mistake: Entry) -> Entry {
  source = source_of(entry.event) else return entry
  if entry.at != mistake.at or source_of(mistake.event) != source { return entry }
  Entry { ..entry, on_record_since: mistake.on_record_since }
}

pub fn tag_of(cow: Int) -> Text { "Cow {cow}" }

// ## Records

// An entry of any kind as the server shows it, but for when it was recorded and voided.
pub data Record is Json {
  id: Int,
  cow_id: Int? = none,
  medicine: Text? = none,
  given_at: Moment? = none,
  withheld_until: Moment? = none,
  tank_id: Int? = none,
  from_tank_id: Int? = none,
  to_tank_id: Int? = none,
  at: Moment? = none,
  load: Text? = none,
  recorded_by: Int,
  voided_by: Int? = none,
  void_reason: Text? = none,
}

pub fn Record.time(self) -> Moment { @at else @given_at else panic("every entry has a time") }

pub fn record_of(entry: Entry, recorded_by: Int) -> Record {
  (id, at) = (entry.id, entry.at)
  match entry.event {
    :treatment(cow_id, medicine, hours) => {
      Record { id, cow_id, medicine, given_at: at, withheld_until: at + 1h * hours, recorded_by }
    }
    :milking(cow_id, tank_id) => Record { id, cow_id, tank_id, at, recorded_by }
    :transfer(from_tank_id, to_tank_id) => Record { id, from_tank_id, to_tank_id, at, recorded_by }
    :cleanout(tank_id) => Record { id, tank_id, at, recorded_by }
    :collection(tank_id, load) => Record { id, tank_id, at, load, recorded_by }
  }
}

// ## Cows

pub data CowStatus is Json { id: Int, tag: Text, withheld: Bool, withheld_until: Moment? }

pub fn cow_status(entries: [Entry], cow: Int, now: Moment) -> CowStatus {
  var free_at = now
  for entry in entries {
    if entry.event is :treatment(treated, _, hours) and treated == cow and hours > 0 {
      free_at = max(free_at, entry.at + 1h * hours)
    }
  }

  withheld = free_at > now
  withheld_until = if withheld { some(free_at) } else { none }
  CowStatus { id: cow, tag: tag_of(cow), withheld, withheld_until }
}

pub data WithheldCow is Json {
  cow_id: Int,
  cow_tag: Text,
  treatment_id: Int,
  medicine: Text,
  given_at: Moment,
  withheld_until: Moment,
}

pub fn withheld_cows(entries: [Entry], now: Moment) -> List<WithheldCow> {
  // Each of a cow's treatments takes the place of the one before it.
  var listed = Map<Int, WithheldCow>()
  for entry in entries.sorted_by(each => (each.at, each.id)) {
    :treatment(cow, medicine, _) = entry.event else continue
    withheld_until = cow_status(entries, cow, now).withheld_until else continue
    listed[cow] = WithheldCow {
      cow_id: cow,
      cow_tag: tag_of(cow),
      treatment_id: entry.id,
      medicine,
      given_at: entry.at,
      withheld_until,
    }
  }

  listed.values().sorted_by(item => item.cow_id)
}

// ## Tanks

pub data Residue { treatment: Int, milking: Int }

// Has a set for each tank, at the tank's id.
pub type Contents = List<Set<Residue>>

fn empty_tanks(tank_count: Int) -> Contents { List.filled(tank_count + 1, Set<Residue>()) }

fn residues_in_milk(entries: [Entry], milking: Entry, cow: Int) -> List<Residue> {
  entries
    .filter(entry => {
      entry.event is :treatment(treated, _, hours)
        and treated == cow
        and 0s <= milking.at - entry.at < 1h * hours
    })
    .map(entry => Residue { treatment: entry.id, milking: milking.id })
}

pub fn replay(entries: [Entry], tank_count: Int) -> Contents {
  var held = empty_tanks(tank_count)
  var in_pipe = Map<Int, Set<Residue>>()  // by the id of a transfer whose time is still to come
  for moment in Set.of(entries.map(entry => entry.at)).keys().sorted() {
    now = entries.filter(entry => entry.at == moment)

    // A transfer that's on record may have taken its milk at any moment since.
    for entry in entries {
      if entry.event is :transfer(from, _) and entry.on_record_since <= moment < entry.at {
        in_pipe.get_or_insert(entry.id, Set()).add_all(held[from])
      }
    }

    // Nobody knows the order within a moment, so milk goes as far as any order could take it.
    var arrived = empty_tanks(tank_count)
    for _ in now {
      for entry in now {
        match entry.event {
          :milking(cow, tank) => arrived[tank].extend(residues_in_milk(entries, entry, cow))
          :transfer(from, to) => {
            arrived[to].add_all(held[from].union(arrived[from]))
            if in_pipe.get(entry.id) is some(taken) { arrived[to].add_all(taken) }
          }
          :treatment(_, _, _) | :cleanout(_) | :collection(_, _) => {}
        }
      }
    }

    for tank in 1..=tank_count {
      if now.any(entry => entry.event == :cleanout(tank)) { held[tank] = Set() }
      held[tank].add_all(arrived[tank])
    }
  }

  held
}

pub data Cause is Json {
  cow_id: Int,
  cow_tag: Text,
  treatment_id: Int,
  medicine: Text,
  given_at: Moment,
  withheld_until: Moment,
  milking_ids: List<Int>,
}

pub data TankStatus is Json { tank_id: Int, blocked: Bool, causes: List<Cause> }

pub fn tank_status(entries: [Entry], tank: Int, held: Set<Residue>) -> TankStatus {
  var causes = List<Cause>()
  for entry in entries {
    :treatment(cow, medicine, hours) = entry.event else continue
    milkings = held.filter(residue => residue.treatment == entry.id).map(residue => residue.milking)
    if milkings.is_empty() { continue }

    causes.push(Cause {
      cow_id: cow,
      cow_tag: tag_of(cow),
      treatment_id: entry.id,
      medicine,
      given_at: entry.at,
      withheld_until: entry.at + 1h * hours,
      milking_ids: milkings.sorted(),
    })
  }

  causes.sort_by(cause => (cause.cow_id, cause.treatment_id))
  TankStatus { tank_id: tank, blocked: not held.is_empty(), causes }
}

// ## Collections

// These are the causes that a new tank would have, had the collection been a transfer into it.
pub fn causes_of_load(entries: [Entry], tank_count: Int, collection: Entry) -> List<Cause> {
  :collection(tank, _) = collection.event else panic("that isn't a collection")
  tanker = tank_count + 1

  // No real transfer has this id.
  supposed = entries + [Entry { ..collection, id: 0, event: :transfer(tank, tanker) }]
  tank_status(supposed, tanker, replay(supposed, tanker)[tanker]).causes
}

pub data Notice is Json { id: Int, collection_id: Int, treatment_ids: List<Int>, voided_by: Int? }

// All that the server shows of a collection, beyond its Record.
pub data Report is Json { id: Int, causes: List<Cause>, notices: List<Notice>, recall: Text }

pub fn report(id: Int, causes: List<Cause>, all_notices: [Notice]) -> Report {
  notices = all_notices.filter(notice => notice.collection_id == id)
  standing = notices.filter(notice => notice.voided_by is none)
  is_told = causes.all(cause => standing.any(sent => sent.treatment_ids.has(cause.treatment_id)))
  recall = if causes.is_empty() { "none" } else if is_told { "notified" } else { "open" }
  Report { id, causes, notices, recall }
}
