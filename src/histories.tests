// Enters the same history in the server and in model.tests' plain register, which have to agree.
import json
import keys
import random
import server/scenarios { TestClient, move_clock }
import ./dairy {
  admin, causes_of, fake_keys, hire, hour, id_of, new_cow, new_tank, pages_of, start_hour,
  with_server,
}
import ./model {
  Cause, CowStatus, Entry, Event, Notice, Record, Report, Residue, TankStatus, WithheldCow,
}

with scenarios, Keys, KeyChecks = fake_keys()

// ## A history

data Keeper { id: Int, client: TestClient }

data History {
  cow_count: Int,
  tank_count: Int,
  vets: List<Keeper>,
  milkers: List<Keeper>,
  collectors: List<Keeper>,
  shift: Int = 0,  // which of the two in each role is at work
  standing: List<Entry> = [],
  records: Map<Text, List<Record>> = Map(),  // every entry, voided or not, by its kind's path
  notices: List<Notice> = [],
}

fn History.new(cow_count: Int, tank_count: Int) -> History {
  for cow in 1..=cow_count { expect new_cow(model.tag_of(cow)) == cow }
  for tank in 1..=tank_count { expect new_tank("Tank {tank}") == tank }
  vets = [2, 3].map(id => Keeper { id, client: hire("vet {id}", :veterinarian) })
  milkers = [4, 5].map(id => Keeper { id, client: hire("milker {id}", :milker) })
  collectors = [6, 7].map(id => Keeper { id, client: hire("collector {id}", :collector) })
  History { cow_count, tank_count, vets, milkers, collectors }
}

fn path_of(event: Event) -> Str {
  match event {
    :treatment(_, _, _) => "/treatments"
    :milking(_, _) => "/milkings"
    :transfer(_, _) => "/transfers"
    :cleanout(_) => "/cleanouts"
    :collection(_, _) => "/collections"
  }
}

fn body_of(event: Event, at: Moment) -> json.Writer {
  match event {
    :treatment(cow, medicine, hours) => dairy.treatment(cow, at, hours, medicine)
    :milking(cow, tank) => dairy.milking(cow, tank, at)
    :transfer(from, to) => dairy.transfer(from, to, at)
    :cleanout(tank) => dairy.cleanout(tank, at)
    :collection(tank, load) => dairy.collection(tank, at, load)
  }
}

fn History.keeper_of(self, event: Event) -> Keeper {
  match event {
    :treatment(_, _, _) => @vets[@shift]
    :collection(_, _) => @collectors[@shift]
    else => @milkers[@shift]
  }
}

fn History.send(edit self, event: Event, at: Moment, body: Str) {
  keeper = @keeper_of(event)
  created = keeper.client.post(path_of(event), body)
  recorded_at = json.decode<Moment>(created.json_at("recorded_at"))
  entry = Entry { id: id_of(created), at, on_record_since: recorded_at, event }
  record = model.record_of(entry, keeper.id)
  expect json.decode<Record>(created.body) == record
  expect created.is_time_near("recorded_at", 0s)

  @standing.push(entry)
  @records.get_or_insert(path_of(event), []).push(record)
}

fn History.record(edit self, event: Event, at: Moment) {
  @send(event, at, body_of(event, at).finish())
}

// Changes only the plain register. Returns the entry, and the reason to give the server.
fn History.strike(edit self, index: Int) -> (Entry, Text) {
  entry = @standing.remove(index)
  (keeper, reason) = (@keeper_of(entry.event), "Slip {entry.id} of {path_of(entry.event)}")
  for edit record in @records.get_or_insert(path_of(entry.event), []) {
    if record.id == entry.id {
      record = Record { ..record, voided_by: keeper.id, void_reason: reason }
    }
  }

  (entry, reason)
}

fn History.void(edit self, index: Int) {
  (entry, reason) = @strike(index)
  (path, body) = ("{path_of(entry.event)}/{entry.id}/void", json.object().put("reason", reason))
  expect @keeper_of(entry.event).client.post(path, body.finish()).status() == 204
}

fn History.correct(edit self, index: Int, event: Event, at: Moment) {
  (mistake, reason) = @strike(index)
  @send(event, at, dairy.correcting(mistake.id, body_of(event, at), reason))
  last = @standing.size - 1
  @standing[last] = model.as_correction(@standing[last], mistake)
}

fn History.collections(self) -> List<Record> { @records.get("/collections") else [] }

fn History.causes_of_load(self, id: Int) -> List<Cause> {
  collection = @standing.first_where(entry => entry.event is :collection(_, _) and entry.id == id)
  model.causes_of_load(@standing, @tank_count, collection else return [])
}

fn report_shown(id: Int) -> Report { json.decode<Report>(admin().get("/collections/{id}").body) }

// Reads a list to its end, two at a time.
fn items_shown(path: Str) -> List<Text> {
  pages_of<json.RawJson>(path, limit: 2).join([]).map(item => "{item.text()}")
}

fn withheld_shown() -> List<WithheldCow> {
  items_shown("/withheld").map(item => json.decode_strict<WithheldCow>(item))
}

fn History.expect_true_reports(self) {
  var open = List<Text>()
  for record in reverse @collections().sorted_by(each => (each.time(), each.id)) {
    shown = admin().get("/collections/{record.id}").body
    report = model.report(record.id, @causes_of_load(record.id), @notices)
    expect json.decode<Report>(shown) == report
    if report.recall == "open" { open.push(shown) }
  }

  expect items_shown("/recalls") == open
}

// Compares all that the server says about each tank, each cow and each collection.
fn History.expect_agreement(self) {
  contents = model.replay(@standing, @tank_count)
  for tank in 1..=@tank_count {
    shown = json.decode_strict<TankStatus>(admin().get("/tanks/{tank}/status").body)
    expect shown == model.tank_status(@standing, tank, contents[tank])
  }

  for cow in 1..=@cow_count {
    shown = json.decode_strict<CowStatus>(admin().get("/cows/{cow}").body)
    expect shown == model.cow_status(@standing, cow, Clock.now())
  }

  expect withheld_shown() == model.withheld_cows(@standing, Clock.now())
  @expect_true_reports()
}

// Reads each list to its end, in pages so short that many end among entries of the same moment.
fn History.expect_every_entry_on_record(self) {
  for path, records in @records {
    listed = pages_of<Record>(path, limit: 4).join([])
    expect listed == records.sorted_by(record => (record.time(), record.id)).reversed()
  }
}

// ## Random histories
// The farm is small and has few moments, so that entries often meet, and often at the same moment.

const day = 24h
const year = day * 365

// The period ends at one of the moments, or within an hour of it, or else it's a century.
fn any_period(edit rng: random.Rng, given_at: Moment, moments: [Moment]) -> Int {
  end = moments[rng.below(moments.size)]
  min((end - given_at).seconds().abs() / 3600 + rng.below(2), 876_600)
}

fn History.any_tank_but(self, tank: Int, edit rng: random.Rng) -> Int {
  1 + (tank + rng.below(@tank_count - 1)) % @tank_count
}

fn History.any_event(self, edit rng: random.Rng, at: Moment, moments: [Moment]) -> Event {
  (cow, tank) = (1 + rng.below(@cow_count), 1 + rng.below(@tank_count))
  match rng.below(11) {
    0..=1 => :treatment(cow, "Medicine {rng.below(1000)}", any_period(edit rng, at, moments))
    2..=4 => :milking(cow, tank)
    5..=8 => :transfer(tank, @any_tank_but(tank, edit rng))
    else => :cleanout(tank)
  }
}

// Returns the position of a standing entry of the same kind.
fn History.any_like(self, event: Event, edit rng: random.Rng) -> Int? {
  positions = List.filled_by(@standing.size, i => i)
  alike = positions.filter(i => path_of(@standing[i].event) == path_of(event))
  rng.choice(alike)
}

fn History.collect_at_random(edit self, edit rng: random.Rng, moments: [Moment]) {
  event = Event.collection(1 + rng.below(@tank_count), "D{rng.below(3)}")
  at = moments[rng.below(moments.size)]
  if rng.below(5) == 0 and @any_like(event, edit rng) is some(index) {
    @correct(index, event, at)
  } else {
    @record(event, at)
  }
}

// Voids some of the notices, and tells some of the buyers about some of their loads' treatments.
fn History.notify_at_random(edit self, edit rng: random.Rng) {
  for edit notice in @notices {
    if notice.voided_by is none and rng.below(5) == 0 {
      expect dairy.strike_out(admin(), "/notices/{notice.id}").status() == 204
      notice.voided_by = 1
    }
  }

  for collection_id in 1..=@collections().size {
    causes = @causes_of_load(collection_id).filter(_ => rng.below(2) == 0)
    if causes.is_empty() { continue }

    treatment_ids = causes.map(cause => cause.treatment_id)
    id = id_of(dairy.notify(admin(), collection_id, treatment_ids))
    @notices.push(Notice { id, collection_id, treatment_ids, voided_by: none })
  }
}

// Each entry has a random one of the moments, so most of them are entered late.
fn History.play_at_random(edit self, edit rng: random.Rng, moments: [Moment]) {
  for step in 1..=56 {
    @shift = rng.below(2)
    when = moments[rng.below(moments.size)]
    event = @any_event(edit rng, when, moments)
    at = if event is :cleanout(_) { min(when, Clock.now()) } else { when }
    if step % 7 == 0 {
      @void(rng.below(@standing.size))
    } else if step % 5 == 0 and @any_like(event, edit rng) is some(index) {
      @correct(index, event, at)
    } else {
      @record(event, at)
    }

    if step % 4 == 1 { @collect_at_random(edit rng, moments) }
    if step % 8 == 6 { @notify_at_random(edit rng) }
    if step % 8 == 0 { @expect_agreement() }
  }

  @expect_every_entry_on_record()
}

// The times run up to the present, so some periods haven't ended yet.
test "the server agrees with a plain replay of a busy day" (seed: u32) {
  set_time_limit(5m)
  with_server(() => {
    var history = History(cow_count: 2, tank_count: 4), rng = random.new(seed)
    history.play_at_random(edit rng, List.filled_by(8, i => hour(start_hour - i)))
  })
}

// A cleanout a microsecond after an outflow ends the same segment in segments.stet.
test "the server agrees with a plain replay of entries in consecutive microseconds" (seed: u32) {
  set_time_limit(5m)
  with_server(() => {
    var history = History(cow_count: 1, tank_count: 3), rng = random.new(seed)
    history.record(:treatment(1, "Penicillin", 1), hour(start_hour - 1))
    history.play_at_random(edit rng, List.filled_by(6, i => hour(start_hour - 1) + 1us * i))
  })
}

test "the server agrees with a plain replay of entries microseconds or centuries apart" (
  seed: u32,
) {
  set_time_limit(5m)
  with_server(() => {
    var rng = random.new(seed), moments: List<Moment> = [hour(start_hour)]
    gaps = [1us, 1ms, 1s, 1h, 1h - 1us, day, day * 40, year * 2, year * 15, year * 110]
    for i in 0..9 { moments.push(moments[i] - gaps[rng.below(gaps.size)]) }

    var history = History(cow_count: 2 + rng.below(3), tank_count: 3 + rng.below(4))
    history.play_at_random(edit rng, moments)

    // Time frees cows, and never a tank.
    for pause in [1h, day * 40, year * 15, year * 110] {
      move_clock(pause)
      history.expect_agreement()
    }
  })
}

fn moments_around_now() -> List<Moment> {
  now = Clock.now()
  [now - 1h, now - 20s, now, now + 1us, now + 20s, now + 40s, now + 60s]
}

test "the server agrees with a plain replay of entries from clocks that are fast" (seed: u32) {
  set_time_limit(5m)
  with_server(() => {
    var history = History(cow_count: 2, tank_count: 4), rng = random.new(seed)
    for _ in 0..2 {
      history.play_at_random(edit rng, moments_around_now())
      move_clock(30s)
      history.expect_agreement()
    }
  })
}

// Each tank gets withheld milk. Transfers and collections are dated by fast clocks, and tanks are
// cleaned by a true one, so many of those cleanouts seem to come before milk that had already left.
fn History.clean_behind_fast_clocks(edit self, edit rng: random.Rng) {
  @record(:treatment(1, "Penicillin", 96), hour(start_hour - 1))
  for tank in 1..=@tank_count { @record(:milking(1, tank), hour(start_hour - 1)) }
  for _ in 0..6 {
    (from, at) = (1 + rng.below(@tank_count), Clock.now() + 20s * rng.below(4))
    @record(:transfer(from, @any_tank_but(from, edit rng)), at)
    @record(:collection(1 + rng.below(@tank_count), "D1"), at)
    move_clock(1s)
    @record(:cleanout(1 + rng.below(@tank_count)), Clock.now())
  }
}

test "the server agrees with a plain replay of fast clocks' entries, corrected again and again" (
  seed: u32,
) {
  set_time_limit(5m)
  with_server(() => {
    var history = History(cow_count: 1, tank_count: 3), rng = random.new(seed)
    history.clean_behind_fast_clocks(edit rng)
    for step in 1..=24 {
      move_clock(5s)
      history.shift = rng.below(2)

      // Most of the corrections keep the time, and most keep the tank that the milk left.
      kind = if rng.below(2) == 0 { Event.transfer(1, 2) } else { Event.collection(1, "D1") }
      index = history.any_like(kind, edit rng) else panic("there are six of each")
      mistake = history.standing[index]
      source = model.source_of(mistake.event) else panic("both kinds have one")
      from = if rng.below(6) == 0 { history.any_tank_but(source, edit rng) } else { source }
      at = if rng.below(6) == 0 { mistake.at + 1us } else { mistake.at }
      event = match kind {
        :transfer(_, _) => Event.transfer(from, history.any_tank_but(from, edit rng))
        else => Event.collection(from, "D{step}")
      }

      history.correct(index, event, at)
      if step % 4 == 0 { history.expect_agreement() }
    }
  })
}

// ## Histories that chance wouldn't reach

test "no number of short treatments frees a cow from a long one, whenever it was given or entered" {
  with_server(() => {
    var history = History(cow_count: 3, tank_count: 0)
    began = start_hour - 121
    for i in 0..=120 {
      for cow in 1..=3 {
        // Cow 1's long treatment is her first, cow 2's is in the middle, and cow 3's is her last.
        hours = if i == 60 * (cow - 1) { 1000 } else { 125 }
        history.record(:treatment(cow, "Penicillin", hours), hour(began + i))
      }
    }

    history.expect_agreement()
    for cow in 1..=3 {
      until = admin().get("/cows/{cow}").json_at("withheld_until")
      expect until == json.encode(hour(began + 1000 + 60 * (cow - 1)))
    }
  })
}

fn ids_up_to(last: Int) -> List<Int> { List.filled_by(last, i => i + 1) }

test "a tank names every cow of a treated herd, and every milking of one cow" {
  with_server(() => {
    var history = History(cow_count: 150, tank_count: 3)
    for cow in 1..=150 {
      history.record(:treatment(cow, "Penicillin", 200), hour(0))
      history.record(:milking(cow, 1), hour(1))
      history.record(:milking(1, 2), hour(cow))
    }

    for from in [1, 2] { history.record(:transfer(from, 3), hour(200)) }
    history.record(:collection(3, "D1"), hour(200))
    history.expect_agreement()
    expect causes_of(3) == ids_up_to(150)
    expect admin().get("/tanks/2/status").int_at("causes.0.milking_ids.size") == 150
  })
}

test "a tank names every one of a cow's overlapping treatments" {
  with_server(() => {
    var history = History(cow_count: 1, tank_count: 1)
    for i in 0..120 { history.record(:treatment(1, "Medicine {i}", 200), hour(i)) }
    history.record(:milking(1, 1), hour(150))
    history.expect_agreement()
    expect causes_of(1) == ids_up_to(120)
  })
}

test "milk is followed down a long chain, however old its links are" {
  with_server(() => {
    var history = History(cow_count: 1, tank_count: 120)
    began = hour(0) - year * 2000
    history.record(:treatment(1, "Garlic", 1), began)
    history.record(:milking(1, 1), began)
    for from in 1..120 {
      at = began + year * 16 * from
      history.record(:transfer(from, from + 1), at)

      // Half of the sources are cleaned afterward, and half never are.
      if from % 2 == 0 { history.record(:cleanout(from), at + 1h) }
    }

    history.record(:collection(120, "D1"), hour(0))
    history.expect_agreement()
    expect causes_of(120) == [1]

    // One cleanout near the top, however long ago, cuts off all the tanks below it.
    history.record(:cleanout(3), began + year * 40)
    history.expect_agreement()
    expect causes_of(1) == [1] and causes_of(120).is_empty()
  })
}

test "one withheld source is found among many clean ones, at the same moment or before them" {
  with_server(() => {
    var history = History(cow_count: 1, tank_count: 41)
    history.record(:treatment(1, "Penicillin", 24), hour(0))
    history.record(:milking(1, 20), hour(1))
    for from in 1..=40 { history.record(:transfer(from, 41), hour(2)) }
    for i in 0..120 { history.record(:transfer(1 + i % 19, 41), hour(3 + i)) }
    history.record(:collection(41, "D1"), hour(200))
    history.expect_agreement()
    expect causes_of(41) == [1]
  })
}

// ## The harm
// These don't use the plain register, which shares the server's rule for entries at one moment.

fn residues_shown(tank: Int) -> Set<Residue> {
  residues_in(json.decode<TankStatus>(admin().get("/tanks/{tank}/status").body).causes)
}

fn residues_in(causes: [Cause]) -> Set<Residue> {
  Set.of(causes.flat_map(cause => {
    cause.milking_ids.map(milking => Residue { treatment: cause.treatment_id, milking })
  }))
}

// Things really happen one after another, but the staff only write down the hour.
test "withheld milk is never missed, in whatever order an hour's events really happened" (
  seed: u32,
) {
  set_time_limit(5m)
  with_server(() => {
    var history = History(cow_count: 1, tank_count: 4), rng = random.new(seed)
    history.record(:treatment(1, "Penicillin", 24), hour(0))

    var really_in = List.filled(5, Set<Residue>()), really_taken = List<Set<Residue>>()
    for step in 0..36 {
      at = hour(1 + step / 6)
      event = history.any_event(edit rng, at, [at])
      history.record(event, at)
      id = history.standing[history.standing.size - 1].id
      match event {
        :treatment(_, _, _) | :collection(_, _) => {}
        :milking(_, tank) => really_in[tank].add(Residue { treatment: 1, milking: id })
        :transfer(from, to) => really_in[to] = really_in[to].union(really_in[from])
        :cleanout(tank) => really_in[tank] = Set()
      }

      if step % 3 == 2 {
        for tank in 1..=4 { expect residues_shown(tank).has_all(really_in[tank]) }

        collected = 1 + rng.below(4)
        history.record(:collection(collected, "D1"), at)
        really_taken.push(really_in[collected])
      }
    }

    recalled = items_shown("/recalls").map(item => json.decode<Report>(item))
    for i, taken in really_taken {
      report = report_shown(i + 1)
      expect residues_in(report.causes).has_all(taken)
      expect taken.is_empty() or recalled.has(report)
    }
  })
}

fn wait_shown(cow: Int) -> Moment {
  json.decode<CowStatus>(admin().get("/cows/{cow}").body).withheld_until else Moment.epoch()
}

test "no new entry shortens a cow's wait, and none but its own cleanout clears a tank" (seed: u32) {
  set_time_limit(5m)
  has_fast_clocks = each(false, true)
  with_server(() => {
    var history = History(cow_count: 1, tank_count: 3), rng = random.new(seed)
    var wait = wait_shown(1), residues = List.filled(4, Set<Residue>())
    moments = if has_fast_clocks {
      moments_around_now()
    } else {
      List.filled_by(8, i => hour(start_hour - i))
    }

    // Without this, few of the histories that last only a minute would block a tank.
    if has_fast_clocks {
      history.record(:treatment(1, "Penicillin", 1), hour(start_hour - 1))
      history.record(:milking(1, 1), hour(start_hour - 1))
    }

    for _ in 0..24 {
      // A late cleanout can rightly show that milk never went downstream, so these are prompt.
      when = moments[rng.below(moments.size)]
      event = history.any_event(edit rng, when, moments)
      prompt = if has_fast_clocks { Clock.now() } else { hour(start_hour) }
      history.record(event, if event is :cleanout(_) { prompt } else { when })

      expect wait_shown(1) >= wait
      wait = wait_shown(1)
      expect (withheld_shown().first()?.withheld_until else Moment.epoch()) == wait
      for tank in 1..=3 {
        shown = residues_shown(tank)
        expect event == :cleanout(tank) or shown.has_all(residues[tank])
        residues[tank] = shown
      }
    }
  })
}

test "correcting only a load's docket never changes its causes, or hides it from the recalls" (
  seed: u32,
) {
  set_time_limit(5m)
  with_server(() => {
    var history = History(cow_count: 1, tank_count: 3), rng = random.new(seed)
    history.clean_behind_fast_clocks(edit rng)
    for step in 1..=12 {
      move_clock(10s * rng.below(3))
      index = history.any_like(:collection(1, "D1"), edit rng) else panic("there are six")
      mistake = history.standing[index]
      :collection(tank, _) = mistake.event else panic("that isn't a collection")
      before = report_shown(mistake.id)

      history.correct(index, :collection(tank, "D{step}"), mistake.at)
      after = report_shown(history.collections().size)
      recalled = items_shown("/recalls").map(item => json.decode<Report>(item))
      expect after.causes == before.causes
      expect recalled.has(after) == not before.causes.is_empty()
    }
  })
}
