// Helpers for tests that run the real server beside an empty database, on a simulated network and
// clock.
import json { Json }
import keys { FakeKeys }
import time
import server/db { Page, Schema }
import server/scenarios { Reply, TestClient, as_user }
import server/test_db
import ./access { Role }
import ./database
import ./main

const admin_token: Str = "the admin's token for tests"

// The test database accepts any client, so its password is empty.
pub fn fake_keys() -> FakeKeys {
  FakeKeys.with_keys([("DATABASE_URL", "".bytes), ("ADMIN_TOKEN", admin_token.bytes)])
}

pub fn with_server(scene: fn()) { test_db.run(main.main, database.Migrations.steps, scene) }

pub fn with_token(name: Str, token: Str) -> TestClient {
  as_user(name).with_header("authorization", "Bearer {token}")
}

pub fn admin() -> TestClient { with_token("admin", admin_token) }

pub fn hire(name: Str, role: Role) -> TestClient {
  body = json.object().put("name", name).put("role", role).finish()
  with_token(name, admin().post("/accounts", body).text_at("token"))
}

pub fn new_cow(tag: Str) -> Int {
  admin().post("/cows", json.object().put("tag", tag).finish()).int_at("id")
}

pub fn new_tank(name: Str) -> Int {
  admin().post("/tanks", json.object().put("name", name).finish()).int_at("id")
}

// Tests count hours from the start of February.
pub fn hour(hours: Int) -> Moment {
  (time.parse("2027-02-01T00:00:00Z") else panic("that's a valid time")) + 1h * hours
}

// The server's clock starts just after this hour, which is 09:00 on the first of March.
pub const start_hour = 681

// An entry's time can be given as a whole hour, or exactly.
pub trait When { moment(self) -> Moment }

pub Int is When {
  fn moment(self) -> Moment { hour(self) }
}

pub Moment is When {
  fn moment(self) -> Moment { self }
}

pub fn treatment(cow: Int, at: any When, hours: Int, medicine: Str = "Penicillin") -> json.Writer {
  json.object()
    .put("cow_id", cow)
    .put("medicine", medicine)
    .put("given_at", at.moment())
    .put("withhold_hours", hours)
}

pub fn milking(cow: Int, tank: Int, at: any When) -> json.Writer {
  json.object().put("cow_id", cow).put("tank_id", tank).put("at", at.moment())
}

pub fn transfer(from: Int, to: Int, at: any When) -> json.Writer {
  json.object().put("from_tank_id", from).put("to_tank_id", to).put("at", at.moment())
}

pub fn cleanout(tank: Int, at: any When) -> json.Writer {
  json.object().put("tank_id", tank).put("at", at.moment())
}

pub fn collection(tank: Int, at: any When, load: Str = "D1") -> json.Writer {
  json.object().put("tank_id", tank).put("at", at.moment()).put("load", load)
}

pub fn notice(collection_id: Int, treatments: [Int], told: Str = "Creamery intake") -> json.Writer {
  json.object()
    .put("collection_id", collection_id)
    .put("treatment_ids", treatments)
    .put("told", told)
}

pub fn notify(manager: TestClient, collection_id: Int, treatments: [Int]) -> Reply {
  manager.post("/notices", notice(collection_id, treatments).finish())
}

pub fn recall_of(id: Int) -> Text { admin().get("/collections/{id}").text_at("recall") }

pub data Farm { vet: TestClient, milker: TestClient, collector: TestClient }

// Account 2 is the vet, 3 the milker, and 4 the collector.
pub fn open_farm() -> Farm {
  Farm {
    vet: hire("vera", :veterinarian),
    milker: hire("milo", :milker),
    collector: hire("cleo", :collector),
  }
}

// The milker has added cow 1, A12, and tanks 1 and 2, Parlor and Silo.
pub fn small_farm() -> Farm {
  farm = open_farm()
  _ = farm.milker.post("/cows", `{"tag":"A12"}`)
  _ = farm.milker.post("/tanks", `{"name":"Parlor"}`)
  _ = farm.milker.post("/tanks", `{"name":"Silo"}`)
  farm
}

// The manager that's returned is account 5.
pub fn farm_with_a_second_manager() -> (Farm, TestClient) { (small_farm(), hire("max", :manager)) }

// There are four tanks, and tank 1 got cow 1's withheld milk at that hour.
pub fn farm_with_a_blocked_tank(at: Int) -> Farm {
  farm = small_farm()
  for tank in 3..=4 { expect new_tank("Tank {tank}") == tank }
  _ = (farm.treat(1, at: at - 10, hours: 24), farm.milk(1, 1, at))
  farm
}

pub fn Farm.treat(self, cow: Int, at: any When, hours: Int, medicine: Str = "Penicillin") -> Reply {
  @vet.post("/treatments", treatment(cow, at, hours, medicine).finish())
}

pub fn Farm.milk(self, cow: Int, tank: Int, at: any When) -> Reply {
  @milker.post("/milkings", milking(cow, tank, at).finish())
}

pub fn Farm.pump(self, from: Int, to: Int, at: any When) -> Reply {
  @milker.post("/transfers", transfer(from, to, at).finish())
}

pub fn Farm.clean(self, tank: Int, at: any When) -> Reply {
  @milker.post("/cleanouts", cleanout(tank, at).finish())
}

pub fn Farm.collect(self, tank: Int, at: any When, load: Str = "D1") -> Reply {
  @collector.post("/collections", collection(tank, at, load).finish())
}

pub fn id_of(created: Reply) -> Int { created.int_at("id") }

// Returns the ids of the treatments that block a tank.
pub fn causes_of(tank: Int) -> List<Int> {
  status = admin().get("/tanks/{tank}/status")
  count = status.int_at("causes.size")
  expect status.json_at("blocked") == "{count > 0}"
  List.filled_by(count, i => status.int_at("causes.{i}.treatment_id"))
}

// Takes a list's path, with any query.
pub fn page_of<T: Json + Owned>(path: Str) -> Page<T> {
  json.decode<Page<T>>(admin().get(path).body)
}

// Reads a list to its end. Every page but the last has to be full, and only the first may be empty.
pub fn pages_of<T: Json + Copy + Owned>(path: Str, limit: Int) -> List<List<T>> {
  var page = page_of<T>("{path}?limit={limit}")
  var pages: List<List<T>> = [copy page.items]
  while page.next is some(next) {
    expect page.items.size == limit
    page = page_of<T>("{path}?limit={limit}&after={next}")
    expect not page.items.is_empty()
    pages.push(page.items)
  }

  pages
}

// Takes an entry's path, such as "/milkings/1".
pub fn strike_out(client: TestClient, entry: Str) -> Reply {
  client.post("{entry}/void", `{"reason":"a slip"}`)
}

pub fn correcting(id: Int, take body: json.Writer, reason: Str = "a slip") -> Text {
  body.object("corrects", json.object().put("id", id).put("reason", reason)).finish()
}

pub const kinds: List<Text> = ["treatments", "milkings", "transfers", "cleanouts", "collections"]

// Each entry has the id 1. Cow 1 is still withheld, tank 1 has been cleaned, and tank 2 is blocked.
pub fn farm_with_one_of_each() -> Farm {
  (farm, cow, north, south) = (open_farm(), new_cow("A12"), new_tank("North"), new_tank("South"))
  _ = farm.treat(cow, at: 0, hours: 1000)
  _ = farm.milk(cow, north, at: 1)
  _ = farm.pump(north, south, at: 2)
  _ = farm.clean(north, at: 3)
  _ = farm.collect(south, at: 3)
  farm
}

pub table role_for(kind: Str) -> Role {
  "treatments"  => :veterinarian
  "collections" => :collector
  else          => :milker
}

pub fn Farm.keeper_of(self, kind: Str) -> TestClient {
  match role_for(kind) {
    :veterinarian => @vet
    :collector => @collector
    else => @milker
  }
}

// Sends `body` as a correction of that entry, from the one who records its kind.
pub fn Farm.correct(self, kind: Str, id: Int, take body: json.Writer) -> Reply {
  @keeper_of(kind).post("/{kind}", correcting(id, body))
}
