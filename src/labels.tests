// Which cows' tags match, and which tanks' names.
import json { Json }
import keys
import random
import sql
import tasks
import unicode
import server/scenarios { Reply, TestClient }
import ./dairy { admin, causes_of, fake_keys, hire, page_of, with_server }
import ./versions { with_upgraded_server }

with scenarios, Keys, KeyChecks = fake_keys()

table Kind | path: Str | field: Str {
  cow      | "/cows"   | "tag"
  tank     | "/tanks"  | "name"
}

fn Kind.add(self, label: Str, by: TestClient = admin()) -> Reply {
  by.post(@path, json.object().put(@field, label).finish())
}

fn Kind.rename(self, id: Int, label: Str, by: TestClient = admin()) -> Reply {
  by.put("{@path}/{id}", json.object().put(@field, label).finish())
}

data Item is Json { id: Int, tag: Text? = none, name: Text? = none }

fn listed(path: Str) -> List<Item> { page_of<Item>(path).items }

fn Kind.labels(self) -> List<Text> { listed(@path).filter_map(item => item.tag else item.name) }

fn cows_found_by(tag: Str) -> List<Int> {
  listed("/cows?tag={tag.percent_encode()}").map(cow => cow.id)
}

// Expects the label to be refused, since it's another spelling of that cow's or tank's.
fn Kind.expect_taken(self, label: Str, by: Int) {
  expect @add(label).status() == 409
  if self == :cow { expect cows_found_by(label) == [by] }
}

test "a cow or a tank can't be added twice, or renamed to another, however its label is typed" {
  kind = each(Kind.all)
  with_server(() => {
    for label in ["B7", "A12"] { expect kind.add(label).status() == 201 }
    for label in ["A12", "a12", " A12 ", "a12 "] {
      kind.expect_taken(label, by: 2)
      expect kind.rename(1, label).status() == 409
    }

    expect kind.labels() == ["B7", "A12"]
    if kind == :cow {
      expect admin().get("/cows?tag=a12").json_at("items") == `[{"id":2,"tag":"A12"}]`
    }
  })
}

test "lookalike tags are different cows" {
  with_server(() => {
    expect ["A12", "A 12", "A012", "\u{410}12"].map(tag => dairy.new_cow(tag)) == [1, 2, 3, 4]
  })
}

test "a character that can't be seen doesn't make a second cow or tank" {
  kind = each(Kind.all)
  with_server(() => {
    for label in ["A12", "B7"] { expect kind.add(label).status() == 201 }
    for label in [
      "\u{feff}A12",
      "A12\u{200b}",
      "A\u{ad}12",
      "A12\u{1d}",
      "A\u{200d}12",
      "\u{200b}",
    ] {
      expect kind.add(label).status() == 400 and kind.rename(2, label).status() == 400
    }

    for label in ["Große Zoë 2", " 牛-7\r\n", "Daisy 🐄", "گل\u{200c}ها"] {
      expect kind.add(label).status() == 201
    }
  })
}

test "a Turkish tag in another case doesn't make a second cow or tank" {
  kind = each(Kind.all)
  with_server(() => {
    for label in ["Işık", "İnci"] { expect kind.add(label).status() == 201 }
    for label in ["IŞIK", "işik"] { kind.expect_taken(label, by: 1) }
    for label in ["inci", "INCI", "I\u{307}nci"] { kind.expect_taken(label, by: 2) }
    expect kind.add("Isik").status() == 201
    expect kind.labels() == ["Işık", "İnci", "Isik"]

    expect kind.rename(2, "IŞIK").status() == 409 and kind.rename(1, "IŞIK").status() == 200
    expect kind.labels() == ["IŞIK", "İnci", "Isik"]
  })
}

test "adding any match gets the same refusal, and a refused rename isn't on record" {
  (kind, refusal) = each(
    (Kind.cow, `{"error":"Another cow has that tag."}`),
    (Kind.tank, `{"error":"Another tank has that name."}`),
  )

  with_server(() => {
    for label in ["A12", "Kır"] { expect kind.add(label).status() == 201 }
    for label in ["kır", "KIR", "Kir"] {
      added = kind.add(label)
      expect added.status() == 409 and added.body == refusal
      expect kind.rename(1, label).status() == 409
    }

    expect admin().get("/changes").json_at("items") == "[]"
  })
}

test "a joiner doesn't make a second cow or tank" {
  kind = each(Kind.all)
  with_server(() => {
    typed: List<Text> = ["۱۲", "१२", "گل\u{200c}ها"]
    for label in typed { expect kind.add(label).status() == 201 }
    for i, label in ["۱\u{200c}۲", "१\u{200d}२", "گلها"] { kind.expect_taken(label, by: i + 1) }

    expect kind.add("A\u{200d}12").status() == 400
    expect kind.rename(2, "گلها").status() == 409 and kind.labels() == typed
  })
}

// ## An older version's cows and tanks

// Adds a cow and a tank with each of the labels, as a version that compared only name keys did.
fn old_rows(labels: [Text]) -> List<Sql> {
  var inserts = List<Sql>()
  for label in labels {
    key = unicode.name_key(label)
    inserts.push("insert into cow (tag, tag_key) values ({label}, {key})")
    inserts.push("insert into tank (name, name_key) values ({label}, {key})")
  }

  inserts
}

test "an upgrade keeps cows and tanks that now match, until a manager renames one" {
  kind = each(Kind.all)
  typed: List<Text> = ["Işık", "IŞIK", "İnci"]
  entries: List<Sql> = [
    "insert into treatment values (default, 1, 'Garlic', '2027-02-01Z', '2027-04-01Z', 1, now())",
    "insert into milking values (default, 1, 1, '2027-02-02Z', 1, now())",
  ]

  with_upgraded_server(:before_label_keys, old_rows(typed) + entries, () => {
    expect kind.labels() == typed and admin().get("/changes").json_at("items") == "[]"
    expect [1, 2].map(id => admin().get("/cows/{id}").json_at("withheld")) == ["true", "false"]
    expect causes_of(1) == [1] and causes_of(2).is_empty()
    expect cows_found_by("işik") == [1, 2] and cows_found_by("inci") == [3]
    expect kind.add("işik").status() == 409 and kind.add("inci").status() == 409

    // Even her own tag is refused, while it matches another's.
    expect kind.rename(1, "Işık").status() == 409 and kind.rename(1, "B1").status() == 200
    kind.expect_taken("işik", by: 2)
    expect admin().get("/changes").int_at("items.size") == 1
  })
}

// The first versions accepted a joiner anywhere.
test "a cow whose old tag has a joiner that's now refused is found without it" {
  with_upgraded_server(:before_label_keys, old_rows(["A\u{200d}12", "\u{200c} B7"]), () => {
    for i, tag in ["a12", "b7"] { Kind.cow.expect_taken(tag, by: i + 1) }
  })
}

// ## Any spelling at all

// Each row has ways to type one thing, and no two rows are the same thing.
const spellings: List<List<Text>> = [
  ["i", "I", "İ", "ı", "I\u{307}", "i\u{307}", "ı\u{307}", "İ\u{307}"],
  ["í", "Í", "i\u{301}", "ı\u{301}", "İ\u{301}"],
  ["ị", "Ị", "ı\u{323}", "İ\u{323}"],
  ["z", "Z"],
  ["ż", "Ż", "Z\u{307}"],
  ["ß", "SS", "ẞ"],
  ["۱۲", "۱\u{200c}۲", "۱\u{200d}۲"],
  ["१२", "१\u{200c}२", "१\u{200d}२"],
]

// `rows` says what was meant, by the rows of `spellings`.
data Label { rows: List<Int>, typed: Text }

fn any_label(edit rng: random.Rng) -> Label {
  rows = [rng.below(spellings.size)] + List.filled(rng.below(2), 0)
  parts = rows.map(row => spellings[row][rng.below(spellings[row].size)])
  Label { rows, typed: " ".repeat(rng.below(2)) + parts.join("") }
}

test "a label is taken, and finds a cow, exactly when it spells what one on record does" (
  seed: u32,
) {
  set_time_limit(5m)
  kind = each(Kind.all)
  var rng = random.new(seed)
  drawn = List.filled_by(8, _ => any_label(edit rng))
  old_labels = Map.of(drawn, label => (unicode.name_key(label.typed), label)).values()
  attempts = List.filled_by(16, _ => (any_label(edit rng), rng.below(2 * old_labels.size)))

  with_upgraded_server(:before_label_keys, old_rows(old_labels.map(label => label.typed)), () => {
    var on_record = Map.of_pairs(List.filled_by(old_labels.size, i => (i + 1, old_labels[i])))
    for (label, choice) in attempts {
      matches = on_record.keys().filter(id => on_record[id].rows == label.rows)
      if kind == :cow { expect cows_found_by(label.typed) == matches }

      // Half of the attempts are renames.
      renamed = if choice < old_labels.size { some(choice + 1) } else { none }
      reply = if renamed is some(id) { kind.rename(id, label.typed) } else { kind.add(label.typed) }
      if matches.any(id => id != renamed) {
        expect reply.status() == 409
      } else {
        on_record[reply.int_at("id")] = label
      }

      expect kind.labels() == on_record.values().map(each => each.typed)
    }
  })
}

// Turkish and Azerbaijani are the only languages that pair capitals in their own way.
fn in_turkish_capitals(text: Str) -> Text { unicode.upper(text.replace("i", "İ")) }
fn in_turkish_small_letters(text: Str) -> Text { unicode.lower(text.replace("I", "ı")) }

test "no letter of any alphabet makes a second cow by changing its case" {
  characters = List.filled_by(0x20000, code => u32(code)).filter_map(code => Char.of(code))
  letters = characters.filter(c => unicode.lower_char(c) != unicode.upper_char(c))
  with_server(() => {
    for chunk in letters.filter(c => unicode.is_letter(c)).chunks(60) {
      tag = chunk.map(c => "{c}").join("")
      id = Kind.cow.add(tag).int_at("id")
      for other in [
        unicode.upper(tag),
        unicode.lower(tag),
        in_turkish_capitals(tag),
        in_turkish_small_letters(tag),
      ] {
        expect cows_found_by(other) == [id]
      }
    }
  })
}

test "when callers race to add or rename to one label's spellings, exactly one gets it" {
  set_time_limit(5m)
  (kind, renames) = (each(Kind.all), each(0, 1, 3))
  with_server(() => {
    // One account's writes take turns, so a race needs several.
    managers = [hire("max", :manager), hire("ann", :manager), admin()]
    for label in ["A", "B", "C"] { _ = kind.add(label) }
    typed: List<Text> = ["Işık", "IŞIK", "İşık"]
    statuses = simulate(only: [], () => tasks.map_index(3, i => {
      (label, by) = (typed[i], managers[i])
      (if i < renames { kind.rename(i + 1, label, by) } else { kind.add(label, by) }).status()
    }))

    winner = statuses.find_where(status => status < 300) else panic("nobody got it")
    expect statuses.count(status => status == 409) == 2
    expect kind.labels().filter(label => typed.has(label)) == [typed[winner]]
  })
}
