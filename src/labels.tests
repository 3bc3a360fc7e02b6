// Cows' tags and tanks' names, which are compared by the same rules.
import json { Json }
import keys
import server/scenarios { Reply, TestClient }
import ./dairy { admin, fake_keys, with_server }

with scenarios, Keys, KeyChecks = fake_keys()

table Kind | path: Str | field: Str {
  cow      | "/cows"   | "tag"
  tank     | "/tanks"  | "name"
}

fn Kind.add(self, label: Str, by: TestClient = admin()) -> Reply {
  by.post(@path, json.object().put(@field, label).finish())
}

fn Kind.rename(self, id: Int, label: Str, by: TestClient = admin()) -> Reply {
  by.put("{@path}/{id}", json.object().put(@field, label).finish())
}

data Item is Json { id: Int, tag: Text? = none, name: Text? = none }
data Listing is Json { items: List<Item> }

fn listed(path: Str) -> List<Item> { json.decode<Listing>(admin().get(path).body).items }

fn Kind.labels(self) -> List<Text> { listed(@path).filter_map(item => item.tag else item.name) }

fn cows_found_by(tag: Str) -> List<Int> {
  listed("/cows?tag={tag.percent_encode()}").map(cow => cow.id)
}

// Expects the label to be refused, since it's another spelling of that cow's or tank's.
fn Kind.expect_taken(self, label: Str, by: Int) {
  expect @add(label).status() == 409
  if self == :cow { expect cows_found_by(label) == [by] }
}

test "a Turkish tag in another case doesn't make a second cow or tank" {
  kind = each(Kind.all)
  with_server(() => {
    for label in ["Işık", "İnci"] { expect kind.add(label).status() == 201 }
    for label in ["IŞIK", "işik"] { kind.expect_taken(label, by: 1) }
    for label in ["inci", "INCI", "I\u{307}nci"] { kind.expect_taken(label, by: 2) }
    expect kind.add("Isik").status() == 201
    expect kind.labels() == ["Işık", "İnci", "Isik"]

    expect kind.rename(2, "IŞIK").status() == 409 and kind.rename(1, "IŞIK").status() == 200
    expect kind.labels() == ["IŞIK", "İnci", "Isik"]
  })
}

test "a joiner doesn't make a second cow or tank" {
  kind = each(Kind.all)
  with_server(() => {
    typed: List<Text> = ["۱۲", "१२", "گل\u{200c}ها"]
    for label in typed { expect kind.add(label).status() == 201 }
    for i, label in ["۱\u{200c}۲", "१\u{200d}२", "گلها"] { kind.expect_taken(label, by: i + 1) }

    expect kind.add("A\u{200d}12").status() == 400
    expect kind.rename(2, "گلها").status() == 409 and kind.labels() == typed
  })
}
