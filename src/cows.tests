import keys
import server/scenarios
import ./access { Role }
import ./dairy { new_cow, admin, fake_keys, hire, new_tank, with_server }

with scenarios, Keys, KeyChecks = fake_keys()

test "a cow can't be added twice, however her tag is typed" {
  with_server(() => {
    (_, id) = (new_cow("B7"), new_cow("A12"))
    for tag in ["A12", "a12", " A12 "] {
      expect admin().post("/cows", json.object().put("tag", tag).finish()).status() == 409
    }

    expect admin().get("/cows?tag=a12").json_at("items") == "[\{\"id\":{id},\"tag\":\"A12\"}]"
    expect admin().get("/cows").int_at("items.size") == 2
  })
}

test "lookalike tags are different cows" {
  with_server(() => {
    expect ["A12", "A 12", "A012", "\u{410}12"].map(tag => new_cow(tag)) == [1, 2, 3, 4]
  })
}

test "a mistyped tag can be corrected, but not to another cow's" {
  with_server(() => {
    (id, _) = (new_cow("A21"), new_cow("B7"))
    expect admin().put("/cows/{id}", `{"tag":"b7"}`).status() == 409
    expect admin().put("/cows/{id}", `{"tag":"A12"}`).text_at("tag") == "A12"
    expect admin().get("/cows?tag=a12").int_at("items.0.id") == id
    expect admin().put("/cows/99", `{"tag":"C3"}`).status() == 404
  })
}

test "everyone but a collector adds cows, and only a manager changes a tag" {
  with_server(() => {
    id = new_cow("A12")
    for role in Role.all {
      (client, body) = (hire(role.name, role), json.object().put("tag", role.name).finish())
      expect client.post("/cows", body).status() == if role == :collector { 403 } else { 201 }
      renamed = client.put("/cows/{id}", `{"tag":"A13"}`)
      expect renamed.status() == if role == :manager { 200 } else { 403 }
    }
  })
}

test "a character that can't be seen doesn't make a second cow or tank" {
  with_server(() => {
    _ = (new_cow("A12"), new_cow("B7"), new_tank("A12"), new_tank("B7"))
    for (path, field) in [("/cows", "tag"), ("/tanks", "name")] {
      for name in [
        "\u{feff}A12",
        "A12\u{200b}",
        "A\u{ad}12",
        "A12\u{1d}",
        "A\u{200d}12",
        "\u{200b}",
      ] {
        body = json.object().put(field, name).finish()
        expect admin().post(path, body).status() == 400
        expect admin().put("{path}/2", body).status() == 400
      }

      for name in ["Große Zoë 2", " 牛-7\r\n", "Daisy 🐄", "گل\u{200c}ها"] {
        expect admin().post(path, json.object().put(field, name).finish()).status() == 201
      }
    }
  })
}
