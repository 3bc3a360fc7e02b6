import keys
import tasks
import server/scenarios { TestClient }
import server/test_db
import ./access { Role }
import ./dairy {
  Farm, causes_of, fake_keys, hire, new_cow, new_tank, open_farm, strike_out, with_server,
}

with scenarios, Keys, KeyChecks = fake_keys()

const kinds: List<Text> = ["treatments", "milkings", "transfers", "cleanouts"]

// Each entry has the id 1. Cow 1 is still withheld, tank 1 has been cleaned, and tank 2 is blocked.
fn farm_with_one_of_each() -> Farm {
  (farm, cow, north, south) = (open_farm(), new_cow("A12"), new_tank("North"), new_tank("South"))
  _ = farm.treat(cow, at: 0, hours: 1000)
  _ = farm.milk(cow, north, at: 1)
  _ = farm.pump(north, south, at: 2)
  _ = farm.clean(north, at: 3)
  farm
}

fn Farm.keeper_of(self, kind: Str) -> TestClient {
  if kind == "treatments" { @vet } else { @milker }
}

test "a voided entry no longer counts" {
  with_server(() => {
    (farm, kind) = (farm_with_one_of_each(), each(kinds))
    expect causes_of(1).is_empty() and causes_of(2) == [1]

    expect strike_out(farm.keeper_of(kind), "/{kind}/1").status() == 204
    expect causes_of(1).is_empty() == (kind != "cleanouts")
    expect causes_of(2).is_empty() == (kind != "cleanouts")
    expect farm.vet.get("/cows/1").json_at("withheld") == "{kind != "treatments"}"
  })
}

test "only the role that records an entry voids it, with a reason" {
  with_server(() => {
    farm = farm_with_one_of_each()
    for role in Role.all {
      client = hire(role.name, role)
      for kind in kinds {
        keeper: Role = if kind == "treatments" { :veterinarian } else { :milker }
        expect strike_out(client, "/{kind}/1").status() == if role == keeper { 204 } else { 403 }
      }
    }

    expect strike_out(farm.vet, "/treatments/2").status() == 404
    expect farm.vet.post("/treatments/1/void", `{"reason":" "}`).status() == 400
  })
}

test "when two milkers void an entry at once, only one is recorded" {
  with_server(() => {
    milkers = [farm_with_one_of_each().milker, hire("mia", :milker)]
    statuses = tasks.map_index(2, i => strike_out(milkers[i], "/milkings/1").status())
    expect statuses.sorted() == [204, 409]

    winner = if statuses[0] == 204 { "3" } else { "4" }
    expect test_db.rows("select voided_by from milking") == [[winner]]
  })
}

fn is_refused(statement: Sql) -> Bool {
  with db.Pool = db.new_pool(), db.Db = test_db.of_scene() {
    db.transaction(tx => tx.execute(db.unchecked(statement))) catch e {
      expect "{e}".contains("_is_kept") or "{e}".contains("_is_only_voided")
      return true
    }
  }

  false
}

test "the database refuses to lose an entry, rewrite one or bring one back" {
  with_server(() => {
    farm = farm_with_one_of_each()
    tables: List<Sql> = ["treatment", "milking", "transfer", "cleanout"]
    for i, name in tables {
      expect is_refused("delete from {name}")
      expect is_refused("update {name} set recorded_by = 1")

      _ = strike_out(farm.keeper_of(kinds[i]), "/{kinds[i]}/1")
      expect is_refused("update {name} set voided_by = null, voided_at = null, void_reason = null")
    }
  })
}
