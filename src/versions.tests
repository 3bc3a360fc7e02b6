// An earlier version doesn't know the later rules, and could call a blocked tank clear. All that a
// database knows of a version is its migrations, so those stand for it here.
import json
import keys
import server/db { Schema }
import server/scenarios { kill, start, wait }
import server/test_db
import ./dairy {
  admin, causes_of, correcting, fake_keys, hire, new_cow, new_tank, open_farm, with_server,
}
import ./database { Migrations }
import ./main

with scenarios, Keys, KeyChecks = fake_keys()

type BeforeWithheld {}
BeforeWithheld is Schema { steps = copy Migrations.steps[..40] }

type WithWithheld {}
WithWithheld is Schema { steps = copy Migrations.steps[..46] }

// Returns why that version doesn't start on the scene's database, or "" if it does.
fn refusal<Version: Schema>() -> Text {
  var opened = test_db.of_scene()
  with db.Pool = db.new_pool() {
    opened.migrate<Version>() catch e { return "{e}" }
  }

  ""
}

test "no version that would clear a tank after a fast clock's corrections starts on them" {
  with_server(() => {
    (farm, collector) = (open_farm(), hire("cleo", :collector))
    _ = (new_cow("A12"), new_tank("Parlor"), new_tank("Silo"), new_tank("Spare"))
    _ = (farm.treat(1, at: 679, hours: 96), farm.milk(1, 1, at: 680))
    ahead = json.object().put("at", Clock.now() + 40s)
    (pumping, loading) = (ahead.put("from_tank_id", 1), ahead.put("tank_id", 1))
    _ = farm.milker.post("/transfers", pumping.put("to_tank_id", 2).finish())
    _ = collector.post("/collections", loading.put("load", "D1").finish())

    wait(1s)
    cleanout = json.object().put("tank_id", 1).put("at", Clock.now())
    expect farm.milker.post("/cleanouts", cleanout.finish()).status() == 201
    wait(1s)
    _ = farm.milker.post("/transfers", correcting(1, pumping.put("to_tank_id", 3)))
    _ = collector.post("/collections", correcting(1, loading.put("load", "D2")))

    kill()
    expect refusal<BeforeWithheld>().contains("rollback")
    expect refusal<WithWithheld>().contains("rollback")

    start([])
    expect causes_of(3) == [1] and admin().get("/recalls").text_at("items.0.load") == "D2"
  })
}

type Previous {}
Previous is Schema { steps = copy Migrations.steps[..Migrations.steps.size - 1] }

// Every earlier version lacks the last migration, so this fails when one is added that doesn't
// block a rollback.
test "once this version has run on a database, only this one starts on it" {
  had_run = each(0, 23, 34, 40, 46, Migrations.steps.size - 1)
  test_db.run(main.main, Migrations.steps[..had_run], () => {
    expect refusal<Previous>().contains("rollback")
    expect refusal<Migrations>() == ""
  })
}
