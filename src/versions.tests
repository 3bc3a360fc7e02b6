// An earlier version doesn't know the later rules, and could call a blocked tank clear. All that a
// database knows of a version is its migrations, so those stand for it here.
import keys
import server/db { Schema }
import server/scenarios { kill, start, wait }
import server/test_db
import ./dairy { admin, causes_of, fake_keys, farm_with_a_blocked_tank, start_hour, with_server }
import ./database { Migrations }
import ./main

with scenarios, Keys, KeyChecks = fake_keys()

type BeforeWithheld {}
BeforeWithheld is Schema { steps = copy Migrations.steps[..40] }

type WithWithheld {}
WithWithheld is Schema { steps = copy Migrations.steps[..46] }

// Returns why that version doesn't start on the scene's database, or "" if it does.
fn refusal<Version: Schema>() -> Text {
  var opened = test_db.of_scene()
  with db.Pool = db.new_pool() {
    opened.migrate<Version>() catch e { return "{e}" }
  }

  ""
}

test "no version that would clear a tank after a fast clock's corrections starts on them" {
  with_server(() => {
    farm = farm_with_a_blocked_tank(at: start_hour - 1)
    ahead = Clock.now() + 40s
    _ = (farm.pump(1, 2, ahead), farm.collect(1, ahead))

    wait(1s)
    expect farm.clean(1, Clock.now()).status() == 201
    wait(1s)
    _ = farm.correct("transfers", 1, dairy.transfer(1, 3, ahead))
    _ = farm.correct("collections", 1, dairy.collection(1, ahead, "D2"))

    kill()
    expect refusal<BeforeWithheld>().contains("rollback")
    expect refusal<WithWithheld>().contains("rollback")

    start([])
    expect causes_of(3) == [1] and admin().get("/recalls").text_at("items.0.load") == "D2"
  })
}

type Previous {}
Previous is Schema { steps = copy Migrations.steps[..Migrations.steps.size - 1] }

// Every earlier version lacks the last migration, so this fails when one is added that doesn't
// block a rollback.
test "once this version has run on a database, only this one starts on it" {
  had_run = each(0, 23, 34, 40, 46, Migrations.steps.size - 1)
  test_db.run(main.main, Migrations.steps[..had_run], () => {
    expect refusal<Previous>().contains("rollback")
    expect refusal<Migrations>() == ""
  })
}
