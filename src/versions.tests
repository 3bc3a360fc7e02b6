// The earlier versions. All that a database knows of a version is its migrations, so those stand
// for it here.
//
// When you add migrations, add a row to `Version` for the version that you started from. Then test
// what the upgrade does to its rows by `with_upgraded_server`, beside the other tests of the rule
// that you changed. This file only tests that there's no going back.
import keys
import sql
import server/db { Schema }
import server/scenarios { kill, start, wait }
import server/test_db
import ./dairy { admin, causes_of, fake_keys, farm_with_a_blocked_tank, start_hour, with_server }
import ./database { Migrations }
import ./main

with scenarios, Keys, KeyChecks = fake_keys()

// Each is named for what the next one brought. Its comment names the first migration that it lacks.
pub table Version         | migration_count: Size {
  before_admin_token_only | 23  // admin_token_only
  before_collections      | 34  // create_collection
  before_inherited_times  | 40  // add_transfer_on_record_since
  before_label_keys       | 46  // refuse_older_builds
}

fn Version.migrations(self) -> List<db.Step> { copy Migrations.steps[..@migration_count] }

// Starts today's server on a database that an earlier version left, with these rows in it.
pub fn with_upgraded_server(from: Version, inserts: [Sql], scene: fn()) {
  test_db.run(main.main, from.migrations(), inserts: inserts, scene)
}

// ## Going back
// An earlier version doesn't know the later rules, and could call a blocked tank clear.

type BeforeInheritedTimes {}
BeforeInheritedTimes is Schema { steps = Version.before_inherited_times.migrations() }

type BeforeLabelKeys {}
BeforeLabelKeys is Schema { steps = Version.before_label_keys.migrations() }

// Returns why that version doesn't start on the scene's database, or "" if it does.
fn refusal<Build: Schema>() -> Text {
  var opened = test_db.of_scene()
  with db.Pool = db.new_pool() {
    opened.migrate<Build>() catch e { return "{e}" }
  }

  ""
}

test "no version that would clear a tank after a fast clock's corrections starts on them" {
  with_server(() => {
    farm = farm_with_a_blocked_tank(at: start_hour - 1)
    ahead = Clock.now() + 40s
    _ = (farm.pump(1, 2, ahead), farm.collect(1, ahead))

    wait(1s)
    expect farm.clean(1, Clock.now()).status() == 201
    wait(1s)
    _ = farm.correct("transfers", 1, dairy.transfer(1, 3, ahead))
    _ = farm.correct("collections", 1, dairy.collection(1, ahead, "D2"))

    kill()
    expect refusal<BeforeInheritedTimes>().contains("rollback")
    expect refusal<BeforeLabelKeys>().contains("rollback")

    start([])
    expect causes_of(3) == [1] and admin().get("/recalls").text_at("items.0.load") == "D2"
  })
}

type Previous {}
Previous is Schema { steps = copy Migrations.steps[..Migrations.steps.size - 1] }

// Every earlier version lacks the last migration, so this fails when one is added that doesn't
// block a rollback.
test "once this version has run on a database, only this one starts on it" {
  had_run = each([0, Migrations.steps.size - 1] + Version.all.map(old => old.migration_count))
  test_db.run(main.main, Migrations.steps[..had_run], () => {
    expect refusal<Previous>().contains("rollback")
    expect refusal<Migrations>() == ""
  })
}
