// Sends the database what no route should, and expects it to refuse.
import keys
import sql
import server/db
import server/scenarios
import server/test_db
import ./dairy {
  admin, fake_keys, farm_with_one_of_each, hour, kinds, notify, strike_out, with_server,
}

with scenarios, Keys, KeyChecks = fake_keys()

// Postgres's codes for a broken `check`, and for a `truncate` that a rule's trigger has stopped.
const failed_check: Str = "23514"
const stopped_truncate: Str = "55000"

// Returns the error, which names the rule or has the code, or "" if the statement was accepted.
fn refusal(statement: Sql) -> Text {
  with db.Pool = db.new_pool(), db.Db = test_db.of_scene() {
    db.transaction(tx => tx.execute(db.unchecked(statement))) catch e { return "{e} {e.code}" }
  }

  ""
}

// These are in the order of `kinds`. A notice is kept as they are.
const entry_tables: List<Sql> = [
  "treatment", "milking", "transfer", "cleanout", "collection", "notice",
]

const voiding: Sql = "voided_by = 1, voided_at = now(), void_reason = 'a slip'"

test "the database refuses to lose an entry, rewrite one or bring one back" {
  with_server(() => {
    (farm, manager) = (farm_with_one_of_each(), dairy.hire("max", :manager))
    keepers = kinds.map(kind => (farm.keeper_of(kind), "/{kind}/1")) + [(manager, "/notices/1")]
    for i, name in entry_tables {
      // The notice comes last, so that it isn't a foreign key that protects its collection.
      if i == kinds.size {
        _ = (farm.treat(1, at: 0, hours: 24), farm.milk(1, 1, at: 1))
        _ = farm.collect(1, at: 2)
        expect notify(manager, 2, [2]).status() == 201
      }

      expect refusal("delete from {name}").contains("_is_kept")
      expect refusal("truncate {name} cascade").contains(stopped_truncate)
      expect refusal("update {name} set recorded_by = 1").contains("_is_only_voided")

      _ = strike_out(keepers[i].0, keepers[i].1)
      expect refusal("delete from {name}").contains("_is_kept")
      changes: List<Sql> = [
        "voided_by = null, voided_at = null, void_reason = null",
        "voided_by = 1",
        "voided_at = voided_at + interval '1s'",
        "void_reason = 'another'",
      ]

      for change in changes {
        expect refusal("update {name} set {change}").contains("_is_only_voided")
      }
    }
  })
}

// Has a change to each column that's otherwise valid, in the order of `entry_tables`.
const rewrites: List<List<Sql>> = [
  [
    "cow_id = 2",
    "medicine = 'Water'",
    "given_at = given_at - interval '1s'",
    "withheld_until = given_at",
  ],
  ["cow_id = 2", "tank_id = 3", "at = at - interval '1s'"],
  ["from_tank_id = 3", "to_tank_id = 3", "at = at - interval '1s'", "on_record_since = at"],
  ["tank_id = 3", "at = at - interval '1s'"],
  ["tank_id = 3", "at = at - interval '1s'", "load = 'D2'", "on_record_since = at"],
  ["collection_id = 2", "treatment_ids = array[1, 2]", "told = 'Nobody'"],
]

test "no column of an entry can be changed, even while it's being voided" {
  with_server(() => {
    (farm, _, _) = (farm_with_one_of_each(), dairy.new_cow("B7"), dairy.new_tank("East"))
    _ = farm.collect(2, at: 4)
    _ = notify(dairy.hire("max", :manager), 1, [1])
    common: List<Sql> = ["id = 9", "recorded_by = 1", "recorded_at = recorded_at + interval '1s'"]
    for i, name in entry_tables {
      changes = rewrites[i] + common
      last: Sql = "where id = (select max(id) from {name})"
      for change in changes {
        expect refusal("update {name} set {change} {last}").contains("_is_only_voided")
        expect refusal("update {name} set {change}, {voiding} {last}").contains("_is_only_voided")
      }

      // The rules list their columns, so a new column has to be added to its rule, and here.
      expect test_db.rows("select * from {name}")[0].size == changes.size + 3
    }
  })
}

test "an entry can't be voided without who, when and why" {
  with_server(() => {
    _ = (farm_with_one_of_each(), notify(admin(), 1, [1]))
    partial: List<Sql> = [
      "voided_at = now(), void_reason = 'a slip'",
      "voided_by = 1, void_reason = 'a slip'",
      "voided_by = 1, voided_at = now()",
    ]

    for name in entry_tables {
      for change in partial {
        expect refusal("update {name} set {change}").contains(failed_check)
      }

      expect refusal("update {name} set {voiding}") == ""
    }
  })
}

test "no cleanout is dated after it was recorded, and no other entry over a minute after" {
  with_server(() => {
    _ = farm_with_one_of_each()
    for lead in [0s, 1us, 60s, 60s + 1us] {
      (columns, values): (Sql, Sql) = ("recorded_by, recorded_at", "1, {hour(5) - lead}")
      inserts: List<Sql> = [
        """
          insert into treatment (cow_id, medicine, given_at, withheld_until, {columns})
          values (1, 'Garlic', {hour(5)}, {hour(6)}, {values})
          """,
        "insert into milking (cow_id, tank_id, at, {columns}) values (1, 1, {hour(5)}, {values})",
        """
          insert into transfer (from_tank_id, to_tank_id, at, {columns})
          values (1, 2, {hour(5)}, {values})
          """,
        "insert into cleanout (tank_id, at, {columns}) values (1, {hour(5)}, {values})",
        """
          insert into collection (tank_id, at, load, {columns})
          values (1, {hour(5)}, 'D1', {values})
          """,
      ]

      for i, insert in inserts {
        is_valid = lead <= if kinds[i] == "cleanouts" { 0s } else { 60s }
        refused = refusal(insert)
        expect if is_valid { refused == "" } else { refused.contains(failed_check) }
      }
    }
  })
}

// Takes a record's kind, subject, old name and new name.
fn with_record(values: Sql, statement: Sql) -> Sql {
  """
    with recorded as (
      insert into change (at, made_by, kind, subject_id, old_name, new_name)
      values (now(), 1, {values}))
    {statement}
    """
}

// Nothing refers to each table's last row, so it isn't a foreign key that protects it.
test "no account, cow or tank is deleted, and only an account's token changes" {
  with_server(() => {
    _ = (dairy.hire("milo", :milker), dairy.new_cow("A12"), dairy.new_tank("North"))
    names: List<Sql> = ["account", "cow", "tank"]
    for name in names {
      last: Sql = "(select max(id) from {name})"
      expect refusal("delete from {name} where id = {last}").contains("_is_kept")
    }

    changes: List<Sql> = ["id = 9", "name = 'mia'", "role = 'veterinarian'"]
    for change in changes {
      expect refusal("update account set {change} where id = 2").contains("only_changes_token")
    }

    revocation: Sql = "update account set token_hash = null where id = 2"
    expect refusal(with_record("'token_revoked', 2, null, null", revocation)) == ""
  })
}

test "the database refuses to alter or lose the record of a change" {
  with_server(() => {
    _ = dairy.hire("milo", :milker)
    expect refusal("update change set made_by = 2").contains("change_is_final")
    expect refusal("delete from change").contains("change_is_kept")
    expect refusal("truncate change").contains(stopped_truncate)
  })
}

// Has each change, its true record, and some records that are wrong in one way.
const recorded_changes: List<(Sql, Sql, List<Sql>)> = [
  (
    "insert into account (id, name, role) values (3, 'mia', 'milker')",
    "'account_added', 3, null, null",
    ["'account_added', 2, null, null", "'token_replaced', 3, null, null"],
  ),
  (
    "update account set token_hash = 'x' where id = 2",
    "'token_replaced', 2, null, null",
    ["'token_replaced', 1, null, null", "'token_revoked', 2, null, null"],
  ),
  (
    "update account set token_hash = null where id = 2",
    "'token_revoked', 2, null, null",
    ["'token_revoked', 1, null, null", "'token_replaced', 2, null, null"],
  ),
  (
    "update cow set tag = 'B'",
    "'cow_renamed', 1, 'A', 'B'",
    [
      "'cow_renamed', 2, 'A', 'B'",
      "'tank_renamed', 1, 'A', 'B'",
      "'cow_renamed', 1, 'C', 'B'",
      "'cow_renamed', 1, 'A', 'C'",
    ],
  ),
  (
    "update tank set name = 'B'",
    "'tank_renamed', 1, 'A', 'B'",
    [
      "'tank_renamed', 2, 'A', 'B'",
      "'cow_renamed', 1, 'A', 'B'",
      "'tank_renamed', 1, 'C', 'B'",
      "'tank_renamed', 1, 'A', 'C'",
    ],
  ),
]

test "the database refuses a change unless its true record is saved with it" {
  with_server(() => {
    _ = (dairy.hire("milo", :milker), dairy.new_cow("A"), dairy.new_tank("A"))
    for (change, record, wrong_records) in recorded_changes {
      expect refusal(with_record(record, "select 1")) == ""  // This one is saved too early.
      expect refusal(change).contains("_is_recorded")
      for wrong in wrong_records {
        expect refusal(with_record(wrong, change)).contains("_is_recorded")
      }

      expect refusal(with_record(record, change)) == ""
    }
  })
}
