// The tables.
import sql
import server/db
import server/db_rules
import server/idempotency_sql
import ./labels { label_key }

pub type Migrations {}

// At startup the server runs any of these that it hasn't run before. To change a table, add a step
// at the end, and never edit one that has run.
pub Migrations is db.Schema {
  steps = [
    // Another app has another id, so neither starts on the other's database.
    db.app_id("db26c100672207e3"),
    idempotency_sql.create_table,
    db.step(
      "create_account",
      """
        create table account (
          id bigserial primary key,
          name text not null,
          role text not null,
          token_hash bytea unique);
        insert into account (name, role) values ('admin', 'manager')
        """,
    ),
    db.step(
      "create_cow_and_tank",
      """
        create table cow (
          id bigserial primary key,
          tag text not null,
          tag_key text not null unique);
        create table tank (
          id bigserial primary key,
          name text not null,
          name_key text not null unique)
        """,
    ),
    db.step(
      "create_treatment",
      """
        create table treatment (
          id bigserial primary key,
          cow_id bigint not null references cow,
          medicine text not null,
          given_at timestamptz not null,
          withheld_until timestamptz not null check (withheld_until >= given_at),
          recorded_by bigint not null references account,
          recorded_at timestamptz not null check (recorded_at >= given_at));
        create index treatment_by_cow on treatment (cow_id, withheld_until)
        """,
    ),
    db.step(
      "create_milking",
      """
        create table milking (
          id bigserial primary key,
          cow_id bigint not null references cow,
          tank_id bigint not null references tank,
          at timestamptz not null,
          recorded_by bigint not null references account,
          recorded_at timestamptz not null check (recorded_at >= at));
        create index milking_by_tank on milking (tank_id, at)
        """,
    ),
    db.step(
      "create_cleanout",
      """
        create table cleanout (
          id bigserial primary key,
          tank_id bigint not null references tank,
          at timestamptz not null,
          recorded_by bigint not null references account,
          recorded_at timestamptz not null check (recorded_at >= at));
        create index cleanout_by_tank on cleanout (tank_id, at)
        """,
    ),
    db.step(
      "create_transfer",
      """
        create table transfer (
          id bigserial primary key,
          from_tank_id bigint not null references tank,
          to_tank_id bigint not null references tank check (to_tank_id <> from_tank_id),
          at timestamptz not null,
          recorded_by bigint not null references account,
          recorded_at timestamptz not null check (recorded_at >= at));
        create index transfer_by_destination on transfer (to_tank_id, at)
        """,
    ),
    db.step(
      "add_voiding",
      """
        alter table treatment
          add voided_by bigint references account, add voided_at timestamptz, add void_reason text,
          add check (num_nulls(voided_by, voided_at, void_reason) in (0, 3));
        alter table milking
          add voided_by bigint references account, add voided_at timestamptz, add void_reason text,
          add check (num_nulls(voided_by, voided_at, void_reason) in (0, 3));
        alter table transfer
          add voided_by bigint references account, add voided_at timestamptz, add void_reason text,
          add check (num_nulls(voided_by, voided_at, void_reason) in (0, 3));
        alter table cleanout
          add voided_by bigint references account, add voided_at timestamptz, add void_reason text,
          add check (num_nulls(voided_by, voided_at, void_reason) in (0, 3))
        """,
    ),
    db_rules.on_update(
      "treatment_is_only_voided",
      "treatment",
      """
        old.voided_at is null and
        (new.id, new.cow_id, new.medicine, new.given_at, new.withheld_until,
            new.recorded_by, new.recorded_at) =
        (old.id, old.cow_id, old.medicine, old.given_at, old.withheld_until,
            old.recorded_by, old.recorded_at)
        """,
    ),
    db_rules.on_delete("treatment_is_kept", "treatment", "false"),
    db_rules.on_update(
      "milking_is_only_voided",
      "milking",
      """
        old.voided_at is null and
        (new.id, new.cow_id, new.tank_id, new.at, new.recorded_by, new.recorded_at) =
        (old.id, old.cow_id, old.tank_id, old.at, old.recorded_by, old.recorded_at)
        """,
    ),
    db_rules.on_delete("milking_is_kept", "milking", "false"),
    db_rules.on_update(
      "transfer_is_only_voided",
      "transfer",
      """
        old.voided_at is null and
        (new.id, new.from_tank_id, new.to_tank_id, new.at, new.recorded_by, new.recorded_at) =
        (old.id, old.from_tank_id, old.to_tank_id, old.at, old.recorded_by, old.recorded_at)
        """,
    ),
    db_rules.on_delete("transfer_is_kept", "transfer", "false"),
    db_rules.on_update(
      "cleanout_is_only_voided",
      "cleanout",
      """
        old.voided_at is null and
        (new.id, new.tank_id, new.at, new.recorded_by, new.recorded_at) =
        (old.id, old.tank_id, old.at, old.recorded_by, old.recorded_at)
        """,
    ),
    db_rules.on_delete("cleanout_is_kept", "cleanout", "false"),
    // Transfers and cleanouts have no index by time alone. They're few enough to sort, and Postgres
    // would use one for a tank's status, and read every other tank's rows at each step of a chain.
    db.step(
      "index_lists",
      """
        create index treatment_by_time on treatment (given_at, id);
        create index milking_by_time on milking (at, id);
        create index milking_by_cow on milking (cow_id, at);
        create index transfer_by_source on transfer (from_tank_id, at)
        """,
    ),
    // An entry only has an account's id, so a new name or role would rewrite who made it. Older
    // builds keep these rules too.
    db_rules.on_update(
      "account_only_changes_token",
      "account",
      "(new.id, new.name, new.role) = (old.id, old.name, old.role)",
    ).ignorable(),
    db_rules.on_delete("account_is_kept", "account", "false").ignorable(),
    db_rules.on_delete("cow_is_kept", "cow", "false").ignorable(),
    db_rules.on_delete("tank_is_kept", "tank", "false").ignorable(),
    db.step("index_period_ends", "create index treatment_by_end on treatment (withheld_until)")
      .ignorable(),
    // An older build would accept a token that was once issued for account 1.
    db.step("admin_token_only", "select 1 as admin_token_only").block_rollback(),
    // The stored rows have passed a stricter check, so `not valid` saves reading them again.
    db.step(
      "treatment_allows_fast_clock",
      """
        alter table treatment drop constraint treatment_check1,
          add constraint treatment_check1 check (given_at <= recorded_at + interval '60s') not valid
        """,
    ),
    db.step(
      "milking_allows_fast_clock",
      """
        alter table milking drop constraint milking_check,
          add constraint milking_check check (at <= recorded_at + interval '60s') not valid
        """,
    ),
    db.step(
      "transfer_allows_fast_clock",
      """
        alter table transfer drop constraint transfer_check1,
          add constraint transfer_check1 check (at <= recorded_at + interval '60s') not valid
        """,
    ),
    db.step(
      "create_change",
      """
        create table change (
          id bigserial primary key,
          at timestamptz not null,
          made_by bigint not null references account,
          kind text not null,
          subject_id bigint not null,
          old_name text,
          new_name text);
        create index change_by_subject on change (subject_id)
        """,
    ),
    db_rules.on_update("change_is_final", "change", "false"),
    db_rules.on_delete("change_is_kept", "change", "false"),
    // A change needs a record from its own transaction, so that an earlier one can't stand for it.
    // A row's xmin is the transaction that wrote it. A savepoint has its own.
    db_rules.on_insert(
      "new_account_is_recorded",
      "account",
      """
        exists (select 1 from change join account on account.id = change.subject_id
          where account.id = new.id and change.xmin = account.xmin
            and change.kind = 'account_added')
        """,
    ),
    db_rules.on_update(
      "token_change_is_recorded",
      "account",
      """
        exists (select 1 from change join account on account.id = change.subject_id
          where account.id = new.id and change.xmin = account.xmin
            and change.kind =
              case when new.token_hash is null then 'token_revoked' else 'token_replaced' end)
        """,
    ),
    db_rules.on_update(
      "cow_rename_is_recorded",
      "cow",
      """
        exists (select 1 from change join cow on cow.id = change.subject_id
          where cow.id = new.id and change.xmin = cow.xmin
            and change.kind = 'cow_renamed'
            and change.old_name = old.tag and change.new_name = new.tag)
        """,
    ),
    db_rules.on_update(
      "tank_rename_is_recorded",
      "tank",
      """
        exists (select 1 from change join tank on tank.id = change.subject_id
          where tank.id = new.id and change.xmin = tank.xmin
            and change.kind = 'tank_renamed'
            and change.old_name = old.name and change.new_name = new.name)
        """,
    ),
    db.step(
      "create_collection",
      """
        create table collection (
          id bigserial primary key,
          tank_id bigint not null references tank,
          at timestamptz not null,
          load text not null,
          recorded_by bigint not null references account,
          recorded_at timestamptz not null check (at <= recorded_at + interval '60s'),
          voided_by bigint references account,
          voided_at timestamptz,
          void_reason text,
          check (num_nulls(voided_by, voided_at, void_reason) in (0, 3)));
        create index collection_by_time on collection (at, id);
        create index collection_by_tank on collection (tank_id, at)
        """,
    ),
    db_rules.on_update(
      "collection_is_only_voided",
      "collection",
      """
        old.voided_at is null and
        (new.id, new.tank_id, new.at, new.load, new.recorded_by, new.recorded_at) =
        (old.id, old.tank_id, old.at, old.load, old.recorded_by, old.recorded_at)
        """,
    ),
    db_rules.on_delete("collection_is_kept", "collection", "false"),
    db.step(
      "create_notice",
      """
        create table notice (
          id bigserial primary key,
          collection_id bigint not null references collection,
          treatment_ids bigint[] not null,
          told text not null,
          recorded_by bigint not null references account,
          recorded_at timestamptz not null,
          voided_by bigint references account,
          voided_at timestamptz,
          void_reason text,
          check (num_nulls(voided_by, voided_at, void_reason) in (0, 3)));
        create index notice_by_collection on notice (collection_id)
        """,
    ),
    db_rules.on_update(
      "notice_is_only_voided",
      "notice",
      """
        old.voided_at is null and
        (new.id, new.collection_id, new.treatment_ids, new.told, new.recorded_by, new.recorded_at) =
        (old.id, old.collection_id, old.treatment_ids, old.told, old.recorded_by, old.recorded_at)
        """,
    ),
    db_rules.on_delete("notice_is_kept", "notice", "false"),
    // Only a correction has `on_record_since`. If it's null, the entry counts from `recorded_at`.
    db.step("add_transfer_on_record_since", "alter table transfer add on_record_since timestamptz"),
    db_rules.on_update(
      "transfer_is_only_voided_2",
      "transfer",
      """
        old.voided_at is null and
        (new.id, new.from_tank_id, new.to_tank_id, new.at, new.recorded_by, new.recorded_at) =
        (old.id, old.from_tank_id, old.to_tank_id, old.at, old.recorded_by, old.recorded_at) and
        new.on_record_since is not distinct from old.on_record_since
        """,
    ),
    db_rules.drop("transfer_is_only_voided"),
    db.step(
      "add_collection_on_record_since",
      "alter table collection add on_record_since timestamptz",
    ),
    db_rules.on_update(
      "collection_is_only_voided_2",
      "collection",
      """
        old.voided_at is null and
        (new.id, new.tank_id, new.at, new.load, new.recorded_by, new.recorded_at) =
        (old.id, old.tank_id, old.at, old.load, old.recorded_by, old.recorded_at) and
        new.on_record_since is not distinct from old.on_record_since
        """,
    ),
    db_rules.drop("collection_is_only_voided"),
    // A build that doesn't know `on_record_since` would call a blocked tank clear.
    db.step("refuse_older_builds", "select 1 as refuse_older_builds").block_rollback(),
    db.step(
      "create_label_key_of",
      "create function label_key_of(name_key text) returns text immutable return {label_key}",
    ),
    // Filling in the key isn't a rename, so the rule that would ask for a record is off meanwhile.
    db.step(
      "add_cow_label_key",
      """
        alter table cow add label_key text;
        alter table cow disable trigger user;
        update cow set label_key = label_key_of(tag_key);
        alter table cow enable trigger user;
        create index cow_by_label on cow (label_key, id);
        create function set_cow_label_key() returns trigger language plpgsql
          as 'begin new.label_key = label_key_of(new.tag_key); return new; end';
        create trigger set_label_key before insert or update on cow
          for each row execute function set_cow_label_key()
        """,
    ),
    db.step(
      "add_tank_label_key",
      """
        alter table tank add label_key text;
        alter table tank disable trigger user;
        update tank set label_key = label_key_of(name_key);
        alter table tank enable trigger user;
        create index tank_by_label on tank (label_key, id);
        create function set_tank_label_key() returns trigger language plpgsql
          as 'begin new.label_key = label_key_of(new.name_key); return new; end';
        create trigger set_label_key before insert or update on tank
          for each row execute function set_tank_label_key()
        """,
    ),
    // These can't be unique indexes, since older rows that match each other have to stay.
    db_rules.on_insert(
      "new_cow_matches_no_other",
      "cow",
      "not exists (select 1 from cow where cow.label_key = new.label_key and cow.id <> new.id)",
      message: labels.tag_is_taken,
    ),
    db_rules.on_update(
      "renamed_cow_matches_no_other",
      "cow",
      "not exists (select 1 from cow where cow.label_key = new.label_key and cow.id <> new.id)",
      message: labels.tag_is_taken,
    ),
    db_rules.on_insert(
      "new_tank_matches_no_other",
      "tank",
      "not exists (select 1 from tank where tank.label_key = new.label_key and tank.id <> new.id)",
      message: labels.name_is_taken,
    ),
    // Its `block_rollback` has nothing to do with tanks. This was a version's last step, which
    // every earlier version lacks, so it keeps all of them from starting. Each new version needs
    // one too.
    db_rules.on_update(
      "renamed_tank_matches_no_other",
      "tank",
      "not exists (select 1 from tank where tank.label_key = new.label_key and tank.id <> new.id)",
      message: labels.name_is_taken,
    ).block_rollback(),
  ]
}
