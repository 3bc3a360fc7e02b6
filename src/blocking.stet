// Whether a tank is blocked, and why. Nothing about that is stored. It's worked out from the
// entries each time, by when things happened, so the order in which they were entered can't matter.
import json { Json }
import sql { Row }
import server/db { Tx }
import server/http
import server/verbs { Verbs }
import ./access { Identity, Reader }
import ./tanks

pub fn add_routes(edit router: http.Router<Identity>) {
  router.query("GET /tanks/:id/status", show_status)
}

// A treatment, and the milkings in its period whose milk blocks the tank.
data Cause is Json, Row {
  cow_id: Int,
  cow_tag: Text,
  treatment_id: Int,
  medicine: Text,
  given_at: Moment,
  withheld_until: Moment,
  milking_ids: List<Int>,
}

data Status is Json { tank_id: Int, blocked: Bool, causes: List<Cause> }

fn show_status(_: Reader, edit tx: Tx, id: Int) -> Status {
  claim if succeeds { result.blocked == (result.causes.size > 0) }

  // The reply has all that the query found for this tank, and nothing else.
  claim if succeeds {
    result.tank_id == id
      and any find_causes(_, tank_id) returned found { tank_id == id and result.causes == found }
  }

  tanks.must_exist(edit tx, id)
  causes = find_causes(edit tx, id)
  Status { tank_id: id, blocked: not causes.is_empty(), causes }
}

// Follows the milk backward. A row of `span` says that all that entered a tank from `since` to
// `until`, both included, has reached the tank that was asked about. The first is that tank since
// its last cleanout. The latest transfers in a span each lead to two more: the source tank from its
// last cleanout to the transfer, and what's left of the span before the transfer. Taking only the
// latest keeps the work in proportion to the transfers, even if a tank is never cleaned, and
// `union` ends a circle of transfers at one moment.
//
// Entries at the same moment could have happened in any order, so this assumes the worst: a
// cleanout doesn't remove milk that enters or leaves at its own moment.
//
// `offset 0` makes Postgres join in the order that's written. Left to itself, it starts from every
// treatment that was ever given, even for a tank that was cleaned an hour ago.
fn find_causes(edit tx: Tx, tank_id: Int) -> List<Cause> {
  claim if succeeds {
    any Tx.all<Cause>(_, _) returned rows { result == rows }
  }

  // Postgres would spend half a second compiling this query, which usually runs in a few ms.
  _ = tx.one<Text>("select set_config('jit', 'off', true)")

  tx.all<Cause>("""
    with recursive span (tank_id, since, until) as (
      select {tank_id}::bigint, coalesce(max(cleanout.at), '-infinity'), 'infinity'::timestamptz
      from {access.standing_cleanouts()} where cleanout.tank_id = {tank_id}
      union
      select earlier.tank_id, earlier.since, earlier.until
      from span
      cross join lateral (
        select transfer.from_tank_id, transfer.at from {access.standing_transfers()}
        where transfer.to_tank_id = span.tank_id and transfer.at between span.since and span.until
        order by transfer.at desc fetch first 1 row with ties
      ) latest
      cross join lateral (
        select latest.from_tank_id, coalesce(max(cleanout.at), '-infinity'), latest.at
        from {access.standing_cleanouts()}
        where cleanout.tank_id = latest.from_tank_id and cleanout.at < latest.at
        union all
        select span.tank_id, span.since, latest.at - interval '1 microsecond'
      ) earlier (tank_id, since, until)
    ),
    reached as (
      select tank_id, since, max(until) as until from span group by tank_id, since
    )
    select cow.id as cow_id, cow.tag as cow_tag, treated.id as treatment_id, treated.medicine,
      treated.given_at, treated.withheld_until,
      array_agg(distinct milked.id order by milked.id) as milking_ids
    from reached
    cross join lateral (
      select milking.id, milking.cow_id, milking.at from {access.standing_milkings()}
      where milking.tank_id = reached.tank_id and milking.at between reached.since and reached.until
      offset 0
    ) milked
    cross join lateral (
      select treatment.id, treatment.medicine, treatment.given_at, treatment.withheld_until
      from {access.standing_treatments()}
      where treatment.cow_id = milked.cow_id
        and treatment.given_at <= milked.at and milked.at < treatment.withheld_until
      offset 0
    ) treated
    join {access.cows()} on cow.id = milked.cow_id
    group by cow.id, cow.tag, treated.id, treated.medicine, treated.given_at, treated.withheld_until
    order by cow.id, treated.id
    """)
}
