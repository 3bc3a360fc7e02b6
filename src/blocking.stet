// Whether a tank is blocked, and why. Nothing about that is stored. It's worked out from the
// entries each time, by when things happened, so the order in which they were entered can't matter.
import json { Json }
import sql { Row }
import server/db { Tx }
import server/http
import server/row_ids
import server/verbs { Verbs }
import ./access { Identity, Reader }
import ./outflows { Outflow }
import ./tanks

pub fn add_routes(edit router: http.Router<Identity>) {
  router.query("GET /tanks/:id/status", show_status)
}

// A treatment, and the milkings in its period whose milk blocks the tank, or is in the load.
pub data Cause is Json, Row {
  cow_id: Int,
  cow_tag: Text,
  treatment_id: Int,
  medicine: Text,
  given_at: Moment,
  withheld_until: Moment,
  milking_ids: List<Int>,
}

// A cow or a treatment is never deleted, so a retry may be shown these again.
pub Cause is row_ids.Searchable {
  skip cow_tag
  skip medicine
}

// The milk that's in a tank now, or that a transfer or a collection took from one.
pub type Milk = in_tank(id: Int) | taken_by(Outflow)

data Status is Json { tank_id: Int, blocked: Bool, causes: List<Cause> }

fn show_status(_: Reader, edit tx: Tx, id: Int) -> Status {
  claim if succeeds { result.blocked == (result.causes.size > 0) }

  // The reply has all that the query found for this tank, and nothing else.
  claim if succeeds {
    result.tank_id == id and any find_causes(_, milk) returned found {
      milk == :in_tank(id) and result.causes == found
    }
  }

  tanks.must_exist(edit tx, id)
  causes = find_causes(edit tx, :in_tank(id))
  Status { tank_id: id, blocked: not causes.is_empty(), causes }
}

// Finds the causes in some milk. flow.stet has the same rules, for every load at once.
//
// Follows the milk backward. A row of `span` says that all that entered a tank from `since` to
// `until`, both included, has reached the tank that was asked about. The first is that tank since
// its last cleanout. A transfer at the very end of a span leads to its source, from that tank's
// last cleanout to the transfer. A span also leads to a shorter one, which ends at its previous
// transfer. `union` drops the repeats, so the work is in proportion to the transfers, and a circle
// ends.
//
// Entries at the same moment could have happened in any order, so this assumes the worst: a
// cleanout doesn't remove milk that enters or leaves at its own moment. Nor does it stop a transfer
// that was already on record, though a fast clock may have dated that later.
//
// Few milkings are withheld, so it then starts from the treatments that weren't over by the first
// milking in any span, and keeps those of their milkings that fall in one. `offset 0` makes
// Postgres join in that order, and `between` on a tank's id keeps it from searching every tank's
// milkings.
pub fn find_causes(edit tx: Tx, milk: Milk) -> List<Cause> {
  claim if succeeds {
    any Tx.all<Cause>(_, _) returned rows { result == rows }
  }

  // Postgres would spend half a second compiling this query, which usually runs in a few ms.
  _ = tx.one<Text>("select set_config('jit', 'off', true)")

  (tank_id, at, on_record_since): (Int, Moment?, Moment?) = match milk {
    :in_tank(id) => (id, none, none)
    :taken_by(outflow) => (outflow.tank_id, outflow.at, outflow.on_record_since)
  }

  tx.all<Cause>("""
    with recursive span (tank_id, since, until) as (
      select {tank_id}::bigint, coalesce(max(cleanout.at), '-infinity'),
        least({at}, 'infinity'::timestamptz)
      from {access.standing_cleanouts()}
      where cleanout.tank_id = {tank_id}
        and cleanout.at < least({at}, {on_record_since}, 'infinity'::timestamptz)
      union
      select earlier.tank_id, earlier.since, earlier.until
      from span
      cross join lateral (
        select outflow.tank_id, coalesce(cleaned.at, '-infinity'), outflow.at
        from {outflows.of_transfers(access.standing_transfers())} outflow
        cross join lateral (
          select max(cleanout.at) as at from {access.standing_cleanouts()}
          where cleanout.tank_id = outflow.tank_id
            and cleanout.at < least(outflow.at, outflow.on_record_since)
        ) cleaned
        where outflow.to_tank_id = span.tank_id and outflow.at = span.until
        union all (
          select span.tank_id, span.since, transfer.at from {access.standing_transfers()}
          where transfer.to_tank_id = span.tank_id
            and span.since <= transfer.at and transfer.at < span.until
          order by transfer.at desc limit 1
        )
      ) earlier (tank_id, since, until)
    ),
    reached as (
      select tank_id, range_agg(tstzrange(since, until, '[]')) as times from span group by tank_id
    ),
    earliest as (
      select min(first.at) as at from reached
      cross join lateral (
        select milking.at from {access.standing_milkings()}
        where milking.tank_id between reached.tank_id and reached.tank_id
          and milking.at >= lower(reached.times)
        order by milking.tank_id, milking.at limit 1
      ) first
    )
    select cow.id as cow_id, cow.tag as cow_tag, treated.id as treatment_id, treated.medicine,
      treated.given_at, treated.withheld_until,
      array_agg(milked.id order by milked.id) as milking_ids
    from earliest
    cross join lateral (
      select treatment.* from {access.standing_treatments()}
      where treatment.withheld_until > earliest.at
      offset 0
    ) treated
    cross join lateral (
      select milking.id, milking.tank_id, milking.at from {access.standing_milkings()}
      where milking.cow_id = treated.cow_id
        and greatest(treated.given_at, earliest.at) <= milking.at
        and milking.at < treated.withheld_until
      offset 0
    ) milked
    join reached on reached.tank_id = milked.tank_id and reached.times @> milked.at
    join {access.cows()} on cow.id = treated.cow_id
    group by cow.id, cow.tag, treated.id, treated.medicine, treated.given_at, treated.withheld_until
    order by cow.id, treated.id
    """)
}
