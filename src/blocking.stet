// Whether a tank is blocked, and why. Nothing about that is stored. It's worked out from the
// entries each time, by when things happened, so the order in which they were entered can't matter.
import json { Json }
import sql { Row }
import server/db { Tx }
import server/http { SignedIn }
import server/verbs { Verbs }
import ./access
import ./tanks

pub fn add_routes(edit router: http.Router<Text>) {
  router.query("GET /tanks/:id/status", show_status)
}

// A treatment, and the milkings in its period whose milk blocks the tank.
data Cause is Json, Row {
  cow_id: Int,
  cow_tag: Text,
  treatment_id: Int,
  medicine: Text,
  given_at: Moment,
  withheld_until: Moment,
  milking_ids: List<Int>,
}

data Status is Json { tank_id: Int, blocked: Bool, causes: List<Cause> }

fn show_status(_: SignedIn<Text>, edit tx: Tx, id: Int) -> Status {
  claim if succeeds { result.blocked == (result.causes.size > 0) }

  tanks.must_exist(edit tx, id)
  causes = find_causes(edit tx, id)
  Status { tank_id: id, blocked: not causes.is_empty(), causes }
}

fn find_causes(edit tx: Tx, tank_id: Int) -> List<Cause> {
  tx.all<Cause>("""
    select cow.id as cow_id, cow.tag as cow_tag, treatment.id as treatment_id, treatment.medicine,
      treatment.given_at, treatment.withheld_until,
      array_agg(milking.id order by milking.id) as milking_ids
    from {access.milkings()}
    join {access.treatments()} on treatment.cow_id = milking.cow_id
      and treatment.given_at <= milking.at and milking.at < treatment.withheld_until
    join {access.cows()} on cow.id = milking.cow_id
    where milking.tank_id = {tank_id} and milking.at >= (
      select coalesce(max(cleanout.at), '-infinity') from {access.cleanouts()}
      where cleanout.tank_id = {tank_id})
    group by cow.id, cow.tag, treatment.id, treatment.medicine, treatment.given_at,
      treatment.withheld_until
    order by cow.id, treatment.id
    """)
}
