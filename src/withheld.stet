// The cows to keep out of the tank. Nothing about that is stored, so a late, corrected or voided
// treatment counts at once.
import json { Json }
import sql { Row }
import server/db { Page }
import server/http
import server/verbs { Verbs }
import ./access { Identity, Reader }
import ./inputs { Paging }

pub fn add_routes(edit router: http.Router<Identity>) {
  router.read("GET /withheld", list_withheld)
}

// The treatment is her latest. `withheld_until` is the end of her last period, which may be an
// earlier treatment's, since a new one never shortens her wait.
data WithheldCow is Json, Row {
  cow_id: Int,
  cow_tag: Text,
  treatment_id: Int,
  medicine: Text,
  given_at: Moment,
  withheld_until: Moment,
}

// A period of 0 hours withholds nothing, though a fast clock can put its end ahead of now.
// `offset 0` makes Postgres sort a cow's own treatments, and not search the whole herd's by time.
fn list_withheld(_: Reader, paging: Paging) -> Page<WithheldCow> {
  rows: sql.Rows<WithheldCow> = """
    select waiting.cow_id, cow.tag as cow_tag, latest.id as treatment_id, latest.medicine,
      latest.given_at, waiting.withheld_until
    from (
      select treatment.cow_id, max(treatment.withheld_until) as withheld_until
      from {access.standing_treatments()}
      where treatment.withheld_until > {Clock.now()}
        and treatment.withheld_until > treatment.given_at
      group by treatment.cow_id
    ) waiting
    join {access.cows()} on cow.id = waiting.cow_id
    cross join lateral (
      select hers.* from (
        select treatment.id, treatment.medicine, treatment.given_at
        from {access.standing_treatments()} where treatment.cow_id = waiting.cow_id
        offset 0
      ) hers
      order by hers.given_at desc, hers.id desc limit 1
    ) latest
    """
  db.page<WithheldCow>(rows, "cow_id", paging.page())
}
