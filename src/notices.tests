import keys
import tasks
import server/scenarios { anonymous }
import server/test_db
import ./access { Role }
import ./dairy {
  admin, fake_keys, farm_with_one_of_each, hire, notify, recall_of, strike_out, with_server,
}

with scenarios, Keys, KeyChecks = fake_keys()

test "a notice is kept as it was sent, once however often it's retried, and isn't a change" {
  with_server(() => {
    (farm, manager) = (farm_with_one_of_each(), hire("max", :manager))
    _ = farm.treat(1, at: 0, hours: 5)
    changes = manager.get("/changes").body

    client = manager.with_header("idempotency-key", "k")
    sent = notify(client, 1, [2, 1])
    expect sent.status() == 201 and sent.is_time_near("recorded_at", 0s)
    expect sent.body
      == `{"id":1,"collection_id":1,"treatment_ids":[2,1],"told":"Creamery intake",`
        + `"recorded_by":5,"recorded_at":`
        + sent.json_at("recorded_at")
        + `}`

    expect notify(client, 1, [2, 1]).body == sent.body
    expect farm.milker.get("/collections/1").json_at("notices") == "[{sent.body}]"
    expect recall_of(1) == "notified"

    _ = strike_out(manager, "/notices/1")
    expect manager.get("/changes").body == changes
  })
}

test "any manager voids a notice, which stops counting and stays on record" {
  with_server(() => {
    (_, manager) = (farm_with_one_of_each(), hire("max", :manager))
    _ = notify(admin(), 1, [1])
    expect manager.post("/notices/1/void", `{"reason":" "}`).status() == 400
    expect strike_out(manager, "/notices/2").status() == 404
    expect strike_out(manager, "/notices/1").status() == 204 and recall_of(1) == "open"

    shown = manager.get("/collections/1")
    expect shown.int_at("notices.0.recorded_by") == 1 and shown.int_at("notices.0.voided_by") == 5
    expect shown.text_at("notices.0.void_reason") == "a slip"
    expect shown.is_time_near("notices.0.voided_at", 0s)
  })
}

test "only a manager records or voids a notice" {
  with_server(() => {
    _ = (farm_with_one_of_each(), notify(admin(), 1, [1]))
    expect notify(anonymous(), 1, [1]).status() == 401
    for role in Role.all {
      client = hire(role.name, role)
      statuses = [notify(client, 1, [1]).status(), strike_out(client, "/notices/1").status()]
      expect statuses == if role == :manager { [201, 204] } else { [403, 403] }
    }
  })
}

test "a notice has to say whom, and name only the causes of a standing collection, each once" {
  with_server(() => {
    farm = farm_with_one_of_each()
    _ = (farm.treat(1, at: 2, hours: 5), farm.collect(1, at: 4))

    expect notify(admin(), 1, []).status() == 400 and notify(admin(), 1, [1, 1]).status() == 400
    for told in [" ", "é".repeat(201)] {
      expect admin().post("/notices", dairy.notice(1, [1], told).finish()).status() == 400
    }

    expect notify(admin(), 99, [1]).status() == 404
    for other in [2, 99] { expect notify(admin(), 1, [1, other]).status() == 409 }
    expect notify(admin(), 2, [1]).status() == 409

    _ = strike_out(farm.collector, "/collections/1")
    expect notify(admin(), 1, [1]).status() == 409
    expect test_db.rows("select * from notice").is_empty()
  })
}

test "notices that are sent at once all count, and don't cover a treatment that races them" {
  set_time_limit(5m)
  with_server(() => {
    (farm, manager) = (farm_with_one_of_each(), hire("max", :manager))
    _ = farm.treat(1, at: 0, hours: 5)
    statuses = simulate(only: [], () => tasks.map_index(3, i => match i {
      0 => notify(admin(), 1, [1]).status()
      1 => notify(manager, 1, [2]).status()
      else => farm.treat(1, at: 0, hours: 6).status()
    }))

    expect statuses == [201, 201, 201] and recall_of(1) == "open"
    _ = strike_out(farm.vet, "/treatments/3")
    expect recall_of(1) == "notified"
  })
}
