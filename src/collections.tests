import keys
import server/scenarios
import ./access { Role }
import ./dairy {
  causes_of, fake_keys, farm_with_one_of_each, hire, new_tank, open_farm, with_server,
}

with scenarios, Keys, KeyChecks = fake_keys()

test "a collection needs a known tank, and a docket of 1 to 200 characters, which others may share" {
  with_server(() => {
    (farm, tank) = (open_farm(), new_tank("Silo"))
    expect farm.collect(99, at: 0).status() == 404
    for load in ["", " ", "é".repeat(201)] {
      expect farm.collect(tank, at: 0, load: load).status() == 400
    }

    for load in ["D1", "D1", "é".repeat(200)] {
      expect farm.collect(tank, at: 0, load: load).text_at("load") == load
    }
  })
}

test "only a collector records a collection" {
  with_server(() => {
    body = dairy.collection(new_tank("Silo"), at: 0).finish()
    for role in Role.all {
      status = hire(role.name, role).post("/collections", body).status()
      expect status == if role == :collector { 201 } else { 403 }
    }
  })
}

test "a blocked tank's collection is recorded once however often it's retried, and clears nothing" {
  with_server(() => {
    var farm = farm_with_one_of_each()
    farm.collector = farm.collector.with_header("idempotency-key", "k")
    (first, retry) = (farm.collect(2, at: 5), farm.collect(2, at: 5))
    expect first.status() == 201 and retry.status() == 201 and retry.body == first.body
    expect farm.collector.get("/collections").int_at("items.size") == 2 and causes_of(2) == [1]
  })
}
