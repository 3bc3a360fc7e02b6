import keys
import server/scenarios
import ./access { Role }
import ./dairy { causes_of, fake_keys, farm_with_one_of_each, hire, new_tank, with_server }

with scenarios, Keys, KeyChecks = fake_keys()

test "a collection needs a known tank, and a docket of 1 to 200 characters, which others may share" {
  with_server(() => {
    (collector, tank) = (hire("cleo", :collector), new_tank("Silo"))
    expect dairy.collect(collector, 99, at: 0).status() == 404
    for load in ["", " ", "é".repeat(201)] {
      expect dairy.collect(collector, tank, at: 0, load: load).status() == 400
    }

    for load in ["D1", "D1", "é".repeat(200)] {
      expect dairy.collect(collector, tank, at: 0, load: load).text_at("load") == load
    }
  })
}

test "only a collector records a collection" {
  with_server(() => {
    tank = new_tank("Silo")
    for role in Role.all {
      status = dairy.collect(hire(role.name, role), tank, at: 0).status()
      expect status == if role == :collector { 201 } else { 403 }
    }
  })
}

test "a blocked tank's collection is recorded once however often it's retried, and clears nothing" {
  with_server(() => {
    collector = farm_with_one_of_each().keeper_of("collections").with_header("idempotency-key", "k")
    (first, retry) = (dairy.collect(collector, 2, at: 5), dairy.collect(collector, 2, at: 5))
    expect first.status() == 201 and retry.status() == 201 and retry.body == first.body
    expect collector.get("/collections").int_at("items.size") == 2 and causes_of(2) == [1]
  })
}
