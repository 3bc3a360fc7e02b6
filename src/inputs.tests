import keys
import server/scenarios
import ./dairy { admin, fake_keys, farm_with_one_of_each, new_cow, with_server }

with scenarios, Keys, KeyChecks = fake_keys()

test "a filter that's empty or unknown is ignored, and one that matches nothing lists nothing" {
  with_server(() => {
    _ = (farm_with_one_of_each(), new_cow("B7"))
    for path in ["/cows?tag=", "/cows?color=red"] {
      expect admin().get(path).json_at("items") == `[{"id":1,"tag":"A12"},{"id":2,"tag":"B7"}]`
    }

    for path in ["/cows?tag=C3", "/milkings?cow_id=99"] {
      listed = admin().get(path)
      expect listed.status() == 200 and listed.json_at("items") == "[]"
    }
  })
}

test "a list refuses a limit that isn't 1 to 100, and a cursor that it didn't give" {
  with_server(() => {
    for path in ["/cows", "/recalls"] {
      for query in ["limit=0", "limit=101", "after=x"] {
        expect admin().get("{path}?{query}").status() == 400
      }
    }
  })
}
