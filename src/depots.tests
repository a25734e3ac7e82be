import keys
import server/scenarios
import ./scenes { enter, officer, test_keys, with_server }

with scenarios
with Keys, keys.KeyChecks = test_keys()

test "a depot is added, changed and deleted" {
  with_server(() => {
    enter("/depots/tiel", `{"fill_bags_per_hour":600}`)
    enter("/depots/tiel", `{"fill_bags_per_hour":900}`)
    expect officer().put("/depots/tiel", `{"fill_bags_per_hour":-1}`).status() == 400
    expect officer().put("/depots/Tiel", `{"fill_bags_per_hour":1}`).status() == 404
    expect officer().get("/depots").int_at("size") == 1
    expect officer().get("/depots").int_at("0.fill_bags_per_hour") == 900

    expect officer().delete("/depots/tiel").status() == 204
    expect officer().delete("/depots/tiel").status() == 404
  })
}
