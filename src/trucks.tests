import keys
import server/scenarios
import ./scenes { enter, officer, test_keys, usual_truck, with_server }

with scenarios
with Keys, keys.KeyChecks = test_keys()

test "a truck needs a depot, and can be changed and deleted" {
  with_server(() => {
    expect officer().put("/trucks/daf", usual_truck).text_at("code") == "unknown_depot"
    for depot in ["tiel", "ochten"] { enter("/depots/{depot}", `{"fill_bags_per_hour":0}`) }
    enter("/trucks/daf", usual_truck)

    fields = `"depot":"ochten","capacity_bags":7,"load_minutes":8,"unload_minutes":9`
    enter("/trucks/daf", "\{{fields}}")
    expect officer().get("/trucks").body == `[{"name":"daf",` + fields + "}]"
    expect officer().delete("/trucks/daf").status() == 204
  })
}
