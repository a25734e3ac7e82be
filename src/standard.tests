import keys
import server/scenarios
import ./scenes { enter, officer, test_keys, usual_standard, with_server }

with scenarios
with Keys, keys.KeyChecks = test_keys()

test "there's no standard until one is entered, and the next replaces it" {
  with_server(() => {
    expect officer().get("/standard").text_at("code") == "no_standard"
    enter("/standard", `{"sand_kg_per_bag":20,"bag_table":[{"wall_cm":90,"bags_per_metre":5}]}`)
    enter("/standard", usual_standard)
    expect officer().get("/standard").body == usual_standard
  })
}

test "a table is refused if a higher wall takes fewer bags, or its rows are out of order" {
  with_server(() => {
    for (good, bad) in [(":40", ":9"), (":50", ":25"), (":50", ":20")] {
      expect officer().put("/standard", usual_standard.replace(good, bad)).status() == 400
    }

    expect officer().put("/standard", `{"sand_kg_per_bag":15,"bag_table":[]}`).status() == 400
  })
}
