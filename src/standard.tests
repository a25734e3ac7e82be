import keys
import server/scenarios
import ./bodies { standard_body }
import ./scenes { enter, officer, test_keys, with_server }

with scenarios
with Keys, keys.KeyChecks = test_keys()

test "there's no standard until one is entered, and the next replaces it" {
  with_server(() => {
    expect officer().get("/standard").text_at("code") == "no_standard"
    enter("/standard", `{"sand_kg_per_bag":20,"bag_table":[{"wall_cm":90,"bags_per_metre":5}]}`)
    enter("/standard", standard_body())
    expect officer().get("/standard").body == standard_body()
  })
}

test "a table is refused if a higher wall takes fewer bags, or its rows are out of order" {
  with_server(() => {
    for second_row in [(50, 9), (25, 40), (20, 40)] {
      body = standard_body(bag_table: [(25, 10), second_row])
      expect officer().put("/standard", body).status() == 400
    }

    expect officer().put("/standard", standard_body(bag_table: [])).status() == 400
  })
}
