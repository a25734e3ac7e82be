import keys
import server/scenarios
import ./scenes { enter, enter_district, officer, test_keys, usual_route, with_server }

with scenarios
with Keys, keys.KeyChecks = test_keys()

test "a route keeps its legs in order, and its roads can't be deleted" {
  with_server(() => {
    enter_district()
    enter("/roads/veer", `{"gauge":"waal","height_cm":200}`)
    legs = `[{"road":"veer","minutes":9},{"road":"kade","minutes":3}]`
    enter("/routes/low", `{"depot":"tiel","site":"km-12","legs":` + legs + "}")
    expect officer().get("/routes").json_at("0.legs") == legs

    expect officer().delete("/roads/veer").status() == 409
    expect officer().delete("/routes/low").status() == 204
    expect officer().delete("/roads/veer").status() == 204
  })
}

test "a route needs a known depot, a known site and at least one known road" {
  with_server(() => {
    enter_district()
    for (name, kind) in [("tiel", "depot"), ("km-12", "site"), ("kade", "road")] {
      reply = officer().put("/routes/low", usual_route.replace(name, "typo"))
      expect reply.text_at("code") == "unknown_{kind}"
    }

    expect officer().put("/routes/low", `{"depot":"tiel","site":"km-12","legs":[]}`).status() == 400
  })
}
