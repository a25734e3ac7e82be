import keys
import server/scenarios
import ./scenes {
  enter, enter_district, enter_road, hourly_forecast, officer, t_plus, test_keys, with_server,
}

with scenarios
with Keys, keys.KeyChecks = test_keys()

test "a road needs a gauge, and can be changed and deleted" {
  with_server(() => {
    body = `{"gauge":"waal","height_cm":200}`
    expect officer().put("/roads/kade", body).text_at("code") == "unknown_gauge"

    enter("/gauges/waal", hourly_forecast([100]))
    enter("/roads/kade", body)
    enter("/roads/kade", `{"gauge":"waal","height_cm":190}`)
    expect officer().get("/roads").body
      == `[{"name":"kade","gauge":"waal","height_cm":190,"closes_at":null}]`
    expect officer().delete("/roads/kade").status() == 204
  })
}

fn shown_closes_at() -> Moment? {
  json.decode<Moment?>(officer().get("/roads").json_at("0.closes_at"))
}

fn closing_at(value: Str) -> Text { `{"gauge":"waal","height_cm":200,"closes_at":` + value + `}` }

test "a road's closes_at outlasts a new forecast, and a PUT replaces it" {
  with_server(() => {
    enter_district()
    expect shown_closes_at() is none
    for closes in [some(-60), none, some(120)] {
      enter_road("kade", closes)
      expect shown_closes_at() == closes.map(minutes => t_plus(minutes))
    }

    enter("/gauges/waal", hourly_forecast([100, 340]))
    expect shown_closes_at() == t_plus(120)
    enter("/roads/kade", `{"gauge":"waal","height_cm":250}`)
    expect shown_closes_at() is none

    enter("/roads/kade", closing_at(`"2027-03-01T12:01:00+01:00"`))
    expect shown_closes_at() == t_plus(120)
  })
}

test "a closes_at that isn't a whole minute is refused, and changes nothing" {
  with_server(() => {
    enter_district()
    enter_road("kade", closes: 120)
    before = officer().get("/roads").body
    for value in [
      `"soon"`,
      `120`,
      `""`,
      `"2027-03-01T11:01:30Z"`,
      `"2027-03-01T11:01:00.000001Z"`,
      `"2027-03-01T11:01:00"`,
      `"1953-02-01T03:00:30Z"`,
    ] {
      expect officer().put("/roads/kade", closing_at(value)).status() == 400
      expect officer().get("/roads").body == before
    }
  })
}
