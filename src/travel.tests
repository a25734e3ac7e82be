import ./samples { minute }

const two_legs: Legs = [Leg { road: "near", minutes: 10 }, Leg { road: "far", minutes: 30 }]

fn closing_at(near: Int, far: Int) -> OpenRoads {
  Map.of_pairs([("near", minute(near)), ("far", minute(far))])
}

test "a round trip is loading, driving, unloading and driving back" {
  truck = Truck { name: "daf", depot: "tiel", capacity_bags: 1, load_minutes: 7, unload_minutes: 5 }
  expect timetable(truck, drive_time(two_legs), minute(1)) == Timetable {
    loads_at: minute(1),
    departs_at: minute(8),
    arrives_at: minute(48),
    unloaded_at: minute(53),
    back_at: minute(93),
  }
}

test "the road by the depot has to stay open until the truck is home" {
  expect last_start_back(closing_at(100, 100), two_legs, minute(0)) == minute(60)
}

test "the road by the site may close behind the truck" {
  expect last_start_back(closing_at(500, 100), two_legs, minute(0)) == minute(70)
}

test "a route is no use if one road is closed, or closes too soon" {
  expect last_start_back(Map.of_pairs([("far", minute(500))]), two_legs, minute(0)) is none
  expect last_start_back(closing_at(100, 100), two_legs, minute(60)) is none
}
