import ./samples { minute }

fn bags_at(bags: Amount, at: Int) -> Delivery { Delivery { at: minute(at), bags } }

test "work on a bag carries over, and the bag counts from the next whole minute" {
  deliveries = [bags_at(3, 10)]
  expect List.filled_by(7, i => placed_by(deliveries, 40, minute(9 + i))) == [0, 0, 0, 1, 2, 2, 3]
  expect placed_by(deliveries, 40, minute(15) - 1s) == 2
  expect finished_at(deliveries, 40, 3) == minute(15)
}

test "idle time isn't saved up" {
  deliveries = [bags_at(10, 100), bags_at(10, 0)]
  expect placed_by(deliveries, 60, minute(103)) == 13
  expect finished_at(deliveries, 60, 20) == minute(110)
}

test "two trucks at once don't make the crew faster" {
  expect finished_at([bags_at(10, 0), bags_at(10, 0)], 60, 20) == minute(20)
}

test "spare bags don't hold up the finish, and there's none if bags are missing or unneeded" {
  deliveries = [bags_at(10, 0), bags_at(10, 100)]
  expect finished_at(deliveries, none, 10) == minute(0)
  expect finished_at(deliveries, 60, 7) == minute(7)
  expect finished_at(deliveries, 60, each(-1, 0, 21)) is none
}

test "more bags have to come before a load that leaves the crew no time for them" {
  expect last_call([], none, 30, minute(100)) == minute(100)
  expect last_call([bags_at(20, 50)], 60, 30, minute(100)) == minute(70)
  expect last_call([bags_at(20, 51)], 60, 30, minute(100)) == minute(50)
}
