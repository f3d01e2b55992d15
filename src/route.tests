import ../share/sequences { HoldNumber }
import ./plan { straight_up }
import ./wall { Change, ladder }

// Its plan is holds 1 to 8, of which 4, 5 and 6 are hard. Hold 9 is a spare.
pub fn sample_route() -> Route {
  Route {
    name: "Slab",
    grade: "",
    color: :blue,
    setter_id: "bo",
    wall: ladder(9),
    plan: straight_up,
  }
}

pub fn climbed(sequence: Sequence, version: Version = 0, tester_id: Str = "cy") -> Attempt {
  Attempt { tester_id, sequence, version, comment: "", at: Moment.epoch() }
}

pub fn with_moved(take route: Route, hold: HoldNumber) -> Route {
  change = Change { hold, to: route.wall.spot(1), note: "", setter_id: "bo", at: Moment.epoch() }
  Route { ..route, wall: Wall { ..route.wall, changes: route.wall.changes + [change] } }
}

pub fn with_allowed(route: Route, sequence: Sequence) -> Route {
  answer = Answer { method: route.method_of(sequence), verdict: :allowed, setter_id: "bo" }
  route.with_answer(answer)
}

test "attempts are one method only if they have the same holds in the same order" {
  log = [
    climbed([1, 2, 3]),
    climbed([1, 3, 2]),
    climbed([1, 2, 3], tester_id: "di"),
    climbed([1, 2]),
  ]
  expect sample_route().sequences(log) == [[1, 2, 3], [1, 3, 2], [1, 2]]
  expect sample_route().sequences([]).is_empty()
}

test "a shortcut raises one alert, however often it's repeated, and none once it's answered" {
  log = [climbed([1, 9, 8]), climbed([1, 2, 3]), climbed([1, 9, 8], tester_id: "di")]
  expect sample_route().alerts(log) == [[1, 9, 8]]
  expect with_allowed(sample_route(), [1, 9, 8]).alerts(log).is_empty()
}

test "moving a hold ends the methods that used it, and leaves the others" {
  log = [climbed([1, 9, 8]), climbed([1, 3, 8])]
  expect with_moved(sample_route(), 9).alerts(log) == [[1, 3, 8]]
}

test "an answer lasts until one of the shortcut's own holds moves" {
  answered = with_allowed(sample_route(), [1, 9, 8])
  log = [climbed([1, 9, 8]), climbed([1, 9, 8], version: 1)]
  expect with_moved(answered, 4).alerts(log).is_empty()
  expect with_moved(answered, 9).alerts(log) == [[1, 9, 8]]
}
