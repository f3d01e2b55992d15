import ./plan { straight_up }
import ./wall { Change, ladder }

// Its plan is holds 1 to 8, of which 4, 5 and 6 are hard. Hold 9 is a spare.
pub fn sample_route() -> Route {
  Route {
    name: "Slab",
    grade: "",
    color: :blue,
    setter_id: "bo",
    wall: ladder(9),
    plan: straight_up,
  }
}

pub fn climbed(sequence: Sequence, version: Version = 0, tester_id: Str = "cy") -> Attempt {
  Attempt { tester_id, sequence, version, comment: "", at: Moment.epoch() }
}

pub fn with_moved(take route: Route, hold: HoldNumber) -> Route {
  change = Change { hold, to: route.wall.spot(1), note: "", setter_id: "bo", at: Moment.epoch() }
  Route { ..route, wall: Wall { ..route.wall, changes: route.wall.changes + [change] } }
}

pub fn with_verdict(route: Route, sequence: Sequence, verdict: Verdict, setter_id: Str) -> Route {
  bypass = route.plan.bypass_of(sequence) else panic("it isn't a shortcut")
  route.with_answer(bypass, [sequence], verdict, setter_id)
}

pub fn with_allowed(route: Route, sequence: Sequence) -> Route {
  with_verdict(route, sequence, :allowed, "bo")
}

// The crossing of each alert.
fn Route.alerted(self, log: [Attempt]) -> List<List<HoldNumber>> {
  @alerts(log).map((bypass, _) => bypass.crossing)
}

// Each bypass that has an answer, and what that is.
fn Route.decisions(self) -> List<Text> {
  @standing_answers().map((bypass, answer) => {
    way: Text = "{sequences.write(bypass.skipped)} by {sequences.write(bypass.crossing)}"
    "{way}: {answer.verdict.name} by {answer.setter_id}"
  })
}

test "attempts are one method only if they have the same holds in the same order" {
  log = [
    climbed([1, 2, 3]),
    climbed([1, 3, 2]),
    climbed([1, 2, 3], tester_id: "di"),
    climbed([1, 2]),
  ]
  expect sample_route().sequences(log) == [[1, 2, 3], [1, 3, 2], [1, 2]]
  expect sample_route().sequences([]).is_empty()
}
