import bytes
import codec
import server/private_rows { Private }
import ./plan { straight_up }
import ./wall { Change, ladder }

// Its plan is holds 1 to 8, of which 4, 5 and 6 are hard. Hold 9 is a spare.
pub fn sample_route() -> Route {
  Route {
    name: "Slab",
    grade: "",
    color: :blue,
    setter_id: "bo",
    wall: ladder(9),
    plan: straight_up,
  }
}

pub fn climbed(sequence: Sequence, version: Version = 0, tester_id: Str = "cy") -> Attempt {
  Attempt { tester_id, sequence, version, comment: "", at: Moment.epoch() }
}

pub fn with_moved(take route: Route, hold: HoldNumber) -> Route {
  change = Change { hold, to: route.wall.spot(1), note: "", setter_id: "bo", at: Moment.epoch() }
  Route { ..route, wall: Wall { ..route.wall, changes: route.wall.changes + [change] } }
}

pub fn with_verdict(route: Route, sequence: Sequence, verdict: Verdict, setter_id: Str) -> Route {
  skipped = route.plan.skipped(sequence)
  route.with_answer(Answer { method: route.method_of(sequence), skipped, verdict, setter_id })
}

// The crossing of each alert.
fn Route.alerted(self, log: [Attempt]) -> List<List<HoldNumber>> {
  @alerts(log).map((bypass, _) => bypass.crossing)
}

pub fn with_allowed(route: Route, sequence: Sequence) -> Route {
  with_verdict(route, sequence, :allowed, "bo")
}

test "attempts are one method only if they have the same holds in the same order" {
  log = [
    climbed([1, 2, 3]),
    climbed([1, 3, 2]),
    climbed([1, 2, 3], tester_id: "di"),
    climbed([1, 2]),
  ]
  expect sample_route().sequences(log) == [[1, 2, 3], [1, 3, 2], [1, 2]]
  expect sample_route().sequences([]).is_empty()
}

test "a shortcut raises one alert, however often it's repeated, and none once it's answered" {
  log = [climbed([1, 9, 8]), climbed([1, 2, 3]), climbed([1, 9, 8], tester_id: "di")]
  expect sample_route().alerted(log) == [[1, 9, 8]]
  expect with_allowed(sample_route(), [1, 9, 8]).alerts(log).is_empty()
}

test "edits keep no more than 2,000 counts, and never forget one for a bypass that's still there" {
  log = [climbed([1, 2, 3, 5, 7, 8])]
  extra = each(0, 1)
  gone = Map.of(List.filled_by(1_998 + extra, i => "{i}"), name => (name, 1))
  edited =
    Route { ..sample_route(), renewals: gone }.with_plan(Plan { ..straight_up, required: [4] }, log)
  expect edited.renewals.get("4 by 3 5") == 1
  expect edited.renewals.size == if extra == 0 { 2_000 } else { 1 }
}

test "moving a hold ends the methods that used it, and leaves the others" {
  log = [climbed([1, 9, 8]), climbed([1, 3, 8])]
  expect with_moved(sample_route(), 9).alerted(log) == [[3, 8]]
}

test "an answer lasts until one of the shortcut's own holds moves" {
  answered = with_allowed(sample_route(), [1, 9, 8])
  log = [climbed([1, 9, 8]), climbed([1, 9, 8], version: 1)]
  expect with_moved(answered, 4).alerts(log).is_empty()
  expect with_moved(answered, 9).alerted(log) == [[1, 9, 8]]
}

// A row as the first release wrote it. The hard section was 4, 5 and 6 when Bo allowed 1 2 3 5 7 8
// and 1 6 8, and Cy marked 1 9 8 to fix. Then it was changed to 6.
const first_release_row = """
  827559b3b9876c28df30265fd970ae84338a72d2a303755cae84d68b82ab1c2bd3004601020305070842626fc087c382
  ab1c2bd3004301060842626fc087c382ab1c2bd30043010908426379c0e04144536c6162c0367782ac022bd341064801
  0203040506070842626f82d11563eca9028badf8b2183218781832186e183218641832185a1832185018321846183218
  3c18321832183218286040446f70656e
  """

fn read_route(row: [u8]) -> Route {
  stored = bytes.read_row<Private<Route>>(row) else panic("the row can't be read")
  stored.read(private_rows.read_as("open")) else panic("it's another competition's")
}

fn saved_and_read(route: Route) -> Route {
  var row = List<u8>()
  bytes.write_row(Private("open", route), edit row)
  read_route(row)
}

test "an allowance from the first release is for the holds that it skips at the upgrade, if any" {
  route = read_route(codec.from_hex(first_release_row.replace("\n", "")) else panic("not hex"))
  expect Route { ..route, answers: [], plan: straight_up } == sample_route()
  expect route.answers.map(it => (it.skipped, it.verdict, it.setter_id))
    == [([6], :allowed, "bo"), ([], :allowed, "bo"), ([6], :to_fix, "cy")]
  log = [climbed([1, 2, 3, 5, 7, 8]), climbed([1, 6, 8]), climbed([1, 9, 8])]
  expect route.alerts(log).is_empty()

  // It's only upgraded once, so a restart after an edit doesn't stretch an allowance.
  edited = route.with_plan(Plan { ..route.plan, required: [4, 6] }, log)
  expect saved_and_read(edited) == edited
  expect edited.alerted(log) == [[3, 5, 7], [1, 6]]
}
