import bytes
import codec
import server/private_rows { Private }
import ./plan { straight_up }
import ./wall { Change, ladder }

// Its plan is holds 1 to 8, of which 4, 5 and 6 are hard. Hold 9 is a spare.
pub fn sample_route() -> Route {
  Route {
    name: "Slab",
    grade: "",
    color: :blue,
    setter_id: "bo",
    wall: ladder(9),
    plan: straight_up,
  }
}

pub fn climbed(sequence: Sequence, version: Version = 0, tester_id: Str = "cy") -> Attempt {
  Attempt { tester_id, sequence, version, comment: "", at: Moment.epoch() }
}

pub fn with_moved(take route: Route, hold: HoldNumber) -> Route {
  change = Change { hold, to: route.wall.spot(1), note: "", setter_id: "bo", at: Moment.epoch() }
  Route { ..route, wall: Wall { ..route.wall, changes: route.wall.changes + [change] } }
}

pub fn with_verdict(route: Route, sequence: Sequence, verdict: Verdict, setter_id: Str) -> Route {
  bypass = route.plan.bypass_of(sequence) else panic("it isn't a shortcut")
  route.with_answer(bypass, [sequence], verdict, setter_id)
}

// The crossing of each alert.
fn Route.alerted(self, log: [Attempt]) -> List<List<HoldNumber>> {
  @alerts(log).map((bypass, _) => bypass.crossing)
}

pub fn with_allowed(route: Route, sequence: Sequence) -> Route {
  with_verdict(route, sequence, :allowed, "bo")
}

test "attempts are one method only if they have the same holds in the same order" {
  log = [
    climbed([1, 2, 3]),
    climbed([1, 3, 2]),
    climbed([1, 2, 3], tester_id: "di"),
    climbed([1, 2]),
  ]
  expect sample_route().sequences(log) == [[1, 2, 3], [1, 3, 2], [1, 2]]
  expect sample_route().sequences([]).is_empty()
}

test "a shortcut raises one alert, however often it's repeated, and none once it's answered" {
  log = [climbed([1, 9, 8]), climbed([1, 2, 3]), climbed([1, 9, 8], tester_id: "di")]
  expect sample_route().alerted(log) == [[1, 9, 8]]
  expect with_allowed(sample_route(), [1, 9, 8]).alerts(log).is_empty()
}

test "edits keep no more than 2,000 counts, and never forget one for a bypass that's still there" {
  log = [climbed([1, 2, 3, 5, 7, 8])]
  extra = each(0, 1)
  gone = Map.of(List.filled_by(1_998 + extra, i => "{i}"), name => (name, 1))
  edited =
    Route { ..sample_route(), renewals: gone }.with_plan(Plan { ..straight_up, required: [4] }, log)
  expect edited.renewals.get("4 by 3 5") == 1
  expect edited.renewals.size == if extra == 0 { 2_000 } else { 1 }
}

test "moving a hold ends the methods that used it, and leaves the others" {
  log = [climbed([1, 9, 8]), climbed([1, 3, 8])]
  expect with_moved(sample_route(), 9).alerted(log) == [[3, 8]]
}

test "an answer lasts until one of the holds of its crossing moves" {
  answered = with_allowed(sample_route(), [1, 9, 8])
  log = [climbed([1, 9, 8]), climbed([1, 9, 8], version: 1)]
  expect with_moved(answered, 4).alerts(log).is_empty()
  expect with_moved(answered, 9).alerted(log) == [[1, 9, 8]]
}

// Each bypass that has an answer, and what that is.
fn Route.decisions(self) -> List<Text> {
  @standing_answers().map((bypass, answer) => {
    way: Text = "{sequences.write(bypass.skipped)} by {sequences.write(bypass.crossing)}"
    "{way}: {answer.verdict.name} by {answer.setter_id}"
  })
}

fn Route.with_hard(self, required: List<HoldNumber>) -> Route {
  @with_plan(Plan { ..@plan, required }, [])
}

test "an answer ends for good with the crossing that it was given for, wherever it has gone" {
  marked = with_verdict(sample_route(), [1, 3, 9, 7, 8], :to_fix, "cy").with_hard([2])
  expect with_moved(marked, 8).decisions() == ["2 by 1 3: to_fix by cy"]
  expect with_moved(marked, 9).decisions() == []
  expect with_moved(marked, 9).with_hard([4, 5, 6]).decisions() == []
}

test "an answer doesn't apply in a crossing that has changed since, but does again in its own" {
  marked = with_verdict(sample_route(), [1, 3, 9, 7, 8], :to_fix, "cy")
  moved = with_moved(marked, 1).with_hard([2])
  expect moved.decisions() == [] and moved.to_fix() == []
  expect moved.with_hard([4, 5, 6]).decisions() == ["4 5 6 by 3 9 7: to_fix by cy"]
}

test "where answers meet, a mark to fix wins, and the latest that wins gives the name" {
  (first, second) = (each(Verdict.to_fix, Verdict.allowed), each(Verdict.to_fix, Verdict.allowed))
  apart = with_verdict(sample_route().with_hard([4, 6]), [1, 3, 5, 7, 8], first, "ann")
  met = with_verdict(apart, [1, 3, 5, 6, 8], second, "cy").with_hard([4])
  expect met.decisions() == match (first, second) {
    (:to_fix, :allowed) => ["4 by 3 5: to_fix by ann"]
    else => ["4 by 3 5: {second.name} by cy"]
  }
}

test "answering again replaces the answer of a method that has no attempt left" {
  marked = with_verdict(sample_route().with_hard([4]), [1, 3, 5, 6, 8], :to_fix, "cy")
  allowed = with_verdict(marked, [1, 3, 5, 7, 8], :allowed, "ann")
  expect allowed.decisions() == ["4 by 3 5: allowed by ann"]

  // The new answer follows both, and the one that now skips hold 6 too isn't covered.
  expect allowed.with_hard([4, 6]).decisions() == ["4 by 3 5: allowed by ann"]
}

// A row as the first release wrote it. The hard section was 4, 5 and 6 when Bo allowed 1 2 3 5 7 8
// and 1 6 8, and Cy marked 1 9 8 to fix. Then it was changed to 6.
const first_release_row = """
  827559b3b9876c28df30265fd970ae84338a72d2a303755cae84d68b82ab1c2bd3004601020305070842626fc087c382
  ab1c2bd3004301060842626fc087c382ab1c2bd30043010908426379c0e04144536c6162c0367782ac022bd341064801
  0203040506070842626f82d11563eca9028badf8b2183218781832186e183218641832185a1832185018321846183218
  3c18321832183218286040446f70656e
  """

fn read_route(row: [u8]) -> Route {
  stored = bytes.read_row<Private<Route>>(row) else panic("the row can't be read")
  stored.read(private_rows.read_as("open")) else panic("it's another competition's")
}

fn read_hex(row: Str) -> Route {
  read_route(codec.from_hex(row.replace("\n", "")) else panic("not hex"))
}

fn saved_and_read(route: Route) -> Route {
  var row = List<u8>()
  bytes.write_row(Private("open", route), edit row)
  read_route(row)
}

test "an allowance from the first release is for the holds that it skips at the upgrade, if any" {
  route = read_hex(first_release_row)
  expect Route { ..route, answers: [], plan: straight_up } == sample_route()
  expect route.answers.map(it => (it.skipped, it.verdict, it.setter_id))
    == [([6], :allowed, "bo"), ([], :allowed, "bo"), ([6], :to_fix, "cy")]
  log = [climbed([1, 2, 3, 5, 7, 8]), climbed([1, 6, 8]), climbed([1, 9, 8])]
  expect route.alerts(log).is_empty()

  // It's only upgraded once, so a restart after an edit doesn't stretch an allowance.
  edited = route.with_plan(Plan { ..route.plan, required: [4, 6] }, log)
  expect saved_and_read(edited) == edited
  expect edited.alerted(log) == [[3, 5, 7], [1, 6]]
}

// A row as the last release without bypasses wrote it. Cy marked 1 3 7 8 to fix, and then Ann
// allowed 1 2 3 9 7 8 and 1 2 3 7 8. An edit, since undone, had stopped the last from applying.
const second_release_row = """
  827559b3b98900006c28df30d935265fd970ae84338a72d202a304755cae84d68b99cb82ab1c2bd30044010307084263
  79c0e0414304050682ab1c2bd3004601020309070843616e6ec087c34304050682ab1c2bd30045010203070843616e6e
  c087c34304050644536c61626282ab1c2bd30045010203070801c0367782ac022bd34306040548010203040506070842
  626f82d11563eca9028badf8b2183218781832186e183218641832185a18321850183218461832183c18321832183218
  286040446f70656e
  """

test "an answer from before bypasses covers its whole bypass, until any of its own holds changes" {
  route = read_hex(second_release_row)
  expect Route { ..route, answers: [] } == sample_route() and saved_and_read(route) == route
  log = [
    climbed([1, 2, 3, 9, 7, 8]),
    climbed([1, 3, 9, 7, 8]),
    climbed([1, 2, 3, 7, 8]),
    climbed([1, 3, 7, 8]),
  ]
  expect route.alerts(log).is_empty()
  expect route.decisions() == ["4 5 6 by 3 7: to_fix by cy", "4 5 6 by 3 9 7: allowed by ann"]

  moved = with_moved(route, 2)
  expect moved.alerted(log) == [[3, 9, 7]] and moved.alerts(log).values() == [[[1, 3, 9, 7, 8]]]
  expect moved.decisions() == ["4 5 6 by 3 7: to_fix by cy"]
}
