import bytes
import server/private_rows { Private }
import ../plan { straight_up }

// A row as the first release wrote it. The hard section was 4, 5 and 6 when Bo allowed 1 2 3 5 7 8
// and 1 6 8, and Cy marked 1 9 8 to fix. Then it was changed to 6.
const first_release_row = """
  827559b3b9876c28df30265fd970ae84338a72d2a303755cae84d68b82ab1c2bd3004601020305070842626fc087c382
  ab1c2bd3004301060842626fc087c382ab1c2bd30043010908426379c0e04144536c6162c0367782ac022bd341064801
  0203040506070842626f82d11563eca9028badf8b2183218781832186e183218641832185a1832185018321846183218
  3c18321832183218286040446f70656e
  """

fn read_route(row: [u8]) -> Route {
  stored = bytes.read_row<Private<Route>>(row) else panic("the row can't be read")
  stored.read(private_rows.read_as("open")) else panic("it's another competition's")
}

fn read_hex(row: Str) -> Route {
  read_route(codec.from_hex(row.replace("\n", "")) else panic("not hex"))
}

fn saved_and_read(route: Route) -> Route {
  var row = List<u8>()
  bytes.write_row(Private("open", route), edit row)
  read_route(row)
}

test "an allowance from the first release is for the holds that it skips at the upgrade, if any" {
  route = read_hex(first_release_row)
  expect Route { ..route, answers: [], plan: straight_up } == sample_route()
  expect route.answers.map(it => (it.skipped, it.verdict, it.setter_id))
    == [([6], :allowed, "bo"), ([], :allowed, "bo"), ([6], :to_fix, "cy")]
  log = [climbed([1, 2, 3, 5, 7, 8]), climbed([1, 6, 8]), climbed([1, 9, 8])]
  expect route.alerts(log).is_empty()

  // It's only upgraded once, so a restart after an edit doesn't stretch an allowance.
  edited = route.with_plan(Plan { ..route.plan, required: [4, 6] }, log)
  expect saved_and_read(edited) == edited
  expect edited.alerted(log) == [[3, 5, 7], [1, 6]]
}

// A row as the last release without bypasses wrote it. Cy marked 1 3 7 8 to fix, and then Ann
// allowed 1 2 3 9 7 8 and 1 2 3 7 8. An edit, since undone, had stopped the last from applying.
const second_release_row = """
  827559b3b98900006c28df30d935265fd970ae84338a72d202a304755cae84d68b99cb82ab1c2bd30044010307084263
  79c0e0414304050682ab1c2bd3004601020309070843616e6ec087c34304050682ab1c2bd30045010203070843616e6e
  c087c34304050644536c61626282ab1c2bd30045010203070801c0367782ac022bd34306040548010203040506070842
  626f82d11563eca9028badf8b2183218781832186e183218641832185a18321850183218461832183c18321832183218
  286040446f70656e
  """

test "an answer from before bypasses covers its whole bypass, until any of its own holds changes" {
  route = read_hex(second_release_row)
  expect Route { ..route, answers: [] } == sample_route() and saved_and_read(route) == route
  log = [
    climbed([1, 2, 3, 9, 7, 8]),
    climbed([1, 3, 9, 7, 8]),
    climbed([1, 2, 3, 7, 8]),
    climbed([1, 3, 7, 8]),
  ]
  expect route.alerts(log).is_empty()
  expect route.decisions() == ["4 5 6 by 3 7: to_fix by cy", "4 5 6 by 3 9 7: allowed by ann"]

  moved = with_moved(route, 2)
  expect moved.alerted(log) == [[3, 9, 7]] and moved.alerts(log).values() == [[[1, 3, 9, 7, 8]]]
  expect moved.decisions() == ["4 5 6 by 3 7: to_fix by cy"]
}
