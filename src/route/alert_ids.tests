import ../plan { straight_up }

test "edits keep no more than 2,000 counts, and never forget one for a bypass that's still there" {
  log = [climbed([1, 2, 3, 5, 7, 8])]
  extra = each(0, 1)
  gone = Map.of(List.filled_by(1_998 + extra, i => "{i}"), name => (name, 1))
  edited =
    Route { ..sample_route(), renewals: gone }.with_plan(Plan { ..straight_up, required: [4] }, log)
  expect edited.renewals.get("4 by 3 5") == 1
  expect edited.renewals.size == if extra == 0 { 2_000 } else { 1 }
}
