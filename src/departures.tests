import ./plan { straight_up }

fn described(plan: Plan, used: Sequence) -> Text {
  steps = compare(plan, used)
  steps
    .map(step => if step.kind == :as_planned {
      "{step.hold}"
    } else {
      "{step.hold}:{step.kind.name}"
    })
    .join(" ")
}

expect described(straight_up, straight_up.sequence) == "1 2 3 4 5 6 7 8"

expect described(straight_up, [1, 3, 9, 6, 7, 8])
  == "1 2:left_out 3 4:skipped 5:skipped 9:added 6 7 8"

expect described(straight_up, [1, 6, 2, 3, 4, 5, 7, 8]) == "1 6:reordered 2 3 4 5 7 8"
expect described(straight_up, [1, 2, 3, 4, 5, 6, 7, 1, 8]) == "1 2 3 4 5 6 7 1:repeated 8"

expect described(straight_up, [1, 2, 3, 4, 5, 6, 9])
  == "1 2 3 4 5 6 9:added 7:not_reached 8:not_reached"

expect described(Plan { sequence: [1, 2, 3, 2, 4], required: [3] }, [1, 2, 3, 4])
  == "1 2 3 2:not_repeated 4"

expect departs_after(straight_up, [1, 3, 2, 4]) == 1
expect departs_after(straight_up, [2, 3]) == 0
expect departs_after(straight_up, [1, 2, 3]) is none
expect departs_after(straight_up, [1, 2, 3, 4, 5, 6, 7, 8, 9]) == 8

// So few holds make repeats and overlaps likely.
type FewHolds = Int where 1 <= it <= 6

test "the steps spell out the climb, and mark just the holds that an alert names" (
  planned: List<FewHolds>,
  climbed: List<FewHolds>,
  hard: FewHolds,
  start: FewHolds,
) {
  sequence = Sequence.of([hard] + planned.map(hold => HoldNumber(hold))) else return
  used = Sequence.of([start] + climbed.map(hold => HoldNumber(hold))) else return
  plan = Plan { sequence: sequence.reversed(), required: sequence.filter(hold => hold <= hard) }
  steps = compare(plan, used)
  expect steps.filter(step => step.kind.is_used).map(step => step.hold) == used
  marked = steps.filter(step => step.kind == :skipped).map(step => step.hold)
  expect Set.of(marked) == Set.of(plan.skipped(used))
  expect steps.all(step => step.kind == :as_planned) == (used == plan.sequence)
}
