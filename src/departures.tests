import ./plan { straight_up }

fn described(plan: Plan, used: Sequence) -> Text {
  steps = compare(plan, used)
  steps
    .map(step => if step.kind == :as_planned {
      "{step.hold}"
    } else {
      "{step.hold}:{step.kind.name}"
    })
    .join(" ")
}

expect described(straight_up, straight_up.sequence) == "1 2 3 4 5 6 7 8"

expect described(straight_up, [1, 3, 9, 6, 7, 8])
  == "1 2:left_out 3 4:skipped 5:skipped 9:added 6 7 8"

expect described(straight_up, [1, 6, 2, 3, 4, 5, 7, 8]) == "1 6:reordered 2 3 4 5 7 8"
expect described(straight_up, [1, 2, 3, 4, 5, 6, 7, 1, 8]) == "1 2 3 4 5 6 7 1:repeated 8"

expect described(straight_up, [1, 2, 3, 4, 5, 6, 9])
  == "1 2 3 4 5 6 9:added 7:not_reached 8:not_reached"

expect described(Plan { sequence: [1, 2, 3, 2, 4], required: [3] }, [1, 2, 3, 4])
  == "1 2 3 2:not_repeated 4"

expect departs_after(straight_up, [1, 3, 2, 4]) == 1
expect departs_after(straight_up, [2, 3]) == 0
expect departs_after(straight_up, [1, 2, 3]) is none
expect departs_after(straight_up, [1, 2, 3, 4, 5, 6, 7, 8, 9]) == 8

// So few holds make repeats and overlaps likely.
type FewHolds = Int where 1 <= it <= 6

test "the steps spell out the climb, and mark just the holds that an alert names" (
  planned: List<FewHolds>,
  climbed: List<FewHolds>,
  hard: FewHolds,
  start: FewHolds,
) {
  sequence = Sequence.of([hard] + planned.map(hold => HoldNumber(hold))) else return
  used = Sequence.of([start] + climbed.map(hold => HoldNumber(hold))) else return
  plan = Plan { sequence: sequence.reversed(), required: sequence.filter(hold => hold <= hard) }
  steps = compare(plan, used)
  expect steps.filter(step => step.kind.is_used).map(step => step.hold) == used
  marked = steps.filter(step => step.kind == :skipped).map(step => step.hold)
  expect Set.of(marked) == Set.of(plan.skipped(used))
  expect steps.all(step => step.kind == :as_planned) == (used == plan.sequence)
}

// The most holds that two sequences can have lined up with each other.
fn most_in_common(first: [HoldNumber], second: [HoldNumber]) -> Int {
  if first.is_empty() or second.is_empty() { return 0 }
  if first[0] == second[0] { return 1 + most_in_common(first[1..], second[1..]) }
  max(most_in_common(first[1..], second), most_in_common(first, second[1..]))
}

type ShortSequence = List<FewHolds> where 1 <= it.size <= 8

// The claims would let every hold be drawn as out of order, or a skipped one be drawn anywhere.
test "as many holds as can be are lined up, and the plan's keep its order" (
  planned: ShortSequence,
  climbed: ShortSequence,
) {
  sequence: Sequence = planned.map(hold => HoldNumber(hold))
  used: Sequence = climbed.map(hold => HoldNumber(hold))
  steps = compare(Plan { sequence, required: [sequence[0]] }, used)
  expect steps.count(step => step.kind == :as_planned) == most_in_common(sequence, used)
  passed = steps.filter(step => step.kind is :as_planned | :skipped | :left_out | :not_repeated)
  expect most_in_common(passed.map(step => step.hold), sequence) == passed.size
  expect steps.sorted_by(step => step.kind == :not_reached) == steps
}
