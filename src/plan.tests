// Holds 1 to 8 in order, of which 4, 5 and 6 are hard.
pub const straight_up = Plan { sequence: [1, 2, 3, 4, 5, 6, 7, 8], required: [6, 4, 5] }

test "a shortcut names just the required holds that were skipped, in the plan's order" {
  expect straight_up.skipped([1, 2, 3, 7, 8]) == [4, 5, 6]
  expect straight_up.skipped([1, 5, 9, 8]) == [4, 6]
}

test "leaving out easy holds, or taking the hard ones in another order, isn't a shortcut" {
  expect straight_up.skipped([1, 4, 5, 6, 8]).is_empty()
  expect straight_up.skipped([1, 2, 3, 6, 5, 4, 7, 8]).is_empty()
}

test "someone who falls has skipped only what they got past" {
  expect straight_up.skipped([1, 2, 3]).is_empty()
  expect straight_up.skipped([1, 2, 3, 9]).is_empty()
  expect straight_up.skipped([1, 2, 3, 5]) == [4]
  expect straight_up.skipped([1, 2, 7, 2]) == [4, 5, 6]
}

test "a hold that the plan comes back to is named once, and doesn't put the climber further on" {
  detour = Plan { sequence: [1, 2, 3, 2, 3, 4], required: [3] }
  expect detour.skipped([1, 2, 4]) == [3]
  expect detour.skipped([1, 2]).is_empty()
  expect Plan { sequence: [1, 4, 3, 4], required: [3] }.skipped([1, 4]) == [3]
}

fn Plan.by(self, used: Sequence) -> List<HoldNumber> { @bypass_of(used)?.crossing else [] }

test "shortcuts that differ only outside their crossing are one bypass" {
  used: Sequence = each([1, 2, 3, 9, 7, 8], [1, 3, 9, 7, 8], [1, 2, 3, 9, 7], [3, 9, 7, 2, 8])
  expect straight_up.bypass_of(used) == Bypass { crossing: [3, 9, 7], skipped: [4, 5, 6] }
  expect straight_up.bypass_of([1, 4, 5, 6, 8]) is none and straight_up.bypass_of([1, 9]) is none
}

test "a crossing runs from the nearest hold below the skipped ones to the first above them" {
  expect straight_up.by([1, 2, 3, 7, 8]) == [3, 7]
  expect straight_up.by([1, 2, 3, 9, 8]) == [3, 9, 8]
  expect straight_up.by([1, 2, 3, 5, 7, 8]) == [3, 5, 7]
  expect straight_up.by([1, 3, 2, 8, 3, 7]) == [2, 8]
  expect straight_up.by([1, 3, 4, 6, 7, 8]) == [4, 6]
}

test "a crossing takes in the holds outside the plan that come straight before it" {
  expect straight_up.by([1, 2, 9, 3, 7, 8]) == [9, 3, 7]
  expect straight_up.by([1, 9, 2, 10, 9, 3, 7]) == [10, 9, 3, 7]
  expect straight_up.by([9, 1, 8]) == [9, 1, 8]
}

test "a crossing runs to the climb's own ends if no hold is below or above the skipped ones" {
  expect straight_up.by([7, 8]) == [7]
  expect straight_up.by([5, 9, 7, 1, 8]) == [5, 9, 7]

  // A hold's place is where the plan first comes to it, so this top isn't above hold 3.
  expect Plan { sequence: [1, 2, 3, 1], required: [3] }.by([1, 2, 9, 1]) == [2, 9, 1]
  expect Plan { sequence: [1, 2, 3, 2, 4], required: [3] }.by([1, 2, 4]) == [2, 4]
}
