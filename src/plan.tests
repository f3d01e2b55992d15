// Holds 1 to 8 in order, of which 4, 5 and 6 are hard.
pub const straight_up = Plan { sequence: [1, 2, 3, 4, 5, 6, 7, 8], required: [6, 4, 5] }

test "a shortcut names just the required holds that were skipped, in the plan's order" {
  expect straight_up.skipped([1, 2, 3, 7, 8]) == [4, 5, 6]
  expect straight_up.skipped([1, 5, 9, 8]) == [4, 6]
}

test "leaving out easy holds, or taking the hard ones in another order, isn't a shortcut" {
  expect straight_up.skipped([1, 4, 5, 6, 8]).is_empty()
  expect straight_up.skipped([1, 2, 3, 6, 5, 4, 7, 8]).is_empty()
}

test "someone who falls has skipped only what they got past" {
  expect straight_up.skipped([1, 2, 3]).is_empty()
  expect straight_up.skipped([1, 2, 3, 9]).is_empty()
  expect straight_up.skipped([1, 2, 3, 5]) == [4]
  expect straight_up.skipped([1, 2, 7, 2]) == [4, 5, 6]
}

test "a hold that the plan comes back to is named once, and doesn't put the climber further on" {
  detour = Plan { sequence: [1, 2, 3, 2, 3, 4], required: [3] }
  expect detour.skipped([1, 2, 4]) == [3]
  expect detour.skipped([1, 2]).is_empty()
  expect Plan { sequence: [1, 4, 3, 4], required: [3] }.skipped([1, 4]) == [3]
}
