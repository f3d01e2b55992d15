// A wall whose holds are one above another.
pub fn ladder(hold_count: Int) -> Wall {
  Wall { first_spots: List.filled_by(hold_count, i => Spot { x: 50, y: 120 - 10 * i }) }
}

fn Wall.after(self, hold: HoldNumber, to: Spot? = Spot { x: 5, y: 5 }) -> Wall {
  change = Change { hold, to, note: "", setter_id: "ann", at: Moment.epoch() }
  Wall { ..self, changes: @changes + [change] }
}

test "a hold is where its latest change put it, and earlier versions remember" {
  wall = ladder(3).after(2, to: Spot { x: 70, y: 90 }).after(4).after(2, to: none)
  expect wall.spot_in(0, 2) == Spot { x: 50, y: 110 }
  expect wall.spot_in(each(1, 2), 2) == Spot { x: 70, y: 90 }
  expect wall.spot(2) is none and wall.spot(3) == Spot { x: 50, y: 100 }
  expect wall.first_missing(1, [1, 2, 4]) == 4 and wall.first_missing(2, [1, 2, 4]) is none
}

test "a climb stops counting when a hold that it used moves, and only then" {
  wall = ladder(4).after(2)
  expect not wall.still_counts(0, [1, 2, 4])
  expect wall.still_counts(0, [1, 3, 4])
  expect wall.still_counts(1, [1, 2, 4])
  expect not wall.after(4).still_counts(1, [1, 2, 4])
}

test "turning a hold in place, or moving it back, doesn't spare a climb" {
  home = ladder(4).spot(2)
  expect not ladder(4).after(2, to: home).still_counts(0, [1, 2])
  expect not ladder(4).after(2).after(2, to: home).still_counts(0, [1, 2])
}

test "a wall continues another only if it keeps that one's holds and record" {
  wall = ladder(3).after(2)
  expect wall.continues(wall) and wall.after(1).continues(wall)
  expect not each(ladder(3), ladder(3).after(1), ladder(4).after(2)).continues(wall)
}

test "a hold that was added and then taken off keeps its number" {
  expect ladder(3).next_number() == 4
  expect ladder(3).after(4).after(4, to: none).next_number() == 5
  expect ladder(3).after(max_holds).next_number() is none
}
