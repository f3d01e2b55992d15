// A route's holds on a sheet of plywood, with the plan and one method drawn between them.
import ../../share/colors { Color }
import ../../share/sequences { HoldNumber }
import ../../share/spots { PlacedHold, Spot, wall_height, wall_width }

// What's drawn over the holds.
pub data Marks {
  start: HoldNumber? = none,
  top: HoldNumber? = none,
  plan: List<HoldNumber> = [],
  required: List<HoldNumber> = [],
  climbed: List<HoldNumber> = [],
  skipped: List<HoldNumber> = [],
  chosen: HoldNumber? = none,
}

// With more holds than this, they're drawn smaller.
const roomy_hold_count = 24

pub view WallDrawing(
  holds: [PlacedHold],
  color: Color,
  marks: Marks,
  is_tappable: Bool = false,
  on.tap_hold: HoldNumber,
  on.tap_wall: Spot,
) {
  <div
    class="wall holds-{color.name}"
    class.crowded={holds.size > roomy_hold_count}
    class.tappable={is_tappable}
    role="group"
    aria-label="The wall"
  >
    // Each screen that takes a tap here has another way to place a hold, for the keyboard.
    <div
      class="surface"
      role="presentation"
      on.click={on.tap_wall(
        spots.nearest(event.x / max(event.width, 1.0), event.y / max(event.height, 1.0))
      )}
    ></div>
    <svg viewBox="0 0 {wall_width} {wall_height}" aria-hidden="true">
      <polyline class="plan" points={points(spots_of(marks.plan, holds))}/>
      <Climb path={spots_of(marks.climbed, holds)} is_shortcut={not marks.skipped.is_empty()}/>
    </svg>
    for hold in holds {
      <Hold hold={hold} marks={marks} is_tappable={is_tappable} on.tap={on.tap_hold(hold.number)}/>
    }
  </div>
}

// A line from hold to hold, with an arrow halfway along each move.
view Climb(path: [Spot], is_shortcut: Bool) {
  <g class="climb" class.shortcut={is_shortcut}>
    <polyline points={points(path)}/>
    for i in 1..path.size key i {
      (from, to) = (path[i - 1], path[i])
      if from != to { <polygon points={arrow(from, to)}/> }
    }
  </g>
}

view Hold(hold: PlacedHold, marks: Marks, is_tappable: Bool, on.tap) {
  live number = hold.number

  <div
    class="hold shape-{@number % 4}"
    class.required={marks.required.has(@number)}
    class.skipped={marks.skipped.has(@number)}
    class.unused={not marks.climbed.is_empty() and not marks.climbed.has(@number)}
    class.chosen={marks.chosen == @number}
    style.left="{F64(hold.spot.x) * 100.0 / F64(wall_width)}%"
    style.top="{F64(hold.spot.y) * 100.0 / F64(wall_height)}%"
  >
    if is_tappable {
      <button type="button" class="plain grip" aria-label="Hold {@number}" on.click={on.tap()}>
        "{@number}"
      </button>
    } else {
      <span class="grip">"{@number}"</span>
    }
    if marks.start == @number or marks.top == @number {
      <span class="tape" class.on-left={has_tape_on_left(hold.spot)}>
        if marks.start == @number { "Start" } else { "Top" }
      </span>
    }
  </div>
}

pub view WallKey(marks: Marks) {
  <ul class="wall-key">
    if not marks.plan.is_empty() { <li><i class="key-plan"></i>"Plan"</li> }
    if not marks.required.is_empty() { <li><i class="key-required"></i>"Hard section"</li> }
    if not marks.climbed.is_empty() {
      <li><i class="key-climb" class.shortcut={not marks.skipped.is_empty()}></i>"Climbed"</li>
    }
    if not marks.skipped.is_empty() { <li><i class="key-skipped"></i>"Skipped"</li> }
  </ul>
}

// Tape goes on the side that's away from the middle of the wall, if there's room.
fn has_tape_on_left(spot: Spot) -> Bool { 22 < spot.x < 50 or spot.x > 78 }

// A number that's still being typed may not be on the wall, and is passed over.
fn spots_of(numbers: [HoldNumber], holds: [PlacedHold]) -> List<Spot> {
  numbers.filter_map(number => holds.first_where(hold => hold.number == number)?.spot)
}

fn points(path: [Spot]) -> Text { path.map(spot => "{spot.x},{spot.y}").join(" ") }

fn arrow(from: Spot, to: Spot) -> Text {
  (dx, dy) = (F64(to.x - from.x), F64(to.y - from.y))
  scale = 1.6 / (dx * dx + dy * dy).sqrt()
  (x, y) = (F64(from.x) + dx / 2.0, F64(from.y) + dy / 2.0)
  (along, up) = (dx * scale, dy * scale)
  corners = [
    (x + along, y + up),
    (x - along - up, y - up + along),
    (x - along + up, y - up - along),
  ]
  corners.map(corner => "{corner.0.to_fixed(1)},{corner.1.to_fixed(1)}").join(" ")
}
