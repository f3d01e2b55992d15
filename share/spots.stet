// Places on the drawing of a wall, measured from its top left corner.
import ./sequences { HoldNumber }

pub const wall_width = 100
pub const wall_height = 130

pub type Across = Int where 0 <= it <= wall_width
pub type Down = Int where 0 <= it <= wall_height

pub data Spot { x: Across, y: Down }
pub data PlacedHold { key number: HoldNumber, spot: Spot }

// Holds are kept this far from the edges, so that none is drawn cut off.
pub const margin = 7

// The spot that's nearest to these fractions of the wall's width and height.
pub fn nearest(across: F64, down: F64) -> Spot {
  Spot {
    x: (across * F64(wall_width)).round().to_int_clamped(margin, wall_width - margin),
    y: (down * F64(wall_height)).round().to_int_clamped(margin, wall_height - margin),
  }
}

// Spots that wind from the bottom of the wall to the top, for a setter who'd rather not place each.
pub fn zigzag(count: Int) -> List<Spot> {
  lanes = if count <= 16 {
    [0.34, 0.58, 0.4, 0.68][..]
  } else {
    [0.14, 0.38, 0.62, 0.86, 0.74, 0.5, 0.26][..]
  }

  List.filled_by(
    count,
    i => nearest(lanes[i % lanes.size], 0.92 - 0.84 * F64(i) / F64(max(count - 1, 1))),
  )
}
