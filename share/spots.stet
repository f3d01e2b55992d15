// Places on the drawing of a wall, measured from its top left corner.
import ./sequences { HoldNumber }

pub const wall_width = 100
pub const wall_height = 130

pub type Across = Int where 0 <= it <= wall_width
pub type Down = Int where 0 <= it <= wall_height

pub data Spot { x: Across, y: Down }
pub data PlacedHold { key number: HoldNumber, spot: Spot }
