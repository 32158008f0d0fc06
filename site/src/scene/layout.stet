// Where things are in the picture.
import ../rules/gold { Pile }
import ../rules/pond { Team }
import ./geometry { Point, point }

pub const width = 1200.0
pub const picture_height = 660.0
pub const horizon = 196.0

const berths = [
  point(138.0, 452.0), point(356.0, 556.0), point(600.0, 582.0), point(844.0, 556.0),
  point(1062.0, 452.0),
]

// The foot of a team's flower.
pub fn berth(team: Team) -> Point { berths[Int(team)] }
pub fn halo_center(team: Team) -> Point { berth(team) + point(0.0, -32.0) }

pub data FreshFlower { title: Text, foot: Point, scale: F64 }

// There's one for each leg of the last flight, each further off than the one before.
pub const fresh_flowers = [
  FreshFlower { title: "Near", foot: point(600.0, 352.0), scale: 0.9 },
  FreshFlower { title: "Middle", foot: point(290.0, 268.0), scale: 0.8 },
  FreshFlower { title: "Far", foot: point(880.0, 244.0), scale: 0.7 },
]

// Where the guests sit, from the foot of a full-sized flower.
pub const chamber = point(0.0, -42.0)

// Below the picture is a row of charts, each with a stack for every team.
pub const full_height = 870.0
pub const chart_floor = 802.0
pub const chart_width = 300.0
pub const stack_columns = 5
pub const stack_pitch = 9.6

pub table Chart | pile: Pile | title: Str {
  burned        | :burned    | "Burned as heat"
  shivered      | :shivered  | "Shivered away"
  flown         | :flown     | "Spent in flight"
  left_over     | :left_over | "Left over"
}

pub fn Chart.center(self) -> F64 { chart_width * (F64(Int(self)) + 0.5) }
pub fn Chart.stack_center(self, team: Team) -> F64 { @center() + 53.0 * F64(Int(team) - 2) }

pub fn Chart.slot(self, team: Team, slot: Int) -> Point {
  (column, row) = (slot % stack_columns - stack_columns / 2, slot / stack_columns)
  point(@stack_center(team), chart_floor) + point(F64(column), -F64(row) - 0.5) * stack_pitch
}
