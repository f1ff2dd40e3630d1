// The harbors, and what fits in their water. Each is a walled basin of the same size.
import ./geometry { Rect, Vector, meter, meters, upright }
import ./tug { Spot }

// In meters. Everything is laid out in steps of 4 by 8, which are the cells of the chart.
pub const width = 312
pub const height = 176

// The water that a tug needs, in meters: out from the hull, and along it.
pub const tug_length = 16
pub const tug_beam = 8

// The ship comes in at `entry_x` and `entry_y` (meters), on a compass `course` (degrees) and at a
// `speed` (meters a turn).
pub table Harbor | entry_x: Int | entry_y: Int | course: Int | speed: Int | task: Str {
  quay           | 68           | 120          | 95          | 14         | "lay her along the south quay, beyond the jetty"
  mole           | 68           | 112          | 120         | 10         | "take her round the mole to the north quay"
  dock           | 68           | 56           | 90          | 14         | "turn her into the dock between two piers"
}

pub data Pier { name: Text, rect: Rect }

const walls: List<Pier> = [
  Pier { name: "north quay", rect: upright(0, height - 8, width, height) },
  Pier { name: "south quay", rect: upright(0, 0, width, 8) },
  Pier { name: "west wall", rect: upright(0, 0, 4, height) },
  Pier { name: "east wall", rect: upright(width - 4, 0, width, height) },
]

const quay_piers: List<Pier> = walls + [Pier { name: "jetty", rect: upright(148, 8, 164, 56) }]
const mole_piers: List<Pier> = walls + [Pier { name: "mole", rect: upright(144, 88, 160, 168) }]

const dock_piers: List<Pier> = walls + [
  Pier { name: "west pier", rect: upright(196, 112, 208, 168) },
  Pier { name: "east pier", rect: upright(248, 112, 260, 168) },
]

pub fn Harbor.piers(self) -> [Pier] {
  match self {
    :quay => quay_piers
    :mole => mole_piers
    :dock => dock_piers
  }
}

// Each is `upright`, which `Voyage.overhang` and the chart's figures rely on.
pub table Harbor.berth(self) -> Rect {
  :quay => upright(184, 8, 288, 40)
  :mole => upright(188, 136, 292, 168)
  :dock => upright(208, 72, 248, 168)
}

// The first pier that `rect` touches.
pub fn Harbor.obstacle(self, rect: Rect) -> Pier? {
  claim (result is none) == @is_open_water(rect)
  claim if result is some(pier) { @piers().has(pier) and not rect.is_apart_from(pier.rect) }

  @piers().first_where(pier => not rect.is_apart_from(pier.rect))
}

pub spec fn Harbor.is_open_water(self, rect: Rect) -> Bool {
  every pier in @piers() { rect.is_apart_from(pier.rect) }
}

// The water that a tug takes up when it works `spot`, whether it pushes or pulls.
pub fn tug_position(hull: Rect, spot: Spot) -> Rect {
  outward = meters(spot.side.ahead, spot.side.to_port)
  (along, across) = if outward.x == 0 { (tug_beam, tug_length) } else { (tug_length, tug_beam) }
  Rect {
    center: hull.to_world(meters(spot.ahead, spot.to_port).plus(outward.scaled(tug_length, 2))),
    facing: hull.facing,
    half_length: along * meter / 2,
    half_width: across * meter / 2,
  }
}

pub fn Harbor.has_water(self, hull: Rect, spot: Spot) -> Bool {
  @obstacle(tug_position(hull, spot)) is none
}
