// Draws the harbor and the ship as text, with the figures that are too fine for the picture.
import ./geometry { Rect, Vector, from_degrees, meter, meters, nearest, to_degrees }
import ./harbor { Harbor, tug_position }
import ./ship { Ship }
import ./tug { Spot }
import ./voyage { Edge, Voyage, turns_of_tide }

// In meters. A character is about twice as tall as it's wide.
const cell_width = 4
const cell_height = 8

const columns = harbor.width / cell_width
const rows = harbor.height / cell_height
const bow_length = 12 * meter

const track_marks: Str = "+123456"

// `track` is where her middle is now, and then after each turn of a plot.
pub fn draw(voyage: Voyage, track: [Vector] = []) -> Text {
  picture(voyage.harbor, voyage.ship.hull(), track) + figures(voyage)
}

fn picture(harbor: Harbor, hull: Rect, track: [Vector] = []) -> Text {
  var grid = List.filled_by(rows, row => {
    List.filled_by(columns, column => symbol_at(harbor, hull, cell_center(row, column)))
  })

  // The letters go on last, so that no mark covers one.
  for at, point in track { mark(edit grid, point, track_marks[at]) }
  for spot in Spot.all.filter(spot => harbor.has_water(hull, spot)) {
    mark(edit grid, tug_position(hull, spot).center, spot.letter()[0])
  }

  grid.map(line => line.utf8_lossy() + "\n").join("")
}

fn mark(edit grid: List<List<u8>>, point: Vector, symbol: u8) {
  grid[rows - 1 - point.y / (cell_height * meter)][point.x / (cell_width * meter)] = symbol
}

fn cell_center(row: Int, column: Int) -> Vector {
  meters(column * cell_width + cell_width / 2, (rows - row) * cell_height - cell_height / 2)
}

fn symbol_at(harbor: Harbor, hull: Rect, point: Vector) -> u8 {
  if harbor.piers().any(pier => pier.rect.contains(point)) { return '#' }
  if not hull.contains(point) {
    return if harbor.berth().contains(point) { '.' } else { ' ' }
  }

  if hull.to_local(point).x > hull.half_length - bow_length { arrow(hull.facing) } else { 'o' }
}

fn arrow(facing: Vector) -> u8 {
  if facing.x.abs() >= facing.y.abs() {
    return if facing.x > 0 { '>' } else { '<' }
  }

  if facing.y > 0 { '^' } else { 'v' }
}

// Directions are given from the ship's point of view, since that's how the tugs work.
fn figures(voyage: Voyage) -> Text {
  ship = voyage.ship
  hull = ship.hull()
  berth = voyage.harbor.berth()
  slide = ship.velocity.into_frame(hull.facing)
  tide = (turns_of_tide - voyage.turns_played).with_noun("turn", "turns")
  dry_spots = Spot.all.filter(spot => not voyage.harbor.has_water(hull, spot))

  var text = """
    Slide  {tenths(ship.velocity.length())} m/turn: {relative(slide)}
    Swing  {swing_and_heading(ship, " deg/turn")}
    Berth  {relative(hull.to_local(berth.center), " m")}, lying {headings_in(berth)}
    Damage {voyage.damage()}%, with {tide} of tide left

    """
  if not dry_spots.is_empty() {
    text.add("No water for a tug at {dry_spots.map(spot => spot.letter()).join(" ")}.\n")
  }

  if berth.contains(ship.position) and voyage.outcome() is none {
    text.add(why_not_berthed(voyage))
  }

  text
}

// She lies along the berth's longer side. Every berth faces east, so its length runs east and west,
// and the dock's is less than its width.
fn headings_in(berth: Rect) -> Str {
  if berth.half_length > berth.half_width { "090 or 270" } else { "000 or 180" }
}

fn why_not_berthed(voyage: Voyage) -> Text {
  if voyage.is_in_berth() {
    return "She's in the berth. Get her slide and swing under 1.0 to make her fast.\n"
  }

  var text = ""
  for edge in Edge.all {
    overhang = voyage.overhang(edge)
    if overhang > 0 {
      text.add(
        "She overhangs the berth by {tenths(overhang.round_up(100))} m to the {edge.name}.\n"
      )
    }
  }

  text
}

// Her motion in brief, rounded as in the figures.
pub fn motion(ship: Ship) -> Text {
  "Slide {tenths(ship.velocity.length())}, swing {swing_and_heading(ship)}"
}

fn swing_and_heading(ship: Ship, units: Str = "") -> Text {
  swing = ship.spin * 1000 / from_degrees(1)
  heading = nearest(90.0 - to_degrees(ship.heading)).floor_mod(360).zero_pad(3)
  "{tenths(swing)}{units}{side(swing) else ""}, heading {heading}"
}

fn relative(vector: Vector, units: Str = "") -> Text {
  along = if vector.x <= -100 { "astern" } else { "ahead" }
  "{tenths(vector.x)}{units} {along}, {tenths(vector.y)}{units}{side(vector.y) else " sideways"}"
}

// Returns none for an amount that's shown as 0.0.
fn side(thousandths: Int) -> Str? {
  if thousandths >= 100 { return " to port" }
  if thousandths <= -100 { " to starboard" } else { none }
}

// Drops the sign, and rounds down, so that whatever is under 1 looks it.
pub fn tenths(thousandths: Int) -> Text {
  "{thousandths.abs() / 1000}.{thousandths.abs() % 1000 / 100}"
}
