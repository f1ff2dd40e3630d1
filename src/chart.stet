// Draws the harbor and the ship as text, with the figures that are too fine for the picture.
import ./geometry { Rect, Vector, from_degrees, meter, meters, nearest, to_degrees }
import ./harbor { Harbor, tug_position }
import ./tug { Spot }
import ./voyage { Voyage, turns_of_tide }

// In meters. A character is about twice as tall as it's wide.
const cell_width = 4
const cell_height = 8

const columns = harbor.width / cell_width
const rows = harbor.height / cell_height
const bow_length = 12 * meter

pub fn draw(voyage: Voyage) -> Text { picture(voyage.harbor, voyage.ship.hull()) + figures(voyage) }

fn picture(harbor: Harbor, hull: Rect) -> Text {
  var grid = List.filled_by(rows, row => {
    List.filled_by(columns, column => symbol_at(harbor, hull, cell_center(row, column)))
  })

  for spot in Spot.all.filter(spot => harbor.has_water(hull, spot)) {
    center = tug_position(hull, spot).center
    row = rows - 1 - center.y / (cell_height * meter)
    grid[row][center.x / (cell_width * meter)] = spot.letter()[0]
  }

  grid.map(line => line.utf8_lossy() + "\n").join("")
}

fn cell_center(row: Int, column: Int) -> Vector {
  meters(column * cell_width + cell_width / 2, (rows - row) * cell_height - cell_height / 2)
}

fn symbol_at(harbor: Harbor, hull: Rect, point: Vector) -> u8 {
  if harbor.piers().any(pier => pier.rect.contains(point)) { return '#' }
  if not hull.contains(point) {
    return if harbor.berth().contains(point) { '.' } else { ' ' }
  }

  if hull.to_local(point).x > hull.half_length - bow_length { arrow(hull.facing) } else { 'o' }
}

fn arrow(facing: Vector) -> u8 {
  if facing.x.abs() >= facing.y.abs() {
    return if facing.x > 0 { '>' } else { '<' }
  }

  if facing.y > 0 { '^' } else { 'v' }
}

// Directions are given from the ship's point of view, since that's how the tugs work.
fn figures(voyage: Voyage) -> Text {
  ship = voyage.ship
  hull = ship.hull()
  berth = voyage.harbor.berth()
  heading = nearest(90.0 - to_degrees(ship.heading)).floor_mod(360).zero_pad(3)
  berth_headings = if berth.half_length > berth.half_width { "090 or 270" } else { "000 or 180" }
  slide = ship.velocity.into_frame(hull.facing)
  swing = ship.spin * 1000 / from_degrees(1)
  tide = (turns_of_tide - voyage.turns_played).with_noun("turn", "turns")
  dry_spots = Spot.all.filter(spot => not voyage.harbor.has_water(hull, spot))

  var text = """
    Slide  {tenths(ship.velocity.length())} m/turn: {relative(slide)}
    Swing  {tenths(swing)} deg/turn{side(swing) else ""}, heading {heading}
    Berth  {relative(hull.to_local(berth.center), " m")}, lying {berth_headings}
    Damage {voyage.damage()}%, with {tide} of tide left

    """
  if not dry_spots.is_empty() {
    text.add("No water for a tug at {dry_spots.map(spot => spot.letter()).join(" ")}.\n")
  }

  if voyage.is_in_berth() and voyage.outcome() is none {
    text.add("She's in the berth. Get her slide and swing under 1.0 to make her fast.\n")
  }

  text
}

fn relative(vector: Vector, units: Str = "") -> Text {
  along = if vector.x <= -100 { "astern" } else { "ahead" }
  "{tenths(vector.x)}{units} {along}, {tenths(vector.y)}{units}{side(vector.y) else " sideways"}"
}

// Returns none for an amount that's shown as 0.0.
fn side(thousandths: Int) -> Str? {
  if thousandths >= 100 { return " to port" }
  if thousandths <= -100 { " to starboard" } else { none }
}

// Drops the sign, and rounds down, so that whatever is under 1 looks it.
pub fn tenths(thousandths: Int) -> Text {
  "{thousandths.abs() / 1000}.{thousandths.abs() % 1000 / 100}"
}
