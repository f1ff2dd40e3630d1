expect direction(from_degrees(90)) == Vector { y: unit }
expect meters(3, 1).out_of_frame(direction(from_degrees(90))) == meters(-1, 3)
expect meters(-1, 3).into_frame(direction(from_degrees(90))) == meters(3, 1)
expect upright(0, 0, 4, 2).corners() == [meters(4, 2), meters(0, 2), meters(0, 0), meters(4, 0)]

test "rectangles that touch, nest or cross aren't apart" {
  square = upright(0, 0, 10, 10)
  expect square.is_apart_from(upright(11, 0, 20, 10))
  expect not square.is_apart_from(upright(10, 0, 20, 10))
  expect not square.is_apart_from(upright(4, 4, 6, 6))
  expect not square.is_apart_from(upright(4, -20, 6, 20))
}

type Offset = Int where -40 <= it <= 40
type Extent = Int where 1 <= it <= 30
type Degrees = Int where 0 <= it < 360
data Sample { x: Offset, y: Offset, degrees: Degrees, length: Extent, width: Extent }

// The rectangle, with each edge moved out by `margin` millimeters.
fn Sample.rect(self, margin: Int) -> Rect {
  Rect {
    center: meters(@x, @y),
    facing: direction(from_degrees(@degrees)),
    half_length: @length * meter + margin,
    half_width: @width * meter + margin,
  }
}

fn side_of(from: Vector, to: Vector, point: Vector) -> Int {
  ((to.x - from.x) * (point.y - from.y) - (to.y - from.y) * (point.x - from.x)).sign()
}

// Another way to tell: two outlines overlap if their edges cross, or one holds a corner of the
// other.
fn outlines_overlap(one: [Vector], other: [Vector]) -> Bool {
  for i in 0..4 {
    for j in 0..4 {
      (a, b, c, d) = (one[i], one[(i + 1) % 4], other[j], other[(j + 1) % 4])
      if side_of(a, b, c) != side_of(a, b, d) and side_of(c, d, a) != side_of(c, d, b) {
        return true
      }
    }
  }

  encloses(one, other[0]) or encloses(other, one[0])
}

fn encloses(outline: [Vector], point: Vector) -> Bool {
  [0, 1, 2, 3].all(i => side_of(outline[i], outline[(i + 1) % 4], point) >= 0)
}

// Corners are rounded to the millimeter, so the outlines are drawn a little small or large.
test "is_apart_from agrees with a test of the outlines" (one: Sample, other: Sample) {
  if one.rect(0).is_apart_from(other.rect(0)) {
    expect not outlines_overlap(one.rect(-2).corners(), other.rect(-2).corners())
  } else {
    expect outlines_overlap(one.rect(2).corners(), other.rect(2).corners())
  }
}
