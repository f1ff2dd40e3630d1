// Points and rectangles in whole millimeters, with x to the east and y to the north.
import math { tau }

pub const meter = 1000

// The length of a direction. It's also the size of a radian, so an angle times a distance, divided
// by this, is the length of an arc.
pub const unit = 100_000

pub data Vector { x: Int = 0, y: Int = 0 }

pub fn Vector.plus(self, other: Vector) -> Vector { Vector { x: @x + other.x, y: @y + other.y } }
pub fn Vector.minus(self, other: Vector) -> Vector { Vector { x: @x - other.x, y: @y - other.y } }
pub fn Vector.dot(self, other: Vector) -> Int { @x * other.x + @y * other.y }
pub fn Vector.turned_left(self) -> Vector { Vector { x: -@y, y: @x } }
pub fn Vector.reversed(self) -> Vector { Vector { x: -@x, y: -@y } }
pub fn Vector.length(self) -> Int { @dot(self).isqrt() }

// Rounds toward zero, so that no direction is favored.
pub fn Vector.scaled(self, numerator: Int, denominator: Int) -> Vector {
  Vector { x: @x * numerator / denominator, y: @y * numerator / denominator }
}

// Takes a vector from the frame whose x axis is `facing` into the world's.
pub fn Vector.out_of_frame(self, facing: Vector) -> Vector {
  facing.scaled(@x, 1).plus(facing.turned_left().scaled(@y, 1)).scaled(1, unit)
}

pub fn Vector.into_frame(self, facing: Vector) -> Vector {
  Vector { x: @dot(facing), y: @dot(facing.turned_left()) }.scaled(1, unit)
}

pub fn meters(x: Int, y: Int) -> Vector { Vector { x: x * meter, y: y * meter } }

// Angles run counterclockwise from east.
pub fn direction(angle: Int) -> Vector {
  radians = F64(angle) / F64(unit)
  Vector { x: nearest(radians.cos() * F64(unit)), y: nearest(radians.sin() * F64(unit)) }
}

pub fn from_degrees(degrees: Int) -> Int { nearest(F64(degrees) / 360.0 * tau * F64(unit)) }
pub fn to_degrees(angle: Int) -> F64 { F64(angle) / F64(unit) / tau * 360.0 }
pub fn nearest(number: F64) -> Int { number.round().to_int() else panic("out of range") }

// A rectangle at any angle, edges included. Its length lies along the direction `facing`.
pub data Rect { center: Vector, facing: Vector, half_length: Size, half_width: Size }

// The rectangle with these edges, which are in meters. It faces east, so its length runs east and
// west, even if that's its shorter side.
pub fn upright(west: Int, south: Int, east: Int, north: Int) -> Rect {
  Rect {
    center: meters(west + east, south + north).scaled(1, 2),
    facing: Vector { x: unit },
    half_length: (east - west) * meter / 2,
    half_width: (north - south) * meter / 2,
  }
}

pub fn Rect.to_world(self, local: Vector) -> Vector { @center.plus(local.out_of_frame(@facing)) }
pub fn Rect.to_local(self, point: Vector) -> Vector { point.minus(@center).into_frame(@facing) }

// How far `point` is inside the nearest edge. It's negative for a point that's outside.
pub fn Rect.depth(self, point: Vector) -> Int {
  local = @to_local(point)
  min(@half_length - local.x.abs(), @half_width - local.y.abs())
}

pub fn Rect.contains(self, point: Vector) -> Bool { @depth(point) >= 0 }

pub fn Rect.deepest(self, points: [Vector]) -> Vector {
  points.max_by(point => @depth(point)) else panic("there are no points")
}

pub fn Rect.corners(self) -> List<Vector> {
  [(1, 1), (-1, 1), (-1, -1), (1, -1)].map(((along, across)) => {
    @to_world(Vector { x: along * @half_length, y: across * @half_width })
  })
}

// How far the rectangle reaches from its center along `axis`, in millimeters times `unit` squared.
fn Rect.reach(self, axis: Vector) -> Int {
  @half_length * @facing.dot(axis).abs() + @half_width * @facing.turned_left().dot(axis).abs()
}

// The space between the two rectangles' shadows on `axis`, at the scale of `reach`. It's negative
// if the shadows overlap. Nothing here is rounded.
pub fn Rect.gap(self, other: Rect, axis: Vector) -> Int {
  other.center.minus(@center).dot(axis).abs() * unit - @reach(axis) - other.reach(axis)
}

// If two rectangles are apart, a line along one of their edges runs between them.
pub fn Rect.is_apart_from(self, other: Rect) -> Bool {
  @gap(other, @facing) > 0
    or @gap(other, @facing.turned_left()) > 0
    or @gap(other, other.facing) > 0
    or @gap(other, other.facing.turned_left()) > 0
}

// The outward direction of the edge that has the widest gap between it and `other`.
pub fn Rect.best_axis(self, other: Rect) -> Vector {
  across = @facing.turned_left()
  axis = if @gap(other, @facing) >= @gap(other, across) { @facing } else { across }
  if other.center.minus(@center).dot(axis) >= 0 { axis } else { axis.reversed() }
}

// A point of the rectangle is `along / k` and `across / k` millimeters from its center. With any
// `k`, that's as fine a grid as you like.
pub spec fn Rect.has_point(self, along: Int, across: Int, k: Int) -> Bool {
  k > 0 and along.abs() <= k * @half_length and across.abs() <= k * @half_width
}

// That point's place in the world, times `k * unit`.
pub spec fn Rect.point_x(self, along: Int, across: Int, k: Int) -> Int {
  k * unit * @center.x + along * @facing.x - across * @facing.y
}

pub spec fn Rect.point_y(self, along: Int, across: Int, k: Int) -> Int {
  k * unit * @center.y + along * @facing.y + across * @facing.x
}

// This is what makes `is_apart_from` safe to rely on, for the hull and for a tug's water.
pub proof fn apart_rects_share_no_point(a: Rect, b: Rect, s: Int, t: Int, u: Int, v: Int, k: Int) {
  require a.is_apart_from(b), a.has_point(s, t, k), b.has_point(u, v, k)
  claim a.point_x(s, t, k) != b.point_x(u, v, k) or a.point_y(s, t, k) != b.point_y(u, v, k)

  gap_parts_points(a, b, a.facing.x, a.facing.y, s, t, u, v, k)
  gap_parts_points(a, b, -a.facing.y, a.facing.x, s, t, u, v, k)
  gap_parts_points(a, b, b.facing.x, b.facing.y, s, t, u, v, k)
  gap_parts_points(a, b, -b.facing.y, b.facing.x, s, t, u, v, k)
}

spec fn Rect.exact_reach(self, x: Int, y: Int) -> Int {
  @half_length * (@facing.x * x + @facing.y * y).abs()
    + @half_width * (-@facing.y * x + @facing.x * y).abs()
}

spec fn Rect.exact_gap(self, other: Rect, x: Int, y: Int) -> Int {
  ((other.center.x - @center.x) * x + (other.center.y - @center.y) * y).abs() * unit
    - @exact_reach(x, y)
    - other.exact_reach(x, y)
}

proof fn gap_parts_points(
  a: Rect,
  b: Rect,
  x: Int,
  y: Int,
  s: Int,
  t: Int,
  u: Int,
  v: Int,
  k: Int,
) {
  require a.has_point(s, t, k), b.has_point(u, v, k)
  claim if a.exact_gap(b, x, y) > 0 {
    a.point_x(s, t, k) != b.point_x(u, v, k) or a.point_y(s, t, k) != b.point_y(u, v, k)
  }

  shadow_is_within_reach(a, x, y, s, t, k)
  shadow_is_within_reach(b, x, y, u, v, k)
}

proof fn shadow_is_within_reach(rect: Rect, x: Int, y: Int, s: Int, t: Int, k: Int) {
  require rect.has_point(s, t, k)
  claim (
    rect.point_x(s, t, k) * x
      + rect.point_y(s, t, k) * y
      - k * unit * (rect.center.x * x + rect.center.y * y)
  ).abs() <= k * rect.exact_reach(x, y)

  product_is_bounded(s, k * rect.half_length, rect.facing.x * x + rect.facing.y * y)
  product_is_bounded(t, k * rect.half_width, -rect.facing.y * x + rect.facing.x * y)
}

proof fn product_is_bounded(n: Int, bound: Int, factor: Int) {
  require n.abs() <= bound
  claim -bound * factor.abs() <= n * factor <= bound * factor.abs()
}
