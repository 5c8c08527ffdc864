// Positions and lines in the plane. All distances are in steps of the grid.
import ./grid { Point }

// A position that may be between the grid's points.
pub data Vector { x: F64, y: F64 }

pub fn Vector.at(point: Point) -> Vector { Vector { x: F64(point.x), y: F64(point.y) } }

pub fn Vector.plus(self, other: Vector, times: F64) -> Vector {
  Vector { x: @x + other.x * times, y: @y + other.y * times }
}

pub fn Vector.minus(self, other: Vector) -> Vector { @plus(other, -1.0) }

pub fn Vector.dot_product(self, other: Vector) -> F64 { @x * other.x + @y * other.y }

pub fn Vector.length(self) -> F64 { @dot_product(self).sqrt() }

// The result has a length of 1.
pub fn Vector.direction_to(self, other: Vector) -> Vector {
  span = other.minus(self)
  Vector { x: span.x / span.length(), y: span.y / span.length() }
}

// Returns it turned a quarter of the way around.
pub fn Vector.across(self) -> Vector { Vector { x: -@y, y: @x } }

fn Vector.cross_product(self, other: Vector) -> F64 { @x * other.y - @y * other.x }

pub fn midpoint(first: Vector, second: Vector) -> Vector { first.plus(second.minus(first), 0.5) }

// These are corners of the smallest box that holds both.
fn top_left(one: Vector, other: Vector) -> Vector {
  Vector { x: min(one.x, other.x), y: min(one.y, other.y) }
}

fn bottom_right(one: Vector, other: Vector) -> Vector {
  Vector { x: max(one.x, other.x), y: max(one.y, other.y) }
}

// Straight pieces that join `points`, which all lie in the box from `low` to `high`.
pub type Polyline { points: List<Vector>, low: Vector, high: Vector }

pub fn Polyline.new(take points: List<Vector>) -> Polyline {
  var low = points[0], high = points[0]
  for point in points {
    (low, high) = (top_left(low, point), bottom_right(high, point))
  }

  Polyline { points, low, high }
}

pub fn Polyline.comes_within(self, distance: F64, other: Polyline) -> Bool {
  @has_pieces_within(distance, other, (_, _) => true)
}

// The two come that near where they're at less than the slope of one down in two across.
pub fn Polyline.runs_along(self, distance: F64, other: Polyline) -> Bool {
  @has_pieces_within(distance, other, (ours, theirs) => {
    (one, another) = (ours.to.minus(ours.from), theirs.to.minus(theirs.from))
    2.0 * one.cross_product(another).abs() < one.dot_product(another).abs()
  })
}

fn Polyline.has_pieces_within(
  self,
  distance: F64,
  other: Polyline,
  counts: fn(Piece, Piece) -> Bool,
) -> Bool {
  if @low.x - other.high.x > distance or other.low.x - @high.x > distance { return false }
  if @low.y - other.high.y > distance or other.low.y - @high.y > distance { return false }
  for i in 1..@points.size {
    for j in 1..other.points.size {
      (ours, theirs) = (
        Piece { from: @points[i - 1], to: @points[i] },
        Piece { from: other.points[j - 1], to: other.points[j] },
      )
      if not counts(ours, theirs) { continue }
      if ours.straddles(theirs) and theirs.straddles(ours) { return true }
      if ours.ends_within(distance, theirs) or theirs.ends_within(distance, ours) { return true }
    }
  }

  false
}

// One straight part of a polyline.
data Piece { from: Vector, to: Vector }

// Its ends are on opposite sides of the line through `other`.
fn Piece.straddles(self, other: Piece) -> Bool {
  span = other.to.minus(other.from)
  span.cross_product(@from.minus(other.from)) * span.cross_product(@to.minus(other.from)) < 0.0
}

fn Piece.ends_within(self, distance: F64, other: Piece) -> Bool {
  [@from, @to].any(end => end.is_within(distance, other.from, other.to))
}

// It's nearer than `distance` to the straight piece between `from` and `to`.
pub fn Vector.is_within(self, distance: F64, from: Vector, to: Vector) -> Bool {
  (span, offset) = (to.minus(from), @minus(from))
  nearest = if span.dot_product(span) == 0.0 {
    0.0
  } else {
    (offset.dot_product(span) / span.dot_product(span)).clamp(0.0, 1.0)
  }

  gap = offset.plus(span, -nearest)
  gap.dot_product(gap) < distance * distance
}

// A quadratic Bézier curve.
pub data Curve { from: Vector, control: Vector, to: Vector }

pub fn Curve.halves(self) -> [Curve; 2] {
  (early, late) = (midpoint(@from, @control), midpoint(@control, @to))
  middle = midpoint(early, late)
  [
    Curve { from: @from, control: early, to: middle },
    Curve { from: middle, control: late, to: @to },
  ]
}

// Returns the top left and bottom right corners of a box that holds the curve.
pub fn Curve.corners(self) -> (Vector, Vector) {
  (top_left(@control, top_left(@from, @to)), bottom_right(@control, bottom_right(@from, @to)))
}

// Returns the same corners for a box that holds all of the curves. It goes by their halves, whose
// control points are much nearer to them.
pub fn extent_of(curves: [Curve]) -> (Vector, Vector) {
  var low = curves[0].from, high = curves[0].from
  for curve in curves {
    for half in curve.halves() {
      corners = half.corners()
      (low, high) = (top_left(low, corners.0), bottom_right(high, corners.1))
    }
  }

  (low, high)
}

// A curve that bends less than this is taken to be straight.
const flat = 0.002

pub fn Curve.comes_within(self, distance: F64, position: Vector) -> Bool {
  // No part of it is farther than this from the straight piece between its ends.
  bend = @control.minus(midpoint(@from, @to)).length() / 2.0
  if bend < flat { return position.is_within(distance, @from, @to) }
  position.is_within(distance + bend, @from, @to)
    and @halves().any(half => half.comes_within(distance, position))
}
