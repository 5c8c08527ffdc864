// Positions and lines in the plane. All distances are in steps of the grid.
import ./grid { Point }

// A position that may be between the grid's points.
pub data Vector { x: F64, y: F64 }

pub fn Vector.at(point: Point) -> Vector { Vector { x: F64(point.x), y: F64(point.y) } }

pub fn Vector.plus(self, other: Vector, times: F64) -> Vector {
  Vector { x: @x + other.x * times, y: @y + other.y * times }
}

pub fn Vector.minus(self, other: Vector) -> Vector { @plus(other, -1.0) }

pub fn Vector.dot(self, other: Vector) -> F64 { @x * other.x + @y * other.y }

fn Vector.cross(self, other: Vector) -> F64 { @x * other.y - @y * other.x }

pub fn midpoint(first: Vector, second: Vector) -> Vector { first.plus(second.minus(first), 0.5) }

// Straight pieces that join `points`, which all lie in the box from `low` to `high`.
pub type Polyline { points: List<Vector>, low: Vector, high: Vector }

pub fn Polyline.new(take points: List<Vector>) -> Polyline {
  var low = points[0], high = points[0]
  for point in points {
    low = Vector { x: min(low.x, point.x), y: min(low.y, point.y) }
    high = Vector { x: max(high.x, point.x), y: max(high.y, point.y) }
  }

  Polyline { points, low, high }
}

pub fn Polyline.comes_within(self, distance: F64, other: Polyline) -> Bool {
  if @low.x - other.high.x > distance or other.low.x - @high.x > distance { return false }
  if @low.y - other.high.y > distance or other.low.y - @high.y > distance { return false }
  for i in 1..@points.size {
    for j in 1..other.points.size {
      (ours, theirs) = (
        Segment { from: @points[i - 1], to: @points[i] },
        Segment { from: other.points[j - 1], to: other.points[j] },
      )
      if ours.straddles(theirs) and theirs.straddles(ours) { return true }
      if ours.ends_within(distance, theirs) or theirs.ends_within(distance, ours) { return true }
    }
  }

  false
}

data Segment { from: Vector, to: Vector }

// Its ends are on opposite sides of the line through `other`.
fn Segment.straddles(self, other: Segment) -> Bool {
  span = other.to.minus(other.from)
  span.cross(@from.minus(other.from)) * span.cross(@to.minus(other.from)) < 0.0
}

fn Segment.ends_within(self, distance: F64, other: Segment) -> Bool {
  span = other.to.minus(other.from)
  [@from, @to].any(end => {
    offset = end.minus(other.from)
    nearest = if span.dot(span) == 0.0 {
      0.0
    } else {
      (offset.dot(span) / span.dot(span)).clamp(0.0, 1.0)
    }

    gap = offset.plus(span, -nearest)
    gap.dot(gap) < distance * distance
  })
}
