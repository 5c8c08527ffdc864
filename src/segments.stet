// Straight bonds between the grid's points, and the ways in which they can be hard to follow.
import ./grid { Point }

pub data Segment { from: Point, to: Point }

fn Segment.span(self) -> Point { @to.minus(@from) }

fn dot_product(one: Point, other: Point) -> Int { one.x * other.x + one.y * other.y }

fn cross_product(one: Point, other: Point) -> Int { one.x * other.y - one.y * other.x }

// No box-drawing line can show it.
pub fn Segment.needs_specks(self) -> Bool {
  @from.x != @to.x and @from.y != @to.y and not @from.is_beside(@to)
}

// The point is between its ends, and nearer than a square's corner is to its diagonal. A label
// that's no nearer than that is clear of the bond, so the bond is drawn straight.
pub fn Segment.passes_near(self, point: Point) -> Bool {
  (span, offset) = (@span(), point.minus(@from))
  aside = cross_product(span, offset)
  2 * aside * aside < dot_product(span, span)
    and 0 < dot_product(span, offset) < dot_product(span, span)
}

// This is negative if its ends are on opposite sides of the line through `other`, and 0 if one is
// on that line.
fn Segment.sides_of(self, other: Segment) -> Int {
  cross_product(other.span(), @from.minus(other.from))
    * cross_product(other.span(), @to.minus(other.from))
}

pub fn Segment.crosses(self, other: Segment) -> Bool {
  @sides_of(other) < 0 and other.sides_of(self) < 0
}

// The two meet or cross at less than the slope of one down in two across, so they'd run together.
pub fn Segment.grazes(self, other: Segment) -> Bool {
  0 < 2 * cross_product(@span(), other.span()).abs() < dot_product(@span(), other.span()).abs()
    and @sides_of(other) <= 0
    and other.sides_of(self) <= 0
}
