// The path that a bond takes. It's straight, unless that would run through another atom and so
// look like two bonds.
import ./drawings { Bond, Drawing }
import ./grid { Point }

// These distances are in steps of the grid.
const clearance = 0.3
const bow_depth = 0.55

// A position that may be between the grid's points.
pub data Vector { x: F64, y: F64 }

pub fn Vector.at(point: Point) -> Vector { Vector { x: F64(point.x), y: F64(point.y) } }

fn Vector.plus(self, other: Vector, times: F64) -> Vector {
  Vector { x: @x + other.x * times, y: @y + other.y * times }
}

fn Vector.minus(self, other: Vector) -> Vector { @plus(other, -1.0) }

fn Vector.dot(self, other: Vector) -> F64 { @x * other.x + @y * other.y }

fn midpoint(first: Vector, second: Vector) -> Vector { first.plus(second.minus(first), 0.5) }

// Returns a vector of length 1 that's at a right angle to a line.
fn normal(from: Vector, to: Vector) -> Vector {
  along = to.minus(from)
  length = along.dot(along).sqrt()
  Vector { x: -along.y / length, y: along.x / length }
}

// A quadratic Bézier curve.
pub data Curve { from: Vector, control: Vector, to: Vector }

// If an atom is in a bond's way, returns how far it is to one side of the straight line.
pub fn obstacle(bond: Bond, drawing: Drawing) -> F64? {
  if bond.from.is_beside(bond.to) { return none }
  (from, to) = (Vector.at(bond.from), Vector.at(bond.to))
  across = normal(from, to)
  for point, _ in drawing.atoms {
    atom = Vector.at(point)
    is_between = atom.minus(from).dot(atom.minus(to)) < 0.0
    offset = atom.minus(from).dot(across)
    if is_between and offset.abs() < clearance { return offset }
  }

  none
}

// Returns a curve for each of a bond's lines, `gap` apart.
pub fn strands(bond: Bond, drawing: Drawing, gap: F64) -> List<Curve> {
  (from, to) = (Vector.at(bond.from), Vector.at(bond.to))
  across = normal(from, to)
  bow = match obstacle(bond, drawing) {
    none => 0.0
    some(offset) => if offset > 0.0 { -bow_depth } else { bow_depth }
  }

  List.filled_by(bond.order.lines, line => {
    shift = gap * (F64(line) - F64(bond.order.lines - 1) / 2.0)
    control = midpoint(from, to).plus(across, 2.0 * bow + shift)
    Curve { from: from.plus(across, shift), control, to: to.plus(across, shift) }
  })
}

pub fn Curve.halves(self) -> [Curve; 2] {
  (early, late) = (midpoint(@from, @control), midpoint(@control, @to))
  middle = midpoint(early, late)
  [
    Curve { from: @from, control: early, to: middle },
    Curve { from: middle, control: late, to: @to },
  ]
}

// Returns the top left and bottom right corners of a box that holds the curve.
pub fn Curve.corners(self) -> (Vector, Vector) {
  low = Vector { x: min(@control.x, min(@from.x, @to.x)), y: min(@control.y, min(@from.y, @to.y)) }
  high = Vector { x: max(@control.x, max(@from.x, @to.x)), y: max(@control.y, max(@from.y, @to.y)) }
  (low, high)
}
