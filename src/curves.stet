// The path that a bond takes. It's straight, unless that would run through another atom and so
// look like two bonds.
import ./drawings { Bond, Drawing }
import ./grid { Point }

// All distances are in steps of the grid. A label such as CH₂ starts at its atom's point, so its
// center is to the right of that.
const label_center = Vector { x: 0.2, y: 0.0 }
const label_half_size = Vector { x: 0.35, y: 0.25 }  // with a little room to spare

// A position that may be between the grid's points.
pub data Vector { x: F64, y: F64 }

pub fn Vector.at(point: Point) -> Vector { Vector { x: F64(point.x), y: F64(point.y) } }

fn Vector.plus(self, other: Vector, times: F64) -> Vector {
  Vector { x: @x + other.x * times, y: @y + other.y * times }
}

fn Vector.minus(self, other: Vector) -> Vector { @plus(other, -1.0) }

fn Vector.dot(self, other: Vector) -> F64 { @x * other.x + @y * other.y }

fn midpoint(first: Vector, second: Vector) -> Vector { first.plus(second.minus(first), 0.5) }

// The straight line between a bond's ends. `along` and `across` have a length of 1.
data Line { start: Vector, length: F64, along: Vector, across: Vector }

fn Line.of(bond: Bond) -> Line {
  span = Vector.at(bond.to).minus(Vector.at(bond.from))
  length = span.dot(span).sqrt()
  along = Vector { x: span.x / length, y: span.y / length }
  Line { start: Vector.at(bond.from), length, along, across: Vector { x: -along.y, y: along.x } }
}

// A quadratic Bézier curve.
pub data Curve { from: Vector, control: Vector, to: Vector }

// One line of a bond. Each curve begins where the last one ends.
pub type Strand = List<Curve>

// How far a bond swings to one side. It reaches its `shoulder` a step from each end, so that it's
// clear of the very next atom, and its `belly` is added in the middle. The sign gives the side.
data Bow { shoulder: F64, belly: F64 }

const straight = Bow { shoulder: 0.0, belly: 0.0 }

// The first of these that's clear of every label is used, or else the one that cuts in least. The
// flat ones fit between two full rows or columns, and the widest get around a label's far end.
const bows = [
  straight,
  Bow { shoulder: 0.35, belly: 0.2 },
  Bow { shoulder: -0.35, belly: -0.2 },
  Bow { shoulder: 0.35, belly: 0.0 },
  Bow { shoulder: -0.35, belly: 0.0 },
  Bow { shoulder: 0.6, belly: 0.2 },
  Bow { shoulder: -0.6, belly: -0.2 },
]

fn Bow.offset(self, along: F64, length: F64) -> F64 {
  to_shoulder = max(1.0 - min(along, length - along), 0.0)
  from_middle = 2.0 * along / length - 1.0
  @shoulder * (1.0 - to_shoulder.powi(2)) + @belly * (1.0 - from_middle.powi(2))
}

// Returns how far a bond with this bow cuts into the label of an atom that it doesn't join.
fn overlap(bow: Bow, bond: Bond, drawing: Drawing) -> F64 {
  line = Line.of(bond)
  reach = line.across.x.abs() * label_half_size.x + line.across.y.abs() * label_half_size.y
  var deepest = 0.0
  for point, _ in drawing.atoms {
    label = Vector.at(point).minus(line.start).plus(label_center, 1.0)
    (along, across) = (label.dot(line.along), label.dot(line.across))
    if point != bond.from and point != bond.to and 0.0 < along < line.length {
      deepest = max(deepest, reach - (across - bow.offset(along, line.length)).abs())
    }
  }

  deepest
}

pub fn is_obstructed(bond: Bond, drawing: Drawing) -> Bool {
  not bond.from.is_beside(bond.to) and overlap(straight, bond, drawing) > 0.0
}

// Returns a strand for each of a bond's lines, `gap` apart.
pub fn strands(bond: Bond, drawing: Drawing, gap: F64) -> List<Strand> {
  line = Line.of(bond)
  var bow = straight, joints: List<F64> = [0.0, line.length]
  if is_obstructed(bond, drawing) {
    bow = bows.min_by(choice => overlap(choice, bond, drawing)) else panic("there are bows")
    joints = [0.0, 1.0, line.length - 1.0, line.length]
  }

  List.filled_by(bond.order.lines, index => {
    shift = gap * (F64(index) - F64(bond.order.lines - 1) / 2.0)
    List.filled_by(joints.size - 1, at => line.piece(bow, shift, joints[at], joints[at + 1]))
  })
}

// Between two joints a bow is a parabola, so three of its points fix the curve.
fn Line.piece(self, bow: Bow, shift: F64, start: F64, end: F64) -> Curve {
  (from, to) = (@bowed(bow, shift, start), @bowed(bow, shift, end))
  middle = @bowed(bow, shift, (start + end) / 2.0)
  Curve { from, control: middle.plus(middle.minus(midpoint(from, to)), 1.0), to }
}

fn Line.bowed(self, bow: Bow, shift: F64, along: F64) -> Vector {
  @start.plus(@along, along).plus(@across, shift + bow.offset(along, @length))
}

pub fn Curve.halves(self) -> [Curve; 2] {
  (early, late) = (midpoint(@from, @control), midpoint(@control, @to))
  middle = midpoint(early, late)
  [
    Curve { from: @from, control: early, to: middle },
    Curve { from: middle, control: late, to: @to },
  ]
}

// Returns the top left and bottom right corners of a box that holds the curve.
pub fn Curve.corners(self) -> (Vector, Vector) {
  low = Vector { x: min(@control.x, min(@from.x, @to.x)), y: min(@control.y, min(@from.y, @to.y)) }
  high = Vector { x: max(@control.x, max(@from.x, @to.x)), y: max(@control.y, max(@from.y, @to.y)) }
  (low, high)
}
