// A way for a bond to swing to one side of the atoms in its way. All distances are in steps of the
// grid.
import ./drawings { Bond }
import ./geometry { Curve, Vector, midpoint }

// How far a bond swings to one side. It reaches its `shoulder` a step from each end, so that it's
// clear of the very next atom, and its `belly` is added in the middle. The sign gives the side.
pub data Bow { shoulder: F64, belly: F64 }

pub const straight = Bow { shoulder: 0.0, belly: 0.0 }

// `side` is 1 for the same side, or -1 for the other.
pub fn Bow.toward(self, side: F64) -> Bow {
  Bow { shoulder: side * @shoulder, belly: side * @belly }
}

pub fn Bow.offset(self, along: F64, length: F64) -> F64 {
  to_shoulder = max(1.0 - min(along, length - along), 0.0)
  from_middle = 2.0 * along / length - 1.0
  @shoulder * (1.0 - to_shoulder.powi(2)) + @belly * (1.0 - from_middle.powi(2))
}

// The straight line between a bond's ends. `along` and `across` have a length of 1.
pub data Line { start: Vector, length: F64, along: Vector, across: Vector }

pub fn Line.of(bond: Bond) -> Line {
  (start, end) = (Vector.at(bond.from), Vector.at(bond.to))
  along = start.direction_to(end)
  Line { start, length: end.minus(start).length(), along, across: along.across() }
}

// Returns a line that's `shift` to one side of this one.
pub fn Line.straight_strand(self, shift: F64) -> List<Curve> {
  [@curve(straight, shift, 0.0, @length)]
}

// Returns a line that's `shift` to one side of the bow.
pub fn Line.bowed_strand(self, bow: Bow, shift: F64) -> List<Curve> {
  joints = [0.0, 1.0, @length - 1.0, @length]
  List.filled_by(joints.size - 1, at => @curve(bow, shift, joints[at], joints[at + 1]))
}

// Returns points along the bow, without the half step at each end.
pub fn Line.middle(self, bow: Bow) -> List<Vector> {
  belly = List.filled_by(9, eighths => 1.0 + (@length - 2.0) * F64(eighths) / 8.0)
  stops = [0.5, 0.75] + belly + [@length - 0.75, @length - 0.5]
  stops.map(along => @bowed(bow, 0.0, along))
}

// Between two joints a bow is a parabola, so three of its points fix the curve.
fn Line.curve(self, bow: Bow, shift: F64, start: F64, end: F64) -> Curve {
  (from, to) = (@bowed(bow, shift, start), @bowed(bow, shift, end))
  middle = @bowed(bow, shift, (start + end) / 2.0)
  Curve { from, control: middle.plus(middle.minus(midpoint(from, to)), 1.0), to }
}

fn Line.bowed(self, bow: Bow, shift: F64, along: F64) -> Vector {
  @start.plus(@along, along).plus(@across, shift + bow.offset(along, @length))
}
