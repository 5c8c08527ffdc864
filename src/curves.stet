// The path that a bond takes. It's straight, unless that would run through another atom and so
// look like two bonds. A curve that would touch another goes around the other way, if that's free.
import ./drawings { Bond, Drawing, Order }
import ./geometry { Polyline, Vector, midpoint }
import ./grid { Point }

// All distances are in steps of the grid. A label such as CH₂ starts at its atom's point, so its
// center is to the right of that.
const label_center = Vector { x: 0.2, y: 0.0 }
const label_half_size = Vector { x: 0.35, y: 0.25 }  // with a little room to spare
const out_of_reach = 2  // No bow comes near a label that's this far from the straight line.

// The straight line between a bond's ends. `along` and `across` have a length of 1.
data Line { start: Vector, length: F64, along: Vector, across: Vector }

fn Line.of(bond: Bond) -> Line {
  span = Vector.at(bond.to).minus(Vector.at(bond.from))
  length = span.dot(span).sqrt()
  along = Vector { x: span.x / length, y: span.y / length }
  Line { start: Vector.at(bond.from), length, along, across: Vector { x: -along.y, y: along.x } }
}

// A quadratic Bézier curve.
pub data Curve { from: Vector, control: Vector, to: Vector }

// One line of a bond. Each curve begins where the last one ends.
pub type Strand = List<Curve>

// How far a bond swings to one side. It reaches its `shoulder` a step from each end, so that it's
// clear of the very next atom, and its `belly` is added in the middle. The sign gives the side.
data Bow { shoulder: F64, belly: F64 }

const straight = Bow { shoulder: 0.0, belly: 0.0 }

// The first of these that's clear of every label is used, or else the one that cuts in least. The
// flat ones fit between two full rows or columns, and the widest get around a label's far end.
const bows = [
  straight,
  Bow { shoulder: 0.35, belly: 0.2 },
  Bow { shoulder: -0.35, belly: -0.2 },
  Bow { shoulder: 0.35, belly: 0.0 },
  Bow { shoulder: -0.35, belly: 0.0 },
  Bow { shoulder: 0.6, belly: 0.2 },
  Bow { shoulder: -0.6, belly: -0.2 },
]

// These are tried in turn to get away from another curve, with the sign of the other side. A wide
// bow with no belly gets around the labels of a column, and still fits in a printed figure's
// margin.
const detours = [
  Bow { shoulder: 0.35, belly: 0.2 },
  Bow { shoulder: 0.35, belly: 0.0 },
  Bow { shoulder: 0.6, belly: 0.0 },
  Bow { shoulder: 0.6, belly: 0.2 },
]

fn Bow.offset(self, along: F64, length: F64) -> F64 {
  to_shoulder = max(1.0 - min(along, length - along), 0.0)
  from_middle = 2.0 * along / length - 1.0
  @shoulder * (1.0 - to_shoulder.powi(2)) + @belly * (1.0 - from_middle.powi(2))
}

// Returns the center of each label that's beside the line, as a distance along it and across it.
// `atoms` are in order from left to right, so that most can be skipped.
fn Line.labels_near(self, bond: Bond, atoms: [Point]) -> List<(F64, F64)> {
  first = atoms.partition_point(point => point.x < bond.from.x - out_of_reach)
  end = atoms.partition_point(point => point.x <= bond.to.x + out_of_reach)
  var labels = List<(F64, F64)>()
  for point in atoms[first..end] {
    label = Vector.at(point).minus(@start).plus(label_center, 1.0)
    (along, across) = (label.dot(@along), label.dot(@across))
    if across.abs() < F64(out_of_reach)
        and 0.0 < along < @length
        and point != bond.from
        and point != bond.to {
      labels.push((along, across))
    }
  }

  labels
}

// Returns how far a bond with this bow cuts into one of the labels.
fn Line.overlap(self, bow: Bow, labels: [(F64, F64)]) -> F64 {
  reach = @across.x.abs() * label_half_size.x + @across.y.abs() * label_half_size.y
  var deepest = 0.0
  for (along, across) in labels {
    deepest = max(deepest, reach - (across - bow.offset(along, @length)).abs())
  }

  deepest
}

// A bond has a bow only if an atom is in its way.
pub type Route { pub readonly bond: Bond, bow: Bow? }

pub fn Route.is_obstructed(self) -> Bool { @bow is not none }

// Returns a route for each of the drawing's bonds.
pub fn routes(drawing: Drawing) -> List<Route> {
  atoms = drawing.atoms.keys().sorted()
  var all = drawing.bonds().map(bond => Route { bond, bow: bow_around_labels(bond, atoms) })
  var tracks = List<Track>()
  for index, route in all {
    if route.bow is some(bow) { tracks.push(Track.of(index, route.bond, bow)) }
  }

  // The shorter curve moves if it can, or else the one on the right. That's the less likely to
  // begin under a molecule's name, and it doesn't depend on the order in which they were drawn.
  tracks.sort_by(track => {
    bond = track.bond
    (Line.of(bond).length, -bond.from.x, -bond.from.y, -bond.to.x, -bond.to.y)
  })

  for at in 0..tracks.size {
    if not tracks[at].touches_any(tracks) { continue }
    moved = tracks[at].on_other_side(tracks, atoms) else continue
    all[moved.index].bow = moved.bow
    tracks[at] = moved
  }

  all
}

fn bow_around_labels(bond: Bond, atoms: [Point]) -> Bow? {
  if bond.from.is_beside(bond.to) { return none }
  line = Line.of(bond)
  labels = line.labels_near(bond, atoms)
  if line.overlap(straight, labels) == 0.0 { return none }
  bows.min_by(bow => line.overlap(bow, labels))
}

// The part of a curve that's away from its ends. `index` is the position of its route.
type Track { index: Size, bond: Bond, bow: Bow, path: Polyline }

fn Track.of(index: Size, bond: Bond, bow: Bow) -> Track {
  line = Line.of(bond)
  middle = List.filled_by(9, eighths => 1.0 + (line.length - 2.0) * F64(eighths) / 8.0)
  stops = [0.5, 0.75] + middle + [line.length - 0.75, line.length - 0.5]
  Track { index, bond, bow, path: Polyline(stops.map(along => line.bowed(bow, 0.0, along))) }
}

// Any curve that's nearer than this to a bond's middle line would merge with it on the screen.
table clearance(order: Order) -> F64 {
  :single => 0.2
  :double => 0.35
  :triple => 0.5
}

fn Track.touches_any(self, tracks: [Track]) -> Bool {
  tracks.any(other => {
    other.index != @index
      and @path.comes_within(max(clearance(@bond.order), clearance(other.bond.order)), other.path)
  })
}

// Returns none unless that side is free of both labels and curves.
fn Track.on_other_side(self, tracks: [Track], atoms: [Point]) -> Track? {
  line = Line.of(@bond)
  labels = line.labels_near(@bond, atoms)
  side = if @bow.shoulder > 0.0 { -1.0 } else { 1.0 }
  for detour in detours {
    bow = Bow { shoulder: side * detour.shoulder, belly: side * detour.belly }
    if line.overlap(bow, labels) > 0.0 { continue }
    moved = Track.of(@index, @bond, bow)
    if not moved.touches_any(tracks) { return moved }
  }

  none
}

// Returns a strand for each of a bond's lines, `gap` apart.
pub fn Route.strands(self, gap: F64) -> List<Strand> {
  line = Line.of(@bond)
  bow = @bow else straight
  joints: List<F64> = if @is_obstructed() {
    [0.0, 1.0, line.length - 1.0, line.length]
  } else {
    [0.0, line.length]
  }

  List.filled_by(@bond.order.lines, index => {
    shift = gap * (F64(index) - F64(@bond.order.lines - 1) / 2.0)
    List.filled_by(joints.size - 1, at => line.piece(bow, shift, joints[at], joints[at + 1]))
  })
}

// Between two joints a bow is a parabola, so three of its points fix the curve.
fn Line.piece(self, bow: Bow, shift: F64, start: F64, end: F64) -> Curve {
  (from, to) = (@bowed(bow, shift, start), @bowed(bow, shift, end))
  middle = @bowed(bow, shift, (start + end) / 2.0)
  Curve { from, control: middle.plus(middle.minus(midpoint(from, to)), 1.0), to }
}

fn Line.bowed(self, bow: Bow, shift: F64, along: F64) -> Vector {
  @start.plus(@along, along).plus(@across, shift + bow.offset(along, @length))
}

pub fn Curve.halves(self) -> [Curve; 2] {
  (early, late) = (midpoint(@from, @control), midpoint(@control, @to))
  middle = midpoint(early, late)
  [
    Curve { from: @from, control: early, to: middle },
    Curve { from: middle, control: late, to: @to },
  ]
}

// Returns the top left and bottom right corners of a box that holds the curve.
pub fn Curve.corners(self) -> (Vector, Vector) {
  low = Vector { x: min(@control.x, min(@from.x, @to.x)), y: min(@control.y, min(@from.y, @to.y)) }
  high = Vector { x: max(@control.x, max(@from.x, @to.x)), y: max(@control.y, max(@from.y, @to.y)) }
  (low, high)
}
