// The path that a bond takes. It's straight, unless that would run through another atom and so
// look like two bonds. A curve that would touch another goes around the other way, if that's free.
// In a skeleton, a bond that's still too near an atom swings wider, or else weaves between them.
import ./drawings { Bond, Drawing, Order }
import ./geometry { Curve, Polyline, Vector, midpoint }
import ./grid { Point }
import ./labels { View, label }
import ./weaves { Lean, Weave }

// All distances are in steps of the grid. A label such as CH₂ starts at its atom's point, so its
// center is to the right of that.
const label_center = Vector { x: 0.2, y: 0.0 }
const label_half_size = Vector { x: 0.35, y: 0.25 }  // with a little room to spare
const out_of_reach = 2  // No bow comes near a label that's this far from the straight line.

// The straight line between a bond's ends. `along` and `across` have a length of 1.
data Line { start: Vector, length: F64, along: Vector, across: Vector }

fn Line.of(bond: Bond) -> Line {
  (start, end) = (Vector.at(bond.from), Vector.at(bond.to))
  along = start.direction_to(end)
  Line { start, length: end.minus(start).length(), along, across: along.across() }
}

// One line of a bond. Each curve begins where the last one ends.
pub type Strand = List<Curve>

// How far a bond swings to one side. It reaches its `shoulder` a step from each end, so that it's
// clear of the very next atom, and its `belly` is added in the middle. The sign gives the side.
data Bow { shoulder: F64, belly: F64 }

const straight = Bow { shoulder: 0.0, belly: 0.0 }

// The first of these that's clear of every label is used, or else the one that cuts in least. The
// flat ones fit between two full rows or columns, and the widest get around a label's far end.
const bows = [
  straight,
  Bow { shoulder: 0.35, belly: 0.2 },
  Bow { shoulder: -0.35, belly: -0.2 },
  Bow { shoulder: 0.35, belly: 0.0 },
  Bow { shoulder: -0.35, belly: 0.0 },
  Bow { shoulder: 0.6, belly: 0.2 },
  Bow { shoulder: -0.6, belly: -0.2 },
]

// These are tried in turn to get away from another curve, with the sign of the other side. A wide
// bow with no belly gets around the labels of a column.
const detours = [
  Bow { shoulder: 0.35, belly: 0.2 },
  Bow { shoulder: 0.35, belly: 0.0 },
  Bow { shoulder: 0.6, belly: 0.0 },
  Bow { shoulder: 0.6, belly: 0.2 },
]

fn Bow.offset(self, along: F64, length: F64) -> F64 {
  to_shoulder = max(1.0 - min(along, length - along), 0.0)
  from_middle = 2.0 * along / length - 1.0
  @shoulder * (1.0 - to_shoulder.powi(2)) + @belly * (1.0 - from_middle.powi(2))
}

// `atoms` are in order from left to right, so that most can be skipped.
fn in_columns_near(atoms: [Point], bond: Bond) -> [Point] {
  first = atoms.partition_point(point => point.x < bond.from.x - out_of_reach)
  end = atoms.partition_point(point => point.x <= bond.to.x + out_of_reach)
  atoms[first..end]
}

// Returns the center of each label that's beside the line, as a distance along it and across it.
fn Line.labels_near(self, bond: Bond, atoms: [Point]) -> List<(F64, F64)> {
  var labels = List<(F64, F64)>()
  for point in in_columns_near(atoms, bond) {
    center = Vector.at(point).minus(@start).plus(label_center, 1.0)
    (along, across) = (center.dot_product(@along), center.dot_product(@across))
    if across.abs() < F64(out_of_reach)
        and 0.0 < along < @length
        and point != bond.from
        and point != bond.to {
      labels.push((along, across))
    }
  }

  labels
}

// Returns how far a bond with this bow cuts into one of the labels.
fn Line.overlap(self, bow: Bow, labels: [(F64, F64)]) -> F64 {
  reach = @across.x.abs() * label_half_size.x + @across.y.abs() * label_half_size.y
  var deepest = 0.0
  for (along, across) in labels {
    deepest = max(deepest, reach - (across - bow.offset(along, @length)).abs())
  }

  deepest
}

// A bond is direct unless an atom is in its way.
type Course = direct | bowed(Bow) | woven(Weave)

fn Course.bow(self) -> Bow {
  if self is :bowed(bow) { bow } else { straight }
}

pub type Route { pub readonly bond: Bond, course: Course }

pub fn Route.is_obstructed(self) -> Bool { @course is not :direct }

// Returns a route for each of the drawing's bonds.
pub fn routes(drawing: Drawing, view: View) -> List<Route> {
  atoms = drawing.atoms.keys().sorted()
  var all = drawing.bonds().map(bond => Route { bond, course: around_labels(bond, atoms) })
  var tracks = List<Track>()
  for index, route in all {
    if route.is_obstructed() { tracks.push(Track.of(index, route)) }
  }

  tracks.sort_by(track => turn_to_move(track.route.bond))
  for at in 0..tracks.size {
    if not tracks[at].touches_any(tracks) { continue }
    moved = tracks[at].on_other_side(tracks, atoms) else continue
    all[moved.index] = moved.route
    tracks[at] = moved
  }

  if view == :skeletal { clear_atoms(edit all, drawing, atoms) }
  all
}

// The shorter curve moves if it can, or else the one on the right. That's the less likely to begin
// under a molecule's number, and it doesn't depend on the order in which they were drawn.
fn turn_to_move(bond: Bond) -> (F64, Int, Int, Int, Int) {
  (Line.of(bond).length, -bond.from.x, -bond.from.y, -bond.to.x, -bond.to.y)
}

fn around_labels(bond: Bond, atoms: [Point]) -> Course {
  if bond.from.is_beside(bond.to) { return :direct }
  line = Line.of(bond)
  labels = line.labels_near(bond, atoms)
  if line.overlap(straight, labels) == 0.0 { return :direct }
  :bowed(bows.min_by(bow => line.overlap(bow, labels)) else panic("there are bows"))
}

// The part of a curve that's away from its ends. `index` is the position of its route.
type Track { index: Size, route: Route, path: Polyline }

fn Track.of(index: Size, take route: Route) -> Track {
  if route.course is :woven(weave) {
    return Track { index, path: Polyline(weave.middle()), route }
  }

  (line, bow) = (Line.of(route.bond), route.course.bow())
  middle = List.filled_by(9, eighths => 1.0 + (line.length - 2.0) * F64(eighths) / 8.0)
  stops = [0.5, 0.75] + middle + [line.length - 0.75, line.length - 0.5]
  Track { index, route, path: Polyline(stops.map(along => line.bowed(bow, 0.0, along))) }
}

// Any curve that's nearer than this to a bond's middle line would merge with it on the screen.
table clearance(order: Order) -> F64 {
  :single => 0.2
  :double => 0.35
  :triple => 0.5
}

fn Track.clearance_from(self, other: Track) -> F64 {
  max(clearance(@route.bond.order), clearance(other.route.bond.order))
}

fn Track.touches_any(self, tracks: [Track]) -> Bool {
  tracks.any(
    other => other.index != @index and @path.comes_within(@clearance_from(other), other.path)
  )
}

// Returns none unless that side is free of both labels and curves.
fn Track.on_other_side(self, tracks: [Track], atoms: [Point]) -> Track? {
  bond = @route.bond
  line = Line.of(bond)
  labels = line.labels_near(bond, atoms)
  side = if @route.course.bow().shoulder > 0.0 { -1.0 } else { 1.0 }
  for detour in detours {
    bow = Bow { shoulder: side * detour.shoulder, belly: side * detour.belly }
    if line.overlap(bow, labels) > 0.0 { continue }
    moved = Track.of(@index, Route { bond, course: :bowed(bow) })
    if not moved.touches_any(tracks) { return moved }
  }

  none
}

// In a skeleton, a bond's middle line stays this far from other atoms if it can, and otherwise half
// a step. Any nearer, its outer line would seem to end at a dot on the screen.
table room_for(order: Order) -> F64 {
  :single => 0.38
  :double => 0.495
  :triple => 0.56
}

// Moves each bond that's too near an atom that it doesn't join.
fn clear_atoms(edit all: List<Route>, drawing: Drawing, atoms: [Point]) {
  var tracks = List<Track>()
  for index, route in all {
    if not route.bond.from.is_beside(route.bond.to) { tracks.push(Track.of(index, route)) }
  }

  tracks.sort_by(track => turn_to_move(track.route.bond))
  var cramped = List<Track>()
  for at in 0..tracks.size {
    obstacles = obstacles_near(tracks[at].route.bond, drawing, atoms)
    if tracks[at].route.is_clear_of(obstacles) { continue }

    choices = tracks[at].ways_around(obstacles)
    tracks[at] = choices.first_where(choice => not choice.runs_along_any(tracks)) else {
      cramped.push(choices[0])
      choices[0]
    }
  }

  // If a bond had to run along another, that one moves away if it can.
  for at in 0..tracks.size {
    if not tracks[at].runs_along_any(cramped) { continue }
    choices = tracks[at].ways_around(obstacles_near(tracks[at].route.bond, drawing, atoms))
    tracks[at] = choices.first_where(choice => not choice.runs_along_any(tracks)) else continue
  }

  for track in tracks { all[track.index] = track.route }
}

// Unlike two that cross, bonds that run along each other are hard to tell apart.
fn Track.runs_along_any(self, tracks: [Track]) -> Bool {
  tracks.any(
    other => other.index != @index and @path.runs_along(@clearance_from(other), other.path)
  )
}

// Returns the points of the other atoms near a bond, and the center of each of their wide labels.
fn obstacles_near(bond: Bond, drawing: Drawing, atoms: [Point]) -> List<Vector> {
  (from, to) = (Vector.at(bond.from), Vector.at(bond.to))
  var obstacles = List<Vector>()
  for point in in_columns_near(atoms, bond) {
    if point == bond.from or point == bond.to { continue }
    if not Vector.at(point).is_within(weaves.reach, from, to) { continue }
    obstacles.push(Vector.at(point))
    if label(point, drawing.atoms[point], :skeletal).char_count() > 2 {
      obstacles.push(Vector.at(point).plus(label_center, 1.0))
    }
  }

  obstacles
}

fn Route.is_clear_of(self, obstacles: [Vector]) -> Bool {
  room = room_for(@bond.order)
  not @strand(0.0).any(curve => obstacles.any(obstacle => curve.comes_within(room, obstacle)))
}

// The shoulders of the bows that are tried before a bond has to weave.
const wider_shoulders = [0.5, 0.6, 0.7]

// Returns the ways that touch no atom, the plainest first. The weaves are always among them.
fn Track.ways_around(self, obstacles: [Vector]) -> List<Track> {
  bond = @route.bond
  var courses: List<Course> = [:direct]
  own_side = if @route.course.bow().shoulder < 0.0 { -1.0 } else { 1.0 }
  for side in [own_side, -own_side] {
    for shoulder in wider_shoulders {
      courses.push(:bowed(Bow { shoulder: side * shoulder, belly: 0.0 }))
    }
  }

  courses.retain(course => Route { bond, course }.is_clear_of(obstacles))
  for lean in Lean.all {
    courses.push(:woven(Weave(bond, lean, obstacles, room_for(bond.order))))
  }

  courses.map(course => Track.of(@index, Route { bond, course }))
}

// Returns a strand for each of a bond's lines, `gap` apart.
pub fn Route.strands(self, gap: F64) -> List<Strand> {
  lines = @bond.order.lines
  List.filled_by(lines, index => @strand(gap * (F64(index) - F64(lines - 1) / 2.0)))
}

fn Route.strand(self, shift: F64) -> Strand {
  if @course is :woven(weave) { return weave.strand(shift) }

  (line, bow) = (Line.of(@bond), @course.bow())
  joints: List<F64> = if @is_obstructed() {
    [0.0, 1.0, line.length - 1.0, line.length]
  } else {
    [0.0, line.length]
  }

  List.filled_by(joints.size - 1, at => line.curve(bow, shift, joints[at], joints[at + 1]))
}

// Between two joints a bow is a parabola, so three of its points fix the curve.
fn Line.curve(self, bow: Bow, shift: F64, start: F64, end: F64) -> Curve {
  (from, to) = (@bowed(bow, shift, start), @bowed(bow, shift, end))
  middle = @bowed(bow, shift, (start + end) / 2.0)
  Curve { from, control: middle.plus(middle.minus(midpoint(from, to)), 1.0), to }
}

fn Line.bowed(self, bow: Bow, shift: F64, along: F64) -> Vector {
  @start.plus(@along, along).plus(@across, shift + bow.offset(along, @length))
}
