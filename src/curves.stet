// The path that a bond takes. It's straight, unless that would run through another atom and so
// look like two bonds. A curve that would touch another goes around the other way, if that's free.
// In a skeleton, a bond that's still too near an atom swings wider, or else weaves between them.
import ./bows { Bow, Line, straight }
import ./drawings { Bond, Drawing, Order }
import ./geometry { Polyline, Vector }
import ./grid { Point }
import ./labels { View, label }
import ./routes { Course, Route }
import ./weaves { Lean, Weave }

// All distances are in steps of the grid. A label such as CH₂ starts at its atom's point, so its
// center is to the right of that.
const label_center = Vector { x: 0.2, y: 0.0 }
const label_half_size = Vector { x: 0.35, y: 0.25 }  // with a little room to spare
const out_of_reach = 2  // No bow comes near a label that's this far from the straight line.

// The first of these that's clear of every label is used, or else the one that cuts in least. The
// flat ones fit between two full rows or columns, and the widest get around a label's far end.
const first_bows = [
  straight,
  Bow { shoulder: 0.35, belly: 0.2 },
  Bow { shoulder: -0.35, belly: -0.2 },
  Bow { shoulder: 0.35, belly: 0.0 },
  Bow { shoulder: -0.35, belly: 0.0 },
  Bow { shoulder: 0.6, belly: 0.2 },
  Bow { shoulder: -0.6, belly: -0.2 },
]

// These are tried in turn to get away from another curve, with the sign of the other side. A wide
// bow with no belly gets around the labels of a column.
const detours = [
  Bow { shoulder: 0.35, belly: 0.2 },
  Bow { shoulder: 0.35, belly: 0.0 },
  Bow { shoulder: 0.6, belly: 0.0 },
  Bow { shoulder: 0.6, belly: 0.2 },
]

// `atoms` are in order from left to right, so that most can be skipped.
fn in_columns_near(atoms: [Point], bond: Bond) -> [Point] {
  first = atoms.partition_point(point => point.x < bond.from.x - out_of_reach)
  end = atoms.partition_point(point => point.x <= bond.to.x + out_of_reach)
  atoms[first..end]
}

// Returns the center of each label that's beside the line, as a distance along it and across it.
fn labels_near(line: Line, bond: Bond, atoms: [Point]) -> List<(F64, F64)> {
  var labels = List<(F64, F64)>()
  for point in in_columns_near(atoms, bond) {
    center = Vector.at(point).minus(line.start).plus(label_center, 1.0)
    (along, across) = (center.dot_product(line.along), center.dot_product(line.across))
    if across.abs() < F64(out_of_reach)
        and 0.0 < along < line.length
        and point != bond.from
        and point != bond.to {
      labels.push((along, across))
    }
  }

  labels
}

// Returns how far a bond with this bow cuts into one of the labels.
fn overlap(line: Line, bow: Bow, labels: [(F64, F64)]) -> F64 {
  reach = line.across.x.abs() * label_half_size.x + line.across.y.abs() * label_half_size.y
  var deepest = 0.0
  for (along, across) in labels {
    deepest = max(deepest, reach - (across - bow.offset(along, line.length)).abs())
  }

  deepest
}

// Returns a route for each of the drawing's bonds.
pub fn routes_in(drawing: Drawing, view: View) -> List<Route> {
  atoms = drawing.atoms.keys().sorted()
  var all = drawing.bonds().map(bond => Route { bond, course: around_labels(bond, atoms) })
  var tracks = List<Track>()
  for index, route in all {
    if route.is_obstructed() { tracks.push(Track.of(index, route)) }
  }

  tracks.sort_by(track => turn_to_move(track.route.bond))
  for at in 0..tracks.size {
    if not tracks[at].touches_any(tracks) { continue }
    moved = tracks[at].on_other_side(tracks, atoms) else continue
    all[moved.index] = moved.route
    tracks[at] = moved
  }

  if view == :skeletal { clear_atoms(edit all, drawing, atoms) }
  all
}

// The shorter curve moves if it can, or else the one on the right. That's the less likely to begin
// under a molecule's number, and it doesn't depend on the order in which they were drawn.
fn turn_to_move(bond: Bond) -> (F64, Int, Int, Int, Int) {
  (Line.of(bond).length, -bond.from.x, -bond.from.y, -bond.to.x, -bond.to.y)
}

fn around_labels(bond: Bond, atoms: [Point]) -> Course {
  if bond.from.is_beside(bond.to) { return :direct }
  line = Line.of(bond)
  labels = labels_near(line, bond, atoms)
  if overlap(line, straight, labels) == 0.0 { return :direct }
  :bowed(first_bows.min_by(bow => overlap(line, bow, labels)) else panic("there are bows"))
}

// The part of a curve that's away from its ends. `index` is the position of its route.
type Track { index: Size, route: Route, path: Polyline }

fn Track.of(index: Size, take route: Route) -> Track {
  Track { index, path: Polyline(route.middle_points()), route }
}

// Any curve that's nearer than this to a bond's middle line would merge with it on the screen.
table clearance(order: Order) -> F64 {
  :single => 0.2
  :double => 0.35
  :triple => 0.5
}

fn Track.clearance_from(self, other: Track) -> F64 {
  max(clearance(@route.bond.order), clearance(other.route.bond.order))
}

fn Track.touches_any(self, tracks: [Track]) -> Bool {
  tracks.any(
    other => other.index != @index and @path.comes_within(@clearance_from(other), other.path)
  )
}

// Returns none unless that side is free of both labels and curves.
fn Track.on_other_side(self, tracks: [Track], atoms: [Point]) -> Track? {
  bond = @route.bond
  line = Line.of(bond)
  labels = labels_near(line, bond, atoms)
  side = if @route.side() == 1.0 { -1.0 } else { 1.0 }
  for detour in detours {
    bow = detour.toward(side)
    if overlap(line, bow, labels) > 0.0 { continue }
    moved = Track.of(@index, Route { bond, course: :bowed(bow) })
    if not moved.touches_any(tracks) { return moved }
  }

  none
}

// In a skeleton, a bond's middle line stays this far from other atoms if it can, and otherwise half
// a step. Any nearer, its outer line would seem to end at a dot on the screen.
table room_for(order: Order) -> F64 {
  :single => 0.38
  :double => 0.495
  :triple => 0.56
}

// Moves each bond that's too near an atom that it doesn't join.
fn clear_atoms(edit all: List<Route>, drawing: Drawing, atoms: [Point]) {
  var tracks = List<Track>()
  for index, route in all {
    if not route.bond.from.is_beside(route.bond.to) { tracks.push(Track.of(index, route)) }
  }

  tracks.sort_by(track => turn_to_move(track.route.bond))
  var cramped = List<Track>()
  for at in 0..tracks.size {
    obstacles = obstacles_near(tracks[at].route.bond, drawing, atoms)
    if is_clear_of(tracks[at].route, obstacles) { continue }

    choices = tracks[at].ways_around(obstacles)
    tracks[at] = choices.first_where(choice => not choice.runs_along_any(tracks)) else {
      cramped.push(choices[0])
      choices[0]
    }
  }

  // If a bond had to run along another, that one moves away if it can.
  for at in 0..tracks.size {
    if not tracks[at].runs_along_any(cramped) { continue }
    choices = tracks[at].ways_around(obstacles_near(tracks[at].route.bond, drawing, atoms))
    tracks[at] = choices.first_where(choice => not choice.runs_along_any(tracks)) else continue
  }

  for track in tracks { all[track.index] = track.route }
}

// Unlike two that cross, bonds that run along each other are hard to tell apart.
fn Track.runs_along_any(self, tracks: [Track]) -> Bool {
  tracks.any(
    other => other.index != @index and @path.runs_along(@clearance_from(other), other.path)
  )
}

// Returns the points of the other atoms near a bond, and the center of each of their wide labels.
fn obstacles_near(bond: Bond, drawing: Drawing, atoms: [Point]) -> List<Vector> {
  (from, to) = (Vector.at(bond.from), Vector.at(bond.to))
  var obstacles = List<Vector>()
  for point in in_columns_near(atoms, bond) {
    if point == bond.from or point == bond.to { continue }
    if not Vector.at(point).is_within(weaves.reach, from, to) { continue }
    obstacles.push(Vector.at(point))
    if label(point, drawing.atoms[point], :skeletal).char_count() > 2 {
      obstacles.push(Vector.at(point).plus(label_center, 1.0))
    }
  }

  obstacles
}

fn is_clear_of(route: Route, obstacles: [Vector]) -> Bool {
  room = room_for(route.bond.order)
  not route.middle_line()
    .any(curve => obstacles.any(obstacle => curve.comes_within(room, obstacle)))
}

// The shoulders of the bows that are tried before a bond has to weave.
const wider_shoulders = [0.5, 0.6, 0.7]

// Returns the ways that touch no atom, the plainest first. The weaves are always among them.
fn Track.ways_around(self, obstacles: [Vector]) -> List<Track> {
  bond = @route.bond
  var courses: List<Course> = [:direct]
  own_side = @route.side() else 1.0
  for side in [own_side, -own_side] {
    for shoulder in wider_shoulders {
      courses.push(:bowed(Bow { shoulder: side * shoulder, belly: 0.0 }))
    }
  }

  courses.retain(course => is_clear_of(Route { bond, course }, obstacles))
  for lean in Lean.all {
    courses.push(:woven(Weave(bond, lean, obstacles, room_for(bond.order))))
  }

  courses.map(course => Track.of(@index, Route { bond, course }))
}
