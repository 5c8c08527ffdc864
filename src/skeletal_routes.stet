// The stage that only a skeleton has. A bond that's still too near an atom swings wider, or else
// weaves between them. All distances are in steps of the grid, and `atoms` are always in order from
// left to right.
import ./bows { Bow }
import ./drawings { Bond, Drawing, Order }
import ./geometry { Vector }
import ./grid { Point }
import ./labels { label, label_center }
import ./routes { Course, Route, in_columns_near }
import ./tracks { Track }
import ./weaves { Lean, Weave }

// A bond's middle line stays this far from other atoms if it can, and otherwise half a step. Any
// nearer, its outer line would seem to end at a dot on the screen.
table room_for(order: Order) -> F64 {
  :single => 0.38
  :double => 0.495
  :triple => 0.56
}

// These are tried on each side before a bond has to weave.
const wider_bows = [
  Bow { shoulder: 0.5, belly: 0.0 },
  Bow { shoulder: 0.6, belly: 0.0 },
  Bow { shoulder: 0.7, belly: 0.0 },
]

// Moves each bond that's too near an atom that it doesn't join.
pub fn clear_atoms(edit tracks: List<Track>, drawing: Drawing, atoms: [Point]) {
  var cramped = List<Track>()
  for at in 0..tracks.size {
    obstacles = obstacles_near(tracks[at].route.bond, drawing, atoms)
    if is_clear_of(tracks[at].route, obstacles) { continue }

    choices = ways_around(tracks[at], obstacles)
    tracks[at] = choices.first_where(choice => not choice.runs_along_any(tracks)) else {
      cramped.push(choices[0])
      choices[0]
    }
  }

  // If a bond had to run along another, that one moves away if it can.
  for at in 0..tracks.size {
    if not tracks[at].runs_along_any(cramped) { continue }
    choices = ways_around(tracks[at], obstacles_near(tracks[at].route.bond, drawing, atoms))
    tracks[at] = choices.first_where(choice => not choice.runs_along_any(tracks)) else continue
  }
}

// Returns the points of the other atoms near a bond, and the center of each of their wide labels.
// A weave strays farther than any bow, so its reach does for both.
fn obstacles_near(bond: Bond, drawing: Drawing, atoms: [Point]) -> List<Vector> {
  (from, to) = (Vector.at(bond.from), Vector.at(bond.to))
  var obstacles = List<Vector>()
  for point in in_columns_near(atoms, bond, weaves.reach) {
    if point == bond.from or point == bond.to { continue }
    if not Vector.at(point).is_within(weaves.reach, from, to) { continue }
    obstacles.push(Vector.at(point))
    if label(point, drawing.atoms[point], :skeletal).char_count() > 2 {
      obstacles.push(Vector.at(point).plus(label_center, 1.0))
    }
  }

  obstacles
}

fn is_clear_of(route: Route, obstacles: [Vector]) -> Bool {
  room = room_for(route.bond.order)
  not route.middle_line()
    .any(curve => obstacles.any(obstacle => curve.comes_within(room, obstacle)))
}

// Returns the ways that touch no atom, the plainest first. The weaves are always among them.
fn ways_around(track: Track, obstacles: [Vector]) -> List<Track> {
  bond = track.route.bond
  var courses: List<Course> = [:direct]
  first_side = track.route.side() else 1.0
  for side in [first_side, -first_side] {
    for bow in wider_bows { courses.push(:bowed(bow.toward(side))) }
  }

  courses.retain(course => is_clear_of(Route { bond, course }, obstacles))
  for lean in Lean.all {
    courses.push(:woven(Weave(bond, lean, obstacles, room_for(bond.order))))
  }

  courses.map(course => track.taking(course))
}
