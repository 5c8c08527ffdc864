// How routes take turns to move, and when two of them are too close together. All distances are in
// steps of the grid.
import ./bows { Line }
import ./drawings { Bond, Order }
import ./geometry { Polyline }
import ./routes { Course, Route }

// The part of a route that's away from its ends. `index` is the route's position among them all.
pub type Track { index: Size, pub readonly route: Route, path: Polyline }

pub fn Track.of(index: Size, take route: Route) -> Track {
  Track { index, path: Polyline(route.middle_points()), route }
}

// Returns the same bond's track on another course.
pub fn Track.taking(self, take course: Course) -> Track {
  Track.of(@index, Route { bond: @route.bond, course })
}

// Gives `move` a track for each route that may move, in the order of their turns, and keeps the
// routes that it leaves them on.
pub fn reroute(edit all: List<Route>, may_move: fn(Route) -> Bool, move: fn(edit List<Track>)) {
  var tracks = List<Track>()
  for index, route in all {
    if may_move(route) { tracks.push(Track.of(index, route)) }
  }

  tracks.sort_by(track => turn_to_move(track.route.bond))
  move(edit tracks)
  for track in take tracks { all[track.index] = track.route }
}

// The shorter curve moves if it can, or else the one on the right. That's the less likely to begin
// under a molecule's number, and it doesn't depend on the order in which they were drawn.
fn turn_to_move(bond: Bond) -> (F64, Int, Int, Int, Int) {
  (Line.of(bond).length, -bond.from.x, -bond.from.y, -bond.to.x, -bond.to.y)
}

// Any curve that's nearer than this to a bond's middle line would merge with it on the screen.
table clearance(order: Order) -> F64 {
  :single => 0.2
  :double => 0.35
  :triple => 0.5
}

fn Track.clearance_from(self, other: Track) -> F64 {
  max(clearance(@route.bond.order), clearance(other.route.bond.order))
}

pub fn Track.touches_any(self, tracks: [Track]) -> Bool {
  tracks.any(
    other => other.index != @index and @path.comes_within(@clearance_from(other), other.path)
  )
}

// Unlike two that cross, bonds that run along each other are hard to tell apart.
pub fn Track.runs_along_any(self, tracks: [Track]) -> Bool {
  tracks.any(
    other => other.index != @index and @path.runs_along(@clearance_from(other), other.path)
  )
}
