// A way for a bond to wind between atoms, however closely they're packed.
//
// The bond's straight line passes through a staircase of the grid's squares. A walk from the middle
// of each square to the next is never within half a step of a point of the grid. A weave is that
// walk, with short cuts where there's room.
import ./drawings { Bond }
import ./geometry { Curve, Vector, midpoint }
import ./grid { Point }

// Straight stretches between `corners`, the first and last of which are the bond's ends.
pub data Weave { corners: List<Vector> }

// Which staircase a weave takes. The first two follow the line, and differ in how they go around a
// point that's right on it. The others are shifted toward that side, by this many half squares.
pub table Lean | is_across_first: Bool | halves: Int {
  across       | true                  | 0
  down         | false                 | 0
  more_across  | true                  | 1
  more_down    | false                 | 1
  most_across  | true                  | 2
  most_down    | false                 | 2
}

// A weave can't come near an atom that's this far from the straight line.
pub const reach = 3.0

// A short cut has to be `room` away from each of the obstacles.
pub fn Weave.new(bond: Bond, lean: Lean, obstacles: [Vector], room: F64) -> Weave {
  stairs = Staircase { bond, lean }
  var corners: List<Vector> = [stairs.stop(0)], reached = 0
  while reached < stairs.last_stop() {
    // The next stop is always in reach. This looks for a farther one, by halves.
    from = stairs.stop(reached)
    var blocked = stairs.last_stop() + 1, tried = stairs.last_stop()
    reached += 1
    while reached < tried {
      to = stairs.stop(tried)
      if is_lane(from, to) or not obstacles.any(obstacle => obstacle.is_within(room, from, to)) {
        reached = tried
      } else {
        blocked = tried
      }

      tried = (reached + blocked) / 2
    }

    corners.push(stairs.stop(reached))
  }

  corners.dedup()
  Weave { corners }
}

// It runs straight between two rows or two columns, as the walk itself does.
fn is_lane(from: Vector, to: Vector) -> Bool {
  (from.x == to.x and from.x != from.x.floor()) or (from.y == to.y and from.y != from.y.floor())
}

data Staircase { bond: Bond, lean: Lean }

// Returns how many steps the bond goes across and down, whether that's up or down.
fn Staircase.size(self) -> Point {
  Point(@bond.to.x - @bond.from.x, (@bond.to.y - @bond.from.y).abs())
}

fn Staircase.last_stop(self) -> Int { @size().x + @size().y + 2 }

// The stops are the bond's start, the middle of each square, and the bond's end.
fn Staircase.stop(self, number: Int) -> Vector {
  if number == 0 { return Vector.at(@bond.from) }
  if number == @last_stop() { return Vector.at(@bond.to) }

  wanted = if @lean.is_across_first { @size().x } else { @size().y }
  var taken = number - 1

  // A last step that only goes past the end would have to double back, so it stays where it was.
  if number == @last_stop() - 1 and @steps_first(wanted, taken - 1) < wanted { taken -= 1 }

  steps = @steps_first(wanted, taken)
  (first, second) = (F64(steps) + 0.5, F64(taken - steps) - 0.5)
  (across, down) = if @lean.is_across_first { (first, second) } else { (second, first) }
  start = Vector.at(@bond.from)
  Vector {
    x: start.x + across,
    y: if @bond.to.y < @bond.from.y { start.y - down } else { start.y + down },
  }
}

// Returns how many of the steps that were taken are among the `wanted` that it prefers to take
// first.
fn Staircase.steps_first(self, wanted: Int, taken: Int) -> Int {
  total = @size().x + @size().y
  min((wanted * taken + total * @lean.halves / 2) / total, min(wanted, taken))
}

// Returns a line that's `shift` to one side of the weave. Its corners are rounded, since a sharp
// one would read as a carbon.
pub fn Weave.strand(self, shift: F64) -> List<Curve> {
  stretches = List.filled_by(@corners.size - 1, at => @stretch(at, shift))
  var strand = List<Curve>()
  for at, (along, straight) in stretches {
    if at > 0 {
      // The control point is where the two stretches would meet.
      (came, before) = stretches[at - 1]
      outward = came.across().plus(along.across(), 1.0)
      control = @corners[at].plus(outward, shift / (1.0 + came.dot_product(along)))
      strand.push(Curve { from: before.to, control, to: straight.from })
    }

    if straight.from != straight.to { strand.push(straight) }
  }

  strand
}

// A turn starts this far from its corner. Any wider, and a triple bond would brush the atom inside.
const turning_room = 0.35

// Returns the direction from a corner to the next, and what's left straight between them.
fn Weave.stretch(self, at: Size, shift: F64) -> (Vector, Curve) {
  (start, end) = (@corners[at], @corners[at + 1])
  along = start.direction_to(end)
  rounded = min(end.minus(start).length() / 2.0, turning_room)
  from = start.plus(along, if at == 0 { 0.0 } else { rounded }).plus(along.across(), shift)
  to = end
    .plus(along, if at + 2 == @corners.size { 0.0 } else { -rounded })
    .plus(along.across(), shift)
  (along, Curve { from, control: midpoint(from, to), to })
}

// Returns points along the weave, without the half step at each end.
pub fn Weave.middle(self) -> List<Vector> {
  var points = copy @corners
  last = points.size - 1
  points[0] = @corners[0].plus(@corners[0].direction_to(@corners[1]), 0.5)
  points[last] = @corners[last].plus(@corners[last].direction_to(@corners[last - 1]), 0.5)
  points
}
