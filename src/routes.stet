// The path that a bond takes, and the lines that it's drawn with. curves.stet chooses the paths.
import ./bows { Bow, Line }
import ./drawings { Bond }
import ./geometry { Curve, Vector }
import ./grid { Point }
import ./weaves { Weave }

// A bond is direct unless an atom is in its way.
pub type Course = direct | bowed(Bow) | woven(Weave)

pub data Route { bond: Bond, course: Course }

pub fn Route.is_obstructed(self) -> Bool { @course is not :direct }

// Returns 1 or -1 for the side that it swings to. A straight line has none, and nor does a weave,
// which may wind to both.
pub fn Route.side(self) -> F64? {
  :bowed(bow) = @course else return none
  if bow.shoulder > 0.0 { 1.0 } else if bow.shoulder < 0.0 { -1.0 } else { none }
}

// One line of a bond. Each curve begins where the last one ends.
pub type Strand = List<Curve>

// Returns a strand for each of a bond's lines, `gap` apart.
pub fn Route.strands(self, gap: F64) -> List<Strand> {
  lines = @bond.order.lines
  List.filled_by(lines, index => @strand(gap * (F64(index) - F64(lines - 1) / 2.0)))
}

// Returns the line that the strands are centered on.
pub fn Route.middle_line(self) -> Strand { @strand(0.0) }

fn Route.strand(self, shift: F64) -> Strand {
  match @course {
    :direct => Line.of(@bond).straight_strand(shift)
    :bowed(bow) => Line.of(@bond).bowed_strand(bow, shift)
    :woven(weave) => weave.strand(shift)
  }
}

// Returns points along it, without the half step at each end.
pub fn Route.middle_points(self) -> List<Vector> {
  match @course {
    :direct => Line.of(@bond).middle(bows.straight)
    :bowed(bow) => Line.of(@bond).middle(bow)
    :woven(weave) => weave.middle()
  }
}

// Returns the atoms whose columns are nearer than `reach` to one that the bond spans, which
// includes every atom that's so near to the bond. They're in order from left to right, so most are
// skipped.
pub fn in_columns_near(atoms: [Point], bond: Bond, reach: F64) -> [Point] {
  first = atoms.partition_point(point => F64(bond.from.x - point.x) >= reach)
  end = atoms.partition_point(point => F64(point.x - bond.to.x) < reach)
  atoms[first..end]
}
