import ./matching { Shape }
import ./samples { smiles }

fn is_drawing_of(drawing: Drawing, molecule: Str) -> Bool {
  Shape(drawing).pairing_with(Shape(smiles(molecule)), :exact) is not none
}

test "each ring is what its name says, whichever way it faces" {
  (ring, molecule) = each(
    (Ring.cyclopropane, "C1CC1"),
    (Ring.cyclobutane, "C1CCC1"),
    (Ring.cyclopentane, "C1CCCC1"),
    (Ring.cyclohexane, "C1CCCCC1"),
    (Ring.cycloheptane, "C1CCCCCC1"),
    (Ring.cyclooctane, "C1CCCCCCC1"),
    (Ring.benzene, "C1=CC=CC=C1"),
  )
  var drawing = Drawing()
  ring.stamp(edit drawing, Point(3, -2), each(Orientation {}, grid.quarter_turn, grid.mirror))
  expect is_drawing_of(drawing, molecule)
}

test "a benzene ring stamped on any side of another makes naphthalene" {
  var drawing = Drawing()
  (x, y) = each((2, 0), (-2, 0), (1, 2), (-1, 2), (1, -2), (-1, -2))
  for at in [Point(0, 0), Point(x, y)] { Ring.benzene.stamp(edit drawing, at, Orientation {}) }
  expect ["C1=CC=C2C=CC=CC2=C1", "C1=CC2=C(C=C1)C=CC=C2"].any(form => is_drawing_of(drawing, form))
}

test "a ring keeps the atom that it lands on" {
  var drawing = smiles("CN")
  Ring.cyclopentane.stamp(edit drawing, Point(1, 0), Orientation {})
  expect is_drawing_of(drawing, "CN1CCCC1")
}
