import ./grid { Point }
import ./samples { smiles }

// Returns 1 or -1 for the side of each curve, in the order of the bonds' ends.
fn sides(drawing: Drawing) -> List<Int> {
  in_order = routes(drawing).sorted_by(route => (route.bond.from, route.bond.to))
  in_order.filter_map(route => route.bow.map(bow => if bow.shoulder > 0.0 { 1 } else { -1 }))
}

test "the shorter of two curves moves, unless an atom is on its other side" {
  var drawing = Drawing()
  for at in 0..7 {
    drawing.join(Point(2 * at, at), Point(2 * at + 2, at + 1), :single)
  }

  drawing.join(Point(0, 0), Point(6, 3), :single)
  drawing.join(Point(4, 2), Point(14, 7), :single)
  expect sides(drawing) == [-1, 1]

  drawing.place(Point(1, 0), :oxygen)
  expect sides(drawing) == [1, -1]
}

test "a curve doesn't move into a third" {
  var drawing = smiles("C1C2CCC2C1")
  expect sides(drawing) == [1, -1]

  for x in 0..5 { drawing.join(Point(x, -1), Point(x + 1, -1), :single) }
  drawing.join(Point(0, -1), Point(5, -1), :single)
  expect sides(drawing) == [1, 1, 1]
}

test "curves that meet only at an atom, or that are a row apart, stay where they are" {
  expect sides(smiles("C1CC12CC2")) == [1, 1]

  var drawing = smiles("C1CC1")
  drawing.place(Point(1, 1), :oxygen)
  drawing.join(Point(0, 1), Point(2, 1), :triple)
  expect sides(drawing) == [1, 1]
}

test "two curves of any length are parted" {
  var drawing = smiles("C.C.C")
  far = 1_000_000_000
  drawing.join(Point(0, 0), Point(far, 0), :single)
  drawing.join(Point(1, 0), Point(far - 1, 0), :single)
  expect sides(drawing) == [1, -1]
}
