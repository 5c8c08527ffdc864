import ./samples { smiles }

// Pairs the atoms of `first`, in the order they're written, with these atoms of `second`.
fn accepts(first: Str, second: Str, partners: [Int], strictness: Strictness = :exact) -> Bool {
  var pairing = Map<Point, Point>()
  for x, partner in partners { pairing[Point(x, 0)] = Point(partner, 1) }
  is_valid(pairing, smiles(first), smiles(second, y: 1), strictness)
}

test "a right pairing is accepted" {
  expect accepts("CCO", "OCC", [2, 1, 0])
  expect accepts("C1CC1", "C1CC1", [1, 2, 0])
}

test "a wrong element, bond or bond order is rejected" {
  expect not accepts("CCO", "OCC", [0, 1, 2])
  expect not accepts("CCC", "CCC", [1, 0, 2])
  expect not accepts("C=CC", "C=CC", [2, 1, 0])
}

test "an atom or a bond that's left over is rejected" {
  expect not accepts("CC", "CC", [0])
  expect not accepts("CC", "CC.C", [0, 1])
  expect not accepts("CCC", "C1CC1", [0, 1, 2])
}

test "two atoms can't share a partner" {
  expect not accepts("C1CCCCC1", "C1CC1", [0, 1, 2, 0, 1, 2])
}

test "up to resonance, multiple bonds may lie elsewhere, but totals and neighbors have to match" {
  expect not accepts("C1=CC=C1", "C1=CC=C1", [1, 2, 3, 0])
  expect accepts("C1=CC=C1", "C1=CC=C1", [1, 2, 3, 0], :up_to_resonance)
  expect not accepts("C=CC", "C=CC", [2, 1, 0], :up_to_resonance)
  expect not accepts("C1=CC=C1", "C1=CC=C1", [0, 2, 1, 3], :up_to_resonance)
}
