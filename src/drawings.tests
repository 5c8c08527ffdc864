import ./samples { Edit, drawn_by, smiles }

test "hydrogens make way for single, double and triple bonds" {
  expect smiles("CC=CC#CO").atoms.map((_, atom) => atom.implied_hydrogens()) == [3, 1, 1, 0, 0, 1]
}

test "changing an atom's element keeps its bonds, even if they're too many" {
  var drawing = smiles("CC=C")
  drawing.place(Point(1, 0), :oxygen)
  expect drawing == smiles("CO=C")
  expect drawing.atoms.map((_, atom) => atom.is_overloaded()) == [false, true, false]
}

test "erasing an atom takes its bonds with it" {
  var drawing = smiles("CCO")
  drawing.erase(Point(1, 0))
  expect drawing.bonds().is_empty() and drawing.molecules().size == 2
}

test "each atom is in exactly one molecule, with all of its bonds" (edits: List<Edit>) {
  drawing = drawn_by(edits)
  molecules = drawing.molecules()
  expect molecules.sum(molecule => molecule.atoms.size) == drawing.atoms.size
  for point, atom in drawing.atoms {
    expect molecules.count(molecule => molecule.atoms.get(point) == atom) == 1
  }
}

test "atoms that are side by side but not bonded are separate molecules" {
  expect smiles("CC.O.C1CC1").molecules().map(molecule => molecule.atoms.size) == [2, 1, 3]
}

test "atoms keep their order and their bonds when they move, and never share a point" {
  drawing = smiles("C1=NC1.O")
  lowered = drawing.rearranged(point => point.plus(Point(0, 3))) else panic("there's room")
  expect lowered == smiles("C1=NC1.O", y: 3)
  expect lowered.atoms.keys() == smiles("C1=NC1.O", y: 3).atoms.keys()
  expect drawing.rearranged(point => Point(point.x % 3, 0)) is none
}
