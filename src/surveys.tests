import ./samples { Edit, drawn_by, meta, ortho_double, ortho_single, smiles }

fn notes(drawn: Str) -> List<Text> {
  Survey(smiles(drawn)).molecules.map(molecule => molecule.likeness.text())
}

test "five drawings of C₅H₁₂ turn out to be three molecules" {
  survey = Survey(smiles("CCCCC.CC(C)CC.C(CC)CC.CCC(C)C.CC(C)(C)C"))
  expect survey.molecules.map(molecule => molecule.likeness.text())
    == ["", "isomer of #1", "same as #1", "same as #2", "isomer of #1"]
  expect survey.different_count() == 3
}

test "a third copy is compared with the first" {
  expect Survey(smiles("O.N.O.O")).molecules.map(molecule => molecule.likeness.text())
    == ["", "", "same as #1", "same as #1"]
}

test "a molecule is the same if it can be, or else a resonance form, or else an isomer" {
  drawn = "{meta}.{ortho_single}.{ortho_double}.{ortho_double}.{ortho_single}"
  expect notes(drawn) == ["", "isomer of #1", "resonance of #2", "same as #3", "same as #2"]
  expect Survey(smiles(drawn)).different_count() == 2
}

test "each of three resonance forms names the earliest" {
  expect notes("CC1=CC=C2C=CC=CC2=C1.CC1=CC2=C(C=C1)C=CC=C2.CC1C=CC2=CC=CC=C2C=1")
    == ["", "resonance of #1", "resonance of #1"]
}

test "naphthalene has resonance forms, but toluene's are the same" {
  expect notes("C1=CC2=C(C=C1)C=CC=C2.C1=CC=C2C=CC=CC2=C1") == ["", "resonance of #1"]
  expect notes("CC1=CC=CC=C1.CC1C=CC=CC=1") == ["", "same as #1"]
}

test "moving a double bond makes an isomer if a hydrogen has to move too" {
  expect notes(each("C=CCC.CC=CC", "CC=O.C=CO", "C1=CC=CCC1.C1=CCC=CC1")) == ["", "isomer of #1"]
}

test "the atoms of resonance forms aren't numbered" {
  expect Survey(smiles("{ortho_single}.{ortho_double}")).roles.is_empty()
}

test "atoms that correspond share a match number, and only in duplicates" {
  drawing = smiles("CCO.OCC.COC")
  survey = Survey(drawing)
  expect drawing.atoms.map((point, _) => survey.roles.get(point)?.match_number else 0)
    == [1, 2, 3, 3, 2, 1, 0, 0, 0]
}

test "atoms that share a match number have the same element and the same bonds" (
  edits: List<Edit>,
) {
  original = drawn_by(edits)
  var drawing = copy original
  below = Point(0, 5)
  for point in original.atoms.keys().reversed() {
    drawing.place(point.plus(below), original.atoms[point].element)
  }

  for bond in original.bonds() {
    drawing.join(bond.from.plus(below), bond.to.plus(below), bond.order)
  }

  survey = Survey(drawing)
  expect drawing.atoms.all((point, atom) => atom.element == :hydrogen or survey.roles.has(point))
  for point, role in survey.roles {
    for other, other_role in survey.roles {
      if point == other or role != other_role { continue }
      expect survey.index_at(point) != survey.index_at(other)
      expect drawing.element_at(point) == drawing.element_at(other)
      for neighbor, order in drawing.atoms[point].bonds {
        wanted = survey.roles.get(neighbor) else continue
        expect drawing.atoms[other].bonds.any(
          (end, found) => survey.roles.get(end) == wanted and found == order
        )
      }
    }
  }
}
