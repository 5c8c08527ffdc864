import ./samples { smiles }

test "five drawings of C₅H₁₂ turn out to be three molecules" {
  survey = Survey(smiles("CCCCC.CC(C)CC.C(CC)CC.CCC(C)C.CC(C)(C)C"))
  expect survey.molecules.map(molecule => molecule.likeness.text())
    == ["", "isomer of #1", "same as #1", "same as #2", "isomer of #1"]
  expect survey.different_count() == 3
}

test "a third copy is compared with the first" {
  expect Survey(smiles("O.N.O.O")).molecules.map(molecule => molecule.likeness.text())
    == ["", "", "same as #1", "same as #1"]
}

test "atoms that correspond share a number, and only in duplicates" {
  drawing = smiles("CCO.OCC.COC")
  survey = Survey(drawing)
  expect drawing.atoms.map((point, _) => survey.roles.get(point)?.number else 0)
    == [1, 2, 3, 3, 2, 1, 0, 0, 0]
}
