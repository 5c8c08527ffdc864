import ./samples { smiles }

fn answers(drawn: Str) -> List<Size?> {
  Exercise("Pentanes", smiles("CCCCC.CC(C)CC.CC(C)(C)C")).answers_in(Survey(smiles(drawn)))
}

test "a target is found however it's drawn, but only once" {
  expect answers("") == [none, none, none]
  expect answers("O.CCC(C)C.C(C)(C)CC") == [none, 1, none]
  expect answers("C(C)(C)(C)C.HCCCCC.CCC(C)C") == [1, 2, 0]
}

test "a target doesn't count as part of a larger molecule, or in pieces" {
  expect answers("CCCCCC.CCC.CC.C1CCCC1") == [none, none, none]
}

test "a molecule that the teacher drew twice is one target" {
  expect Exercise("Twice", smiles("CCO.OCC.COC")).targets.size == 2
}

test "an exercise needs molecules that can exist" {
  expect Exercise("None", Drawing()) fails :empty
  expect Exercise("Wrong", smiles("C.CFC")) fails :overloaded
}
