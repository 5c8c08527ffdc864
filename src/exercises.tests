import ./samples { meta, ortho_double, ortho_single, smiles }

fn answers(drawn: Str) -> List<Size?> {
  exercise = Exercise("Pentanes", smiles("CCCCC.CC(C)CC.CC(C)(C)C"))
  found = exercise.answers_in(Survey(smiles(drawn)))
  expect found.all(answer => answer?.strictness != :up_to_resonance)
  found.map(answer => answer?.index)
}

test "a target is found however it's drawn, but only once" {
  expect answers("") == [none, none, none]
  expect answers("O.CCC(C)C.C(C)(C)CC") == [none, 1, none]
  expect answers("C(C)(C)(C)C.HCCCCC.CCC(C)C") == [1, 2, 0]
}

test "a target doesn't count as part of a larger molecule, or in pieces" {
  expect answers("CCCCCC.CCC.CC.C1CCCC1") == [none, none, none]
}

test "a molecule that the teacher drew twice is one target" {
  expect Exercise("Twice", smiles("CCO.OCC.COC")).targets.size == 2
}

test "a teacher's resonance forms are one target, the first that she drew" {
  exercise = Exercise("Xylenes", smiles("{ortho_single}.{ortho_double}.{ortho_double}.{meta}"))
  expect exercise.targets.map(target => target.likeness.text()) == ["", "isomer of #1"]
  expect exercise.targets[0].drawing == smiles(ortho_single)
}

test "the earliest exact drawing answers a target, or else the earliest resonance form" {
  (drawn, answer) = each(
    ("O.{ortho_double}.{ortho_double}", Answer { index: 1, strictness: :up_to_resonance }),
    ("{ortho_double}.{ortho_single}.{ortho_single}", Answer { index: 1, strictness: :exact }),
    ("{ortho_single}.{ortho_double}", Answer { index: 0, strictness: :exact }),
  )
  exercise = Exercise("Xylenes", smiles("{ortho_single}.{ortho_double}.{meta}"))
  expect exercise.answers_in(Survey(smiles(drawn))) == [answer, none]
}

test "an exercise needs molecules that can exist" {
  expect Exercise("None", Drawing()) fails :empty
  expect Exercise("Wrong", smiles("C.CFC")) fails :overloaded
}
