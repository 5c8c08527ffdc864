import ./samples { Edit, drawn_by, smiles }

const methanal = `{"kind":"sketch","atoms":[{"element":"carbon","x":0,"y":0},`
  + `{"element":"oxygen","x":1,"y":0}],"bonds":[{"from":0,"to":1,"order":"double"}]}`

expect decode_sketch(methanal) == smiles("C=O")

test "a sketch reads back as it was, with its atoms in the same order" (edits: List<Edit>) {
  drawing = drawn_by(edits)
  read_back = decode_sketch(encode_sketch(drawing))
  expect read_back == drawing and read_back.atoms.keys() == drawing.atoms.keys()
}

test "a sketch that couldn't have been drawn is refused" {
  expect decode_sketch(methanal.replace(`"x":1`, `"x":0`)) fails Flaw.atoms_overlap
  expect decode_sketch(
    methanal.replace(`"x":1`, `"x":9223372036854775807`)
  ) fails Flaw.off_the_sheet
  expect decode_sketch(
    methanal.replace(`"to":1`, each(`"to":0`, `"to":2`, `"to":-1`))
  ) fails Flaw.loose_bond
  expect decode_sketch(
    methanal.replace(`}]}`, `},{"from":1,"to":0,"order":"single"}]}`)
  ) fails Flaw.repeated_bond
  expect decode_sketch(
    each("", methanal[..40], methanal.replace("oxygen", "gold"))
  ) fails json.Error { .. }
}

test "an exercise reads back, and isn't mistaken for a sketch" {
  encoded = encode_exercise(Exercise("C₂H₆O", smiles("CCO.COC")))
  exercise = decode_exercise(encoded)
  expect exercise.title == "C₂H₆O" and exercise.drawing == smiles("CCO.COC")
  expect decode_sketch(encoded) fails Flaw.not_a_sketch
  expect decode_exercise(methanal) fails Flaw.not_an_exercise
}
