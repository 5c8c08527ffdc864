import ./samples { Edit, drawn_by, smiles }

const saved = `{"kind":"sketch","atoms":[{"element":"carbon","x":0,"y":0},`
  + `{"element":"oxygen","x":1,"y":0}],"bonds":[{"from":0,"to":1,"order":"double"}]}`

expect decode_sketch(saved) == smiles("C=O")

test "a sketch reads back as it was, with its atoms in the same order" (edits: List<Edit>) {
  drawing = drawn_by(edits)
  read_back = decode_sketch(encode_sketch(drawing))
  expect read_back == drawing and read_back.atoms.keys() == drawing.atoms.keys()
}

test "a sketch that couldn't have been drawn is refused" {
  expect decode_sketch(saved.replace(`"x":1`, `"x":0`)) fails Flaw.atoms_overlap
  expect decode_sketch(saved.replace(`"x":1`, `"x":9223372036854775807`)) fails Flaw.off_the_sheet
  expect decode_sketch(
    saved.replace(`"to":1`, each(`"to":0`, `"to":2`, `"to":-1`))
  ) fails Flaw.loose_bond
  expect decode_sketch(
    saved.replace(`}]}`, `},{"from":1,"to":0,"order":"single"}]}`)
  ) fails Flaw.repeated_bond
  expect decode_sketch(each("", saved[..40], saved.replace("oxygen", "gold"))) fails json.Error {
    ..,
  }
}
