import ./samples { smiles }

const right = Point(1, 0)
const left = Point(-1, 0)

test "the pen draws a chain, and going back over a bond leaves it alone" {
  var editor = Editor(smiles("O=C"))
  editor.toggle_pen()
  for step in [right, right, right, left] { editor.move_by(step) }
  expect editor.drawing() == smiles("O=CCC")
}

test "a bond is only shown until it's finished" {
  var editor = Editor(smiles("C"))
  editor.start_bond(:triple)
  editor.move_by(right)
  expect editor.survey.molecules[0].formula.text() == "C₂H₂" and editor.drawing() == smiles("C")

  editor.cancel()
  expect editor.shown.value == smiles("C") and editor.survey.molecules[0].formula.text() == "CH₄"
}

test "the next bond or an element finishes a bond" {
  var editor = Editor(Drawing())
  editor.start_bond(:single)
  editor.move_by(right)
  editor.start_bond(:double)
  editor.move_by(right)
  editor.place(:oxygen)
  expect editor.drawing() == smiles("CC=O") and editor.tool is :pointer

  editor.undo()
  expect editor.drawing() == smiles("CC")
}

test "a bond can be removed without its atoms" {
  var editor = Editor(smiles("C=CO"))
  editor.start_bond(none)
  editor.move_by(right)
  editor.finish()
  expect editor.drawing() == smiles("C.CO")
}

test "a bond from an atom to itself does nothing" {
  var editor = Editor(smiles("C"))
  editor.start_bond(:single)
  editor.finish()
  expect editor.undo() fails :nothing_to_undo
}

test "an erased molecule can be brought back, and a new edit ends what can be redone" {
  var editor = Editor(smiles("O.CCC"))
  editor.go_to_next_molecule()
  editor.erase_molecule()
  expect editor.drawing() == smiles("O")
  expect editor.erase_atom() fails :no_atom

  editor.undo()
  expect editor.drawing() == smiles("O.CCC") and editor.survey.molecules.size == 2
  editor.place(:nitrogen)
  expect editor.redo() fails :nothing_to_redo
}

test "nothing is drawn past the edge of the sheet" {
  var editor = Editor(smiles("C", y: grid.sheet.bottom))
  expect editor.draw_by(Point(0, 1)) fails :off_the_sheet
  expect editor.drawing().atoms.size == 1
}

test "a carried molecule hops over another, and doesn't turn into one" {
  var editor = Editor(smiles("CC.O"))
  editor.grab_molecule()
  editor.move_by(right)
  expect editor.cursor == Point(3, 0)
  expect editor.reorient(grid.mirror) fails :no_room

  editor.finish()
  expect editor.drawing().atoms.keys() == [Point(3, 0), Point(4, 0), Point(2, 0)]
}

type Direction = Int where 0 <= it < 4
type Motion = step(Direction) | grab_atom | grab_molecule | turn | mirror | put_down | next

test "no amount of bending, turning or moving changes a molecule" (motions: List<Motion>) {
  var editor = Editor(smiles("CC(C)C=O.CCCC=O.O=CC(C)C"))
  for motion in motions {
    {
      match motion {
        :step(direction) => editor.move_by([left, right, Point(0, 1), Point(0, -1)][direction])
        :grab_atom => editor.grab_atom()
        :grab_molecule => editor.grab_molecule()
        :turn => editor.reorient(grid.quarter_turn)
        :mirror => editor.reorient(grid.mirror)
        :put_down => editor.finish()
        :next => editor.go_to_next_molecule()
      }
    } catch refusal {
      expect refusal is :no_atom | :no_room
    }

    expect editor.survey.molecules.map(molecule => molecule.likeness.text())
      == ["", "isomer of #1", "same as #1"]
    expect editor.survey.molecules[0].formula.text() == "C₄H₈O"
  }
}
