// The JSON that the program saves.
import json { Json }
import ./drawings { Drawing, Order }
import ./elements { Element }
import ./exercises { Exercise }
import ./grid { Point }

type Document = sketch(Structure) | exercise(SavedExercise)

data SavedExercise { title: Text, targets: Structure }
data Structure { atoms: List<SavedAtom>, bonds: List<SavedBond> }
data SavedAtom { element: Element, x: Int, y: Int }

// A bond's ends are positions in the list of atoms.
data SavedBond { from: Int, to: Int, order: Order }

Document is Json {
  tag = :member("kind")
  is_saved = true
}

pub table Flaw    | message: LogLine {
  not_a_sketch    | "it's an exercise, so name it after --exercise"
  not_an_exercise | "it's a sketch. To make an exercise, open it and press E"
  off_the_sheet   | "an atom is past the edge of the sheet"
  atoms_overlap   | "two atoms are at the same point"
  loose_bond      | "a bond doesn't join two atoms"
  repeated_bond   | "two bonds join the same atoms"
}

pub Flaw is Shown {
  fn text(self) -> LogLine { @message }
}

pub fn encode_sketch(drawing: Drawing) -> Text { encode(:sketch(structure_of(drawing))) }

pub fn decode_sketch(bytes: [u8]) -> Drawing {
  match json.decode_saved<Document>(bytes) {
    :sketch(structure) => drawing_of(structure)
    :exercise(_) => fail Flaw.not_a_sketch
  }
}

pub fn encode_exercise(exercise: Exercise) -> Text {
  encode(:exercise(SavedExercise {
    title: exercise.title,
    targets: structure_of(exercise.drawing),
  }))
}

pub fn decode_exercise(bytes: [u8]) -> Exercise {
  match json.decode_saved<Document>(bytes) {
    :exercise(saved) => Exercise(saved.title, drawing_of(saved.targets))
    :sketch(_) => fail Flaw.not_an_exercise
  }
}

fn encode(document: Document) -> Text { "{json.encode(document)}\n" }

fn structure_of(drawing: Drawing) -> Structure {
  atoms =
    drawing.atoms.map((point, atom) => SavedAtom { element: atom.element, x: point.x, y: point.y })
  bonds = drawing.bonds().map(bond => {
    SavedBond {
      from: drawing.index_of(bond.from),
      to: drawing.index_of(bond.to),
      order: bond.order,
    }
  })

  Structure { atoms, bonds }
}

fn drawing_of(structure: Structure) -> Drawing {
  var drawing = Drawing()
  for atom in structure.atoms {
    point = Point(atom.x, atom.y)
    if not grid.sheet.has(point) { fail Flaw.off_the_sheet }
    if drawing.atoms.has(point) { fail Flaw.atoms_overlap }
    drawing.place(point, atom.element)
  }

  points = drawing.atoms.keys()
  for bond in structure.bonds {
    from = points.get(bond.from) else fail Flaw.loose_bond
    to = points.get(bond.to) else fail Flaw.loose_bond
    if from == to { fail Flaw.loose_bond }
    if drawing.order_between(from, to) is not none { fail Flaw.repeated_bond }
    drawing.set_bond(from, to, bond.order)
  }

  drawing
}
