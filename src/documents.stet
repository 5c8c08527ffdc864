// The JSON that the program saves.
import json { Json }
import ./drawings { Bond, Drawing, Order }
import ./elements { Element }
import ./exercises { Exercise }
import ./grid { Point }

type Document = sketch(Structure) | exercise(SavedExercise)

data SavedExercise { title: Text, targets: Structure }
data Structure { atoms: List<SavedAtom>, bonds: List<SavedBond> }
data SavedAtom { element: Element, x: Int, y: Int }

// A bond's ends are positions in the list of atoms.
data SavedBond { from: Int, to: Int, order: Order }

Document is Json {
  tag = :member("kind")
  is_saved = true
}

pub table Flaw    | message: LogLine {
  not_a_sketch    | "it's an exercise, so name it after --exercise"
  not_an_exercise | "it's a sketch. To make an exercise, open it and press E"
  off_the_sheet   | "an atom is past the edge of the sheet"
  atoms_overlap   | "two atoms are at the same point"
  loose_bond      | "a bond doesn't join two atoms"
  repeated_bond   | "two bonds join the same atoms"
}

pub Flaw is Shown {
  fn text(self) -> LogLine { @message }
}

pub fn encode_sketch(drawing: Drawing) -> Text { encode(:sketch(structure_of(drawing))) }

pub fn decode_sketch(bytes: [u8]) -> Drawing {
  match json.decode_saved<Document>(bytes) {
    :sketch(structure) => drawing_of(structure)
    :exercise(_) => fail Flaw.not_a_sketch
  }
}

pub fn encode_exercise(exercise: Exercise) -> Text {
  encode(:exercise(SavedExercise {
    title: exercise.title,
    targets: structure_of(exercise.drawing),
  }))
}

pub fn decode_exercise(bytes: [u8]) -> Exercise {
  match json.decode_saved<Document>(bytes) {
    :exercise(saved) => Exercise(saved.title, drawing_of(saved.targets))
    :sketch(_) => fail Flaw.not_an_exercise
  }
}

fn encode(document: Document) -> Text { "{json.encode(document)}\n" }

// The structure lists the drawing's atoms in order, and its bonds.
spec fn Structure.describes(self, drawing: Drawing) -> Bool {
  @has_atoms_of(drawing) and has_bonds(@bonds, drawing)
}

spec fn Structure.has_atoms_of(self, drawing: Drawing) -> Bool {
  @atoms.size == drawing.atoms.size and every i, atom in @atoms {
    drawing.atoms.key_at(i) == Point(atom.x, atom.y)
      and drawing.atoms.value_at(i).element == atom.element
  }
}

spec fn has_bonds(bonds: [SavedBond], drawing: Drawing) -> Bool {
  (every bond in bonds { drawing.order_at(bond.from, bond.to) == bond.order })
    and every i in 0..drawing.atoms.size {
      every j in 0..drawing.atoms.size {
        drawing.order_at(i, j) is none or any bond in bonds {
          (bond.from == i and bond.to == j) or (bond.from == j and bond.to == i)
        }
      }
    }
}

// If a saved drawing is read back, it has the same atoms at the same points, in the same order, and
// with the same bonds.
pub proof fn reads_back_unchanged(drawing: Drawing) {
  claim if drawing_of(structure_of(drawing)) returns read_back {
    read_back.is_rearrangement_of(drawing) and read_back.atoms.keys() == drawing.atoms.keys()
  }
}

fn structure_of(drawing: Drawing) -> Structure {
  claim result.describes(drawing)

  atoms =
    drawing.atoms.map((point, atom) => SavedAtom { element: atom.element, x: point.x, y: point.y })
  drawn = drawing.bonds()
  bonds = drawn.map(bond => {
    SavedBond {
      from: drawing.index_of(bond.from),
      to: drawing.index_of(bond.to),
      order: bond.order,
    }
  })

  prove every from, atom in drawing.atoms {
    every to, order in atom.bonds {
      drawn.has(
        if from < to { Bond { from, to, order } } else { Bond { from: to, to: from, order } }
      )
    }
  }

  Structure { atoms, bonds }
}

fn drawing_of(structure: Structure) -> Drawing {
  claim if succeeds { structure.describes(result) }

  var drawing = Drawing()
  for at, atom in structure.atoms {
    invariant drawing.atoms.size == at and every i in 0..at {
      drawing.atoms.key_at(i) == Point(structure.atoms[i].x, structure.atoms[i].y)
        and drawing.atoms.value_at(i).element == structure.atoms[i].element
    }

    invariant every from: Point, to: Point { drawing.order_between(from, to) is none }

    point = Point(atom.x, atom.y)
    if not grid.sheet.has(point) { fail Flaw.off_the_sheet }
    if drawing.atoms.has(point) { fail Flaw.atoms_overlap }
    drawing.place(point, atom.element)
  }

  points = drawing.atoms.keys()
  for at, bond in structure.bonds {
    invariant structure.has_atoms_of(drawing) and identical(drawing.atoms.keys(), points)
    invariant has_bonds(structure.bonds[..at], drawing)

    from = points.get(bond.from) else fail Flaw.loose_bond
    to = points.get(bond.to) else fail Flaw.loose_bond
    if from == to { fail Flaw.loose_bond }
    if drawing.order_between(from, to) is not none { fail Flaw.repeated_bond }
    drawing.set_bond(from, to, bond.order)
  }

  drawing
}
