// The JSON that the program saves.
import json { Json }
import ./drawings { Drawing, Order }
import ./elements { Element }
import ./grid { Point }

type Document = sketch(Structure)

data Structure { atoms: List<SavedAtom>, bonds: List<SavedBond> }
data SavedAtom { element: Element, x: Int, y: Int }

// A bond's ends are positions in the list of atoms.
data SavedBond { from: Int, to: Int, order: Order }

Document is Json {
  tag = :member("kind")
  is_saved = true
}

pub table Flaw  | message: LogLine {
  off_the_sheet | "an atom is past the edge of the sheet"
  atoms_overlap | "two atoms are at the same point"
  loose_bond    | "a bond doesn't join two atoms"
  repeated_bond | "two bonds join the same atoms"
}

pub Flaw is Shown {
  fn text(self) -> LogLine { @message }
}

pub fn encode_sketch(drawing: Drawing) -> Text { encode(:sketch(structure_of(drawing))) }

pub fn decode_sketch(bytes: [u8]) -> Drawing {
  match json.decode_saved<Document>(bytes) {
    :sketch(structure) => drawing_of(structure)
  }
}

fn encode(document: Document) -> Text { "{json.encode(document)}\n" }

fn structure_of(drawing: Drawing) -> Structure {
  atoms =
    drawing.atoms.map((point, atom) => SavedAtom { element: atom.element, x: point.x, y: point.y })
  bonds = drawing.bonds().map(bond => {
    SavedBond {
      from: drawing.index_of(bond.from),
      to: drawing.index_of(bond.to),
      order: bond.order,
    }
  })

  Structure { atoms, bonds }
}

fn drawing_of(structure: Structure) -> Drawing {
  var drawing = Drawing()
  for atom in structure.atoms {
    point = Point(atom.x, atom.y)
    if not grid.sheet.has(point) { fail Flaw.off_the_sheet }
    if drawing.atoms.has(point) { fail Flaw.atoms_overlap }
    drawing.place(point, atom.element)
  }

  points = drawing.atoms.keys()
  for bond in structure.bonds {
    from = points.get(bond.from) else fail Flaw.loose_bond
    to = points.get(bond.to) else fail Flaw.loose_bond
    if from == to { fail Flaw.loose_bond }
    if drawing.order_between(from, to) is not none { fail Flaw.repeated_bond }
    drawing.set_bond(from, to, bond.order)
  }

  drawing
}
