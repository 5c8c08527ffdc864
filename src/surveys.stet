// A survey is all that the program works out from a drawing: its molecules, their formulas, and
// which of them are the same.
import ./drawings { Drawing }
import ./formulas { Formula, formula_of }
import ./grid { Point }
import ./matching { Shape }
import ./pairings { Pairing }

// How a molecule compares with those that were drawn before it, which it names by their positions
// in the survey.
pub type Likeness = first_of_its_kind | isomer_of(Size) | same_as(Size, Pairing)

pub data Molecule { drawing: Drawing, formula: Formula, shape: Shape, likeness: Likeness }

// Atoms that correspond in duplicate molecules have equal roles.
pub data Role { original: Size, number: Int }

pub type Survey { pub readonly molecules: List<Molecule>, pub readonly roles: Map<Point, Role> }

pub fn Survey.new(drawing: Drawing) -> Survey {
  var molecules = List<Molecule>()
  for part in take drawing.molecules() {
    (formula, shape) = (formula_of(part), Shape(part))
    likeness = likeness_to(molecules, formula, shape)
    molecules.push(Molecule { drawing: part, formula, shape, likeness })
  }

  Survey { roles: roles_in(molecules), molecules }
}

fn likeness_to(earlier: [Molecule], formula: Formula, shape: Shape) -> Likeness {
  claim if result is :same_as(original, pairing) {
    original < earlier.size
      and pairings.pairs_up(pairing, shape.skeleton, earlier[original].shape.skeleton)
  }

  for index, other in earlier {
    if other.is_duplicate() or other.formula != formula { continue }
    if shape.pairing_with(other.shape) is some(pairing) { return :same_as(index, pairing) }
  }

  isomer = earlier.find_where(other => other.formula == formula) else return :first_of_its_kind
  :isomer_of(isomer)
}

fn roles_in(molecules: [Molecule]) -> Map<Point, Role> {
  var roles = Map<Point, Role>()
  for molecule in molecules {
    :same_as(original, pairing) = molecule.likeness else continue
    for point, partner in pairing {
      role = Role { original, number: 1 + molecules[original].shape.skeleton.index_of(partner) }
      roles[point] = role
      roles[partner] = role
    }
  }

  roles
}

pub fn Molecule.is_duplicate(self) -> Bool { @likeness is :same_as(_, _) }

pub fn Molecule.is_overloaded(self) -> Bool {
  @drawing.atoms.any((_, atom) => atom.is_overloaded())
}

pub fn Likeness.text(self) -> Text {
  match self {
    :first_of_its_kind => ""
    :isomer_of(other) => "isomer of {name(other)}"
    :same_as(original, _) => "same as {name(original)}"
  }
}

pub fn Survey.different_count(self) -> Size {
  @molecules.count(molecule => not molecule.is_duplicate())
}

pub fn Survey.index_at(self, point: Point) -> Size? {
  @molecules.find_where(molecule => molecule.drawing.atoms.has(point))
}

pub fn name(index: Size) -> Text { "#{index + 1}" }
