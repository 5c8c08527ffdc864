// A hunt is an exercise that the pad works out itself: its targets are all the isomers of a
// formula.
import ./drawings { Drawing }
import ./exercises { Exercise }
import ./formulas { Formula }
import ./grid { Bounds, Point }
import ./isomers
import ./layouts
import ./outlines { outline_of }
import ./surveys { Molecule }

pub type Unreadable {}

pub Unreadable is Shown {
  fn text(self) -> LogLine { "the formula can't be read" }
}

pub fn read_formula(text: Str) -> Formula { formulas.parse(text.trim()) else fail Unreadable {} }

// As in any exercise, no two targets are the same or resonance forms, and none is overloaded.
pub fn hunt_for(formula: Formula) -> Exercise {
  claim if succeeds {
    every target in result.targets {
      formula.is_of(target.drawing)
        and target.drawing.is_one_molecule()
        and every _, atom in target.drawing.atoms {
          atom.lines() + atom.implied_hydrogens() == atom.element.usual_bonds
        }
    }
  }

  found = isomers.isomers_of(formula).sorted_by(molecule => outline_of(molecule).rank())
  hunt = Exercise(
    "Isomers of {formula.text()}",
    side_by_side(found.map(layouts.laid_out)),
  ) catch _ {
    panic("the search finds a molecule, and overloads no atom")
  }

  if hunt.targets.size != found.size or not hunt.targets.all(target => fits(target, formula)) {
    panic("the search finds only isomers of the formula, and each just once")
  }

  hunt
}

fn fits(target: Molecule, formula: Formula) -> Bool {
  target.formula == formula
    and target.drawing.atoms.all((_, atom) => atom.bond_count() <= atom.element.usual_bonds)
}

// Puts the molecules on one sheet, as a teacher would.
fn side_by_side(molecules: [Drawing]) -> Drawing {
  var sheet = Drawing(), left = 0
  for molecule in molecules {
    bounds = Bounds.around(molecule.atoms.keys())
    step = Point(left - bounds.left, 0)
    for point, atom in molecule.atoms { sheet.place(point.plus(step), atom.element) }
    for bond in molecule.bonds() {
      sheet.join(bond.from.plus(step), bond.to.plus(step), bond.order)
    }

    left += bounds.right - bounds.left + 1
  }

  sheet
}
