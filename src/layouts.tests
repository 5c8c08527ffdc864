import ./curves
import ./drawings { Bond }
import ./formulas
import ./geometry { Polyline, Vector }
import ./grid { Bounds }
import ./isomers
import ./labels { View }
import ./pad
import ./pictures { Picture }
import ./readings { cells_of }
import ./samples { smiles }
import ./scenes { Scene }

fn shown(molecule: Str) -> List<Text> {
  drawing = laid_out(smiles(molecule))
  text = pad.paint_alone(drawing, pictures.window_around(drawing, :usual), :usual)
    .text()
    .replace("·", " ")
  text.trim_end().lines()[1..].map(line => "{line.trim_end()}")
}

test "a chain runs straight across, and a branch hangs from it" {
  expect shown("CC(CC)C") == [" CH₃──CH───CH₂──CH₃", "      │", "      CH₃"]
  expect shown("CCOCC") == [" CH₃──CH₂──O────CH₂──CH₃"]
  expect shown("H") == [" H₂"]
}

test "a small ring is a square" {
  expect shown("C1CCC1") == [" CH₂──CH₂", " │    │", " CH₂──CH₂"]
}

// Draws the bond alone, and looks for it in the cells of the other atoms' labels.
fn runs_under_a_label(bond: Bond, molecule: Drawing) -> Bool {
  bounds = Bounds.around(molecule.atoms.keys())
  var alone = Drawing(), picture = Picture(76, 22, Point(bounds.left, bounds.top))
  alone.join(bond.from, bond.to, bond.order)
  picture.draw_bonds(Scene { drawing: alone, view: :usual })
  cells = cells_of(picture.frame)
  molecule.atoms.any((point, _) => {
    (column, row) = picture.cell_of(point)
    under = cells[row][column..column + "CH₂".char_count()]
    point != bond.from and point != bond.to and under.any(char => char != ' ')
  })
}

fn touch(one: Bond, other: Bond) -> Bool {
  if [one.from, one.to].any(end => end == other.from or end == other.to) { return false }
  line = Polyline([Vector.at(one.from), Vector.at(one.to)])
  line.comes_within(0.5, Polyline([Vector.at(other.from), Vector.at(other.to)]))
}

// Returns how many carbons are bonded in a row, from this point to the right.
fn carbons_across(molecule: Drawing, point: Point) -> Int {
  if molecule.element_at(point) != :carbon { return 0 }
  next = point.plus(Point(1, 0))
  1 + if molecule.order_between(point, next) is none { 0 } else { carbons_across(molecule, next) }
}

fn expect_easy_to_copy(molecule: Drawing) {
  for view in View.all {
    (columns, rows) = pictures.cells_needed(pictures.window_around(molecule, view))
    expect columns <= 76 and rows <= 22
    expect not curves.routes_in(molecule, view).any(route => route.is_obstructed())
  }

  bonds = molecule.bonds()
  expect bonds.all(bond => bond.from.is_beside(bond.to) or not runs_under_a_label(bond, molecule))
  if bonds.size <= molecule.atoms.size {
    expect bonds.all(bond => bond.from.is_beside(bond.to))
    expect not bonds.any(one => bonds.any(other => touch(one, other)))
  }

  if outlines.outline_of(molecule) is :no_ring(chain) {
    expect molecule.atoms.any((point, _) => carbons_across(molecule, point) == chain)
  }
}

test "every isomer's picture is easy to copy" {
  set_time_limit(120s)
  text = each("C10H22", "C7H14", "C6H6", "C4H8O2", "C3HF5Cl2", "H2O10", "O10", "CH4O9", "C6", "N8")
  for molecule in isomers.isomers_of(formulas.parse(text) else panic("it can be read")) {
    expect_easy_to_copy(laid_out(molecule))
  }
}
