// How an atom is written, both on the screen and in print.
import ./drawings { Atom }
import ./formulas { term }
import ./geometry { Vector }
import ./grid { Point }

// A label such as CH₂ starts at its atom's point, so its center is this many steps to the right.
pub const label_center = Vector { x: 0.2, y: 0.0 }

// The two views of a drawing.
pub type View = usual | skeletal

// A carbon with too many bonds isn't a dot, since that would lose its mark.
pub fn View.has_dot_for(self, atom: Atom) -> Bool {
  claim result
    == (self == :skeletal
      and atom.element == :carbon
      and 1 <= atom.bonds.values().sum(order => order.lines) <= 4)

  self == :skeletal
    and atom.element == :carbon
    and not atom.bonds.is_empty()
    and not atom.is_overloaded()
}

// Returns the symbol with its implied hydrogens, as in "CH₃", or with a "!" if it has too many
// bonds. In a skeleton, a carbon may be just a dot.
pub fn label(point: Point, atom: Atom, view: View) -> Text {
  claim result.ends_with("!")
    == (atom.bonds.values().sum(order => order.lines) > atom.element.max_bonds)

  // No atom is left out, and none but a carbon loses its symbol.
  claim (result == "●") == view.has_dot_for(atom)
  claim if result == "●" { atom.element == :carbon } else { result.contains(atom.element.symbol) }

  if view.has_dot_for(atom) { return "●" }

  symbol = atom.element.symbol
  if atom.is_overloaded() { return "{symbol}!" }

  if atom.element == :hydrogen and atom.bonds.is_empty() { return "H₂" }

  hydrogens = term(:hydrogen, atom.implied_hydrogens())
  if has_hydrogens_first(point, atom) { "{hydrogens}{symbol}" } else { "{symbol}{hydrogens}" }
}

// Chemists write H₂O and HCl but NH₃, and they begin a chain with HO─ or H₂N─ but CH₃─.
fn has_hydrogens_first(point: Point, atom: Atom) -> Bool {
  if atom.bonds.is_empty() { return atom.element.usual_bonds <= 2 }
  atom.element != :carbon and atom.bonds.all((other, _) => other.y == point.y and other.x > point.x)
}
