// How an atom is written, both on the screen and in print.
import ./drawings { Atom }
import ./formulas { term }

// Returns the symbol with its implied hydrogens, as in "CH₃", or with a "!" if it has too many
// bonds.
pub fn label(atom: Atom) -> Text {
  claim result.ends_with("!")
    == (atom.bonds.values().sum(order => order.lines) > atom.element.max_bonds)

  symbol = atom.element.symbol
  if atom.is_overloaded() { return "{symbol}!" }

  hydrogens = term(:hydrogen, atom.implied_hydrogens())
  if not atom.bonds.is_empty() { return "{symbol}{hydrogens}" }

  // Chemists write H₂O and HCl, but NH₃ and CH₄.
  if atom.element == :hydrogen { return "H₂" }
  if atom.element.usual_bonds <= 2 { "{hydrogens}{symbol}" } else { "{symbol}{hydrogens}" }
}
