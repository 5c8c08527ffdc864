// The element table, and the two rules that follow from it: how many hydrogens an atom gets, and
// when it has too many bonds.
import json { Json }

// An element's valences go up in twos from its usual number of bonds to its greatest, so sulfur's
// are 2, 4 and 6. Charged atoms aren't covered.
pub table Element | symbol: Str | usual_bonds: Size | max_bonds: Size {
  carbon          | "C"         | 4                 | 4
  hydrogen        | "H"         | 1                 | 1
  nitrogen        | "N"         | 3                 | 3
  oxygen          | "O"         | 2                 | 2
  sulfur          | "S"         | 2                 | 6
  phosphorus      | "P"         | 3                 | 5
  fluorine        | "F"         | 1                 | 1
  chlorine        | "Cl"        | 1                 | 1
  bromine         | "Br"        | 1                 | 1
  iodine          | "I"         | 1                 | 1
}

pub Element is Json

pub spec fn Element.has_valence(self, bonds: Int) -> Bool {
  @usual_bonds <= bonds <= @max_bonds and (bonds - @usual_bonds) % 2 == 0
}

// Here and below, a double bond counts as two of `bonds`, and a triple bond as three.
pub fn Element.is_overloaded_by(self, bonds: Size) -> Bool { bonds > @max_bonds }

pub fn Element.implied_hydrogens(self, bonds: Size) -> Size {
  // The hydrogens complete a valence, and no smaller number of them would.
  claim if bonds <= @max_bonds { @has_valence(bonds + result) }
  claim every fewer in 0..result { not @has_valence(bonds + fewer) }

  // They never overload an atom, or add to one that's overloaded already.
  claim result == 0 or bonds + result <= @max_bonds

  if @is_overloaded_by(bonds) { return 0 }
  if bonds <= @usual_bonds { @usual_bonds - bonds } else { (bonds - @usual_bonds) % 2 }
}
