// Trimming a molecule leaves out the drawn hydrogens that would be implied anyway, so that H─O─H is
// the same as O.
import ./drawings { Atom, Drawing }
import ./formulas
import ./grid { Point }

// Filling in the implied hydrogens of the two would give the same molecule.
pub spec fn is_trimmed_from(trimmed: Drawing, molecule: Drawing) -> Bool {
  // An atom that's kept gets an implied hydrogen for each bond that it has lost.
  atoms_are_kept = every point, atom in trimmed.atoms {
    molecule.atoms.get(point) is some(drawn)
      and atom.element == drawn.element
      and bonds_when_filled(atom) == bonds_when_filled(drawn)
  }

  bonds_are_kept = every from: Point, to: Point {
    if trimmed.atoms.has(from) and trimmed.atoms.has(to) {
      trimmed.order_between(from, to) == molecule.order_between(from, to)
    }
  }

  // An atom that's left out is a hydrogen, whose only bond is a single one to an atom that's kept.
  only_hydrogens_go = every point, atom in molecule.atoms {
    trimmed.atoms.has(point)
      or (is_singly_bonded_hydrogen(atom) and trimmed.atoms.has(atom.bonds.key_at(0)))
  }

  atoms_are_kept and bonds_are_kept and only_hydrogens_go
}

spec fn bonds_when_filled(atom: Atom) -> Int { atom.lines() + atom.implied_hydrogens() }

spec fn is_singly_bonded_hydrogen(atom: Atom) -> Bool {
  atom.element == :hydrogen and atom.bonds.size == 1 and atom.bonds.value_at(0) == :single
}

// Erasing this atom would only turn a drawn hydrogen into an implied one.
pub spec fn would_be_implied(drawing: Drawing, atom: Atom) -> Bool {
  is_singly_bonded_hydrogen(atom)
    and drawing.atoms.get(atom.bonds.key_at(0)) is some(holder)
    and holder.lines() <= holder.element.max_bonds
    and not holder.element.has_valence(holder.lines() - 1)
}

pub fn trim_hydrogens(molecule: Drawing) -> Drawing {
  claim is_trimmed_from(result, molecule)
  claim formulas.have_same_counts(result, molecule)
  claim every _, atom in result.atoms { not would_be_implied(result, atom) }

  var trimmed = molecule
  for point, _ in molecule.atoms {
    invariant is_trimmed_from(trimmed, molecule)
    invariant formulas.have_same_counts(trimmed, molecule)
    invariant every other, atom in trimmed.atoms {
      if atom.element == :hydrogen {
        atom.bonds.is_empty() or identical(atom, molecule.atoms[other])
      }
    }

    invariant every other, atom in trimmed.atoms {
      _rest.has(other) or not would_be_implied(trimmed, atom)
    }

    if not is_redundant_hydrogen(trimmed, point) { continue }

    // Only the atom that held the hydrogen changes, and it trades that bond for an implied one.
    spec before = trimmed
    spec holder = trimmed.atoms[point].bonds.key_at(0)
    prove every other: Point {
      before.order_between(point, other) == if other == holder { some(:single) } else { none }
    }

    prove before.order_between(holder, point) == :single
    trimmed.erase(point)
    prove every other, atom in trimmed.atoms {
      other == holder or identical(atom, before.atoms[other])
    }

    prove trimmed.atoms[holder].lines() == before.atoms[holder].lines() - 1
    prove bonds_when_filled(trimmed.atoms[holder]) == bonds_when_filled(before.atoms[holder])
    proof formulas.hydrogen_is_still_counted(before, trimmed, point, holder)
    proof sum_bounds(trimmed.atoms[holder].bonds.values(), order => order.lines, 1, 3)
  }

  trimmed
}

fn is_redundant_hydrogen(drawing: Drawing, point: Point) -> Bool {
  claim result == would_be_implied(drawing, drawing.atoms[point])

  atom = drawing.atoms[point]
  if atom.element != :hydrogen or atom.bond_count() != 1 { return false }
  proof sum_bounds(atom.bonds.values(), order => order.lines, 1, 3)
  holder = drawing.atoms[atom.bonds.key_at(0)]
  proof sum_bounds(holder.bonds.values(), order => order.lines, 1, 3)
  holder.element.implied_hydrogens(holder.bond_count() - 1) == holder.implied_hydrogens() + 1
}
