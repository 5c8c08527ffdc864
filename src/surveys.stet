// A survey is all that the program works out from a drawing: its molecules, their formulas, and
// which of them are the same or resonance forms.
import ./drawings { Drawing }
import ./formulas { Formula, formula_of }
import ./grid { Point }
import ./matching { Shape }
import ./pairings { Pairing, Strictness, are_alike }
import ./trimming

// How a molecule compares with those that were drawn before it, which it names by their positions
// in the survey.
pub type Likeness =
  | first_of_its_kind
  | isomer_of(Size)
  | resonance_of(Size)
  | same_as(Size, Pairing)

pub type Molecule {
  pub readonly drawing: Drawing,
  pub readonly formula: Formula,
  pub readonly shape: Shape,
  pub readonly likeness: Likeness,
}
  // Its formula and its shape are those of its drawing.
  claim @formula.is_of(@drawing) and @formula.is_of(@shape.trimmed)
  claim trimming.is_trimmed_from(@shape.trimmed, @drawing)

// Atoms that correspond in duplicate molecules have equal roles. `m` shows the `match_number`.
pub data Role { original: Size, match_number: Int }

pub type Survey { pub readonly molecules: List<Molecule>, pub readonly roles: Map<Point, Role> }
  claim are_described_truly(@molecules)

// Its molecules are those of this drawing.
pub spec fn Survey.is_of(self, drawing: Drawing) -> Bool {
  drawing.splits_into(@molecules.map(molecule => molecule.drawing))
}

pub spec fn Molecule.is_same_as(self, other: Molecule) -> Bool {
  are_alike(@shape.trimmed, other.shape.trimmed, :exact)
}

// They're one compound: the same, or resonance forms.
pub spec fn Molecule.is_form_of(self, other: Molecule) -> Bool {
  are_alike(@shape.trimmed, other.shape.trimmed, :up_to_resonance)
}

// It's the position of the first of the molecules that matches the shape, or none if none does.
pub spec fn is_first_match(
  position: Size?,
  shape: Shape,
  molecules: [Molecule],
  strictness: Strictness,
) -> Bool {
  (every index, other in molecules {
    (position is some(first) and first <= index)
      or not are_alike(shape.trimmed, other.shape.trimmed, strictness)
  })
    and if position is some(first) {
      molecules.get(first) is some(other)
        and are_alike(shape.trimmed, other.shape.trimmed, strictness)
    } else {
      true
    }
}

pub spec fn are_described_truly(molecules: [Molecule]) -> Bool {
  every index, molecule in molecules {
    molecule.likeness.is_true_of(molecule.formula, molecule.shape, molecules[..index])
  }
}

pub spec fn Likeness.is_true_of(self, formula: Formula, shape: Shape, earlier: [Molecule]) -> Bool {
  is_unmatched = every other in earlier {
    not are_alike(shape.trimmed, other.shape.trimmed, :exact)
  }

  is_new = is_unmatched and is_first_match(none, shape, earlier, :up_to_resonance)
  match self {
    :first_of_its_kind => is_new and every other in earlier { other.formula != formula }
    :isomer_of(index) => is_new and earlier.get(index) is some(isomer) and isomer.formula == formula
    :resonance_of(index) => is_unmatched and is_first_match(index, shape, earlier, :up_to_resonance)
    :same_as(index, pairing) => earlier.get(index) is some(original)
      and not original.is_duplicate()
      and original.formula == formula
      and pairings.pairs_up(pairing, shape.trimmed, original.shape.trimmed, :exact)
  }
}

pub fn Survey.new(drawing: Drawing) -> Survey {
  claim result.is_of(drawing)

  var molecules = List<Molecule>()
  parts = drawing.molecules()
  spec all_parts = parts
  for at, part in take parts {
    invariant molecules.size == at
      and every index in 0..at { identical(molecules[index].drawing, all_parts[index]) }

    (formula, shape) = (formula_of(part), Shape(part))
    likeness = likeness_to(molecules, formula, shape)
    molecules.push(Molecule { drawing: part, formula, shape, likeness })
  }

  prove identical(molecules.map(molecule => molecule.drawing), all_parts)
  Survey { roles: roles_in(molecules), molecules }
}

// The same molecule, as it's described when it comes after these in place of its survey's.
pub fn Molecule.listed_after(self, earlier: [Molecule]) -> Molecule {
  proved require are_described_truly(earlier)
  claim identical(result.drawing, @drawing) and identical(result.shape, @shape)
  claim result.likeness.is_true_of(result.formula, result.shape, earlier)

  Molecule { ..self, likeness: likeness_to(earlier, @formula, @shape) }
}

fn likeness_to(earlier: [Molecule], formula: Formula, shape: Shape) -> Likeness {
  proved require are_described_truly(earlier) and formula.is_of(shape.trimmed)
  claim result.is_true_of(formula, shape, earlier)

  if first_match(shape, formula, earlier, :exact) is some((original, pairing)) {
    return :same_as(original, pairing)
  }

  if first_match(shape, formula, earlier, :up_to_resonance) is some((form, _)) {
    return :resonance_of(form)
  }

  isomer = earlier.find_where(other => other.formula == formula) else return :first_of_its_kind
  :isomer_of(isomer)
}

// Returns the position of the first of the molecules that matches the shape, and how it does.
pub fn first_match(
  shape: Shape,
  formula: Formula,
  molecules: [Molecule],
  strictness: Strictness,
) -> (Size, Pairing)? {
  proved require are_described_truly(molecules) and formula.is_of(shape.trimmed)
  claim if result is some((index, pairing)) {
    is_first_match(index, shape, molecules, strictness)
      and not molecules[index].is_duplicate()
      and molecules[index].formula == formula
      and pairings.pairs_up(pairing, shape.trimmed, molecules[index].shape.trimmed, strictness)
  } else {
    is_first_match(none, shape, molecules, strictness)
  }

  for index, other in molecules {
    invariant every i in 0..index {
      not are_alike(shape.trimmed, molecules[i].shape.trimmed, strictness)
    }

    // A duplicate needn't be tried, since its original has been.
    proof if other.likeness is :same_as(original, pairing)
        and are_alike(shape.trimmed, other.shape.trimmed, strictness) {
      pairings.alike_if_paired(
        pairing,
        other.shape.trimmed,
        molecules[original].shape.trimmed,
        :exact,
      )
      pairings.exact_is_stricter(other.shape.trimmed, molecules[original].shape.trimmed)
      pairings.alike_through(
        shape.trimmed,
        other.shape.trimmed,
        molecules[original].shape.trimmed,
        strictness,
      )
    }

    proof formulas.alike_have_same_formula(
      shape.trimmed, formula, other.shape.trimmed, other.formula,
    )
    if other.is_duplicate() or other.formula != formula { continue }
    if shape.pairing_with(other.shape, strictness) is some(pairing) { return (index, pairing) }
  }

  none
}

fn roles_in(molecules: [Molecule]) -> Map<Point, Role> {
  var roles = Map<Point, Role>()
  for molecule in molecules {
    :same_as(original, pairing) = molecule.likeness else continue
    for point, partner in pairing {
      role = Role {
        original,
        match_number: 1 + molecules[original].shape.trimmed.index_of(partner),
      }

      roles[point] = role
      roles[partner] = role
    }
  }

  roles
}

pub fn Molecule.is_duplicate(self) -> Bool { @likeness is :same_as(_, _) }

pub fn Molecule.is_new_compound(self) -> Bool { @likeness is :first_of_its_kind | :isomer_of(_) }

pub fn Molecule.is_overloaded(self) -> Bool {
  @drawing.atoms.any((_, atom) => atom.is_overloaded())
}

pub fn Likeness.text(self) -> Text {
  match self {
    :first_of_its_kind => ""
    :isomer_of(other) => "isomer of {number(other)}"
    :resonance_of(form) => "resonance of {number(form)}"
    :same_as(original, _) => "same as {number(original)}"
  }
}

spec fn is_first_form(molecules: [Molecule], index: Int) -> Bool {
  molecules.get(index) is some(molecule)
    and every earlier in molecules[..index] { not molecule.is_form_of(earlier) }
}

pub fn Survey.different_count(self) -> Size {
  // Each compound counts once, however many of its forms are drawn.
  claim result == range_list(0, @molecules.size).count(index => is_first_form(@molecules, index))

  prove every index, molecule in @molecules {
    molecule.is_new_compound() == is_first_form(@molecules, index)
  } by {
    if molecule.likeness is :same_as(original, pairing) {
      pairings.alike_if_paired(
        pairing,
        molecule.shape.trimmed,
        @molecules[original].shape.trimmed,
        :exact,
      )
      pairings.exact_is_stricter(molecule.shape.trimmed, @molecules[original].shape.trimmed)
    }
  }

  @molecules.count(molecule => molecule.is_new_compound())
}

pub fn Survey.index_at(self, point: Point) -> Size? {
  @molecules.find_where(molecule => molecule.drawing.atoms.has(point))
}

// Returns the number that a molecule is listed by, such as "#1".
pub fn number(index: Size) -> Text { "#{index + 1}" }
