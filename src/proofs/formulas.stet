// Why molecules that match have the same formula, so that no others need to be compared.
part of formulas

// What one atom adds to the count of an element.
spec fn share(atom: Atom, element: Element) -> Int {
  own = if atom.element == element { 1 } else { 0 }
  if element == :hydrogen { own + atom.implied_hydrogens() } else { own }
}

spec fn share_at(drawing: Drawing, point: Point, element: Element) -> Int {
  if drawing.atoms.get(point) is some(atom) { share(atom, element) } else { 0 }
}

proof fn shares_add_up(atoms: [Atom], element: Element) {
  claim drawn_or_implied(atoms, element) == atoms.sum(atom => share(atom, element))

  if atoms.size > 0 { shares_add_up(atoms[..atoms.size - 1], element) }
}

// The atoms can be counted in any order.
proof fn counted_by_points(drawing: Drawing, points: [Point], element: Element) {
  require points.all_distinct(point => point)
  require every point: Point { points.has(point) == drawing.atoms.has(point) }
  claim drawn_or_implied(drawing.atoms.values(), element)
    == points.sum(point => share_at(drawing, point, element))

  shares_add_up(drawing.atoms.values(), element)
  lists.same_members_are_shuffled(points, drawing.atoms.keys())
  permutation_sum(points, drawing.atoms.keys(), point => share_at(drawing, point, element))
}

// The hydrogen at `gone` has become an implied one on `holder`.
pub proof fn hydrogen_is_still_counted(
  before: Drawing,
  after: Drawing,
  gone: Point,
  holder: Point,
) {
  require before.atoms.has(gone),
    not after.atoms.has(gone),
    before.atoms.has(holder),
    after.atoms.has(holder)
  require before.atoms[gone].element == :hydrogen, before.atoms[gone].implied_hydrogens() == 0
  require after.atoms[holder].element == before.atoms[holder].element
  require after.atoms[holder].implied_hydrogens() == before.atoms[holder].implied_hydrogens() + 1
  require every point: Point {
    point == gone or point == holder or identical(after.atoms.get(point), before.atoms.get(point))
  }

  claim have_same_counts(after, before)

  kept = after.atoms.keys()
  at = after.atoms.position(holder) else 0
  prove every element: Element {
    drawn_or_implied(after.atoms.values(), element)
      == drawn_or_implied(before.atoms.values(), element)
  } by {
    counted_by_points(after, kept, element)
    counted_by_points(before, kept + [gone], element)
    sum_differs_at(
      kept,
      at,
      point => share_at(after, point, element),
      point => share_at(before, point, element),
    )
  }
}

pub proof fn alike_have_same_formula(
  first: Drawing,
  first_formula: Formula,
  second: Drawing,
  second_formula: Formula,
) {
  require first_formula.is_of(first), second_formula.is_of(second)
  claim every strictness: pairings.Strictness {
    if pairings.are_alike(first, second, strictness) { first_formula == second_formula }
  }

  pairings.exact_is_stricter(first, second)
  if pairings.are_alike(first, second, :up_to_resonance) { alike_have_same_counts(first, second) }
  only_counts_matter(first_formula, second_formula)
}

proof fn alike_have_same_counts(first: Drawing, second: Drawing) {
  require pairings.are_alike(first, second, :up_to_resonance)
  claim have_same_counts(first, second)

  prove every partners: List<Int> {
    if pairings.lines_up(partners, first, second, :up_to_resonance) {
      have_same_counts(first, second)
    }
  } by {
    pairings.positions_give_points(partners, first, second, :up_to_resonance)
    counts_follow_points(partners, first, second)
  }
}

proof fn counts_follow_points(partners: [Int], first: Drawing, second: Drawing) {
  require pairings.points_line_up(partners, first, second, :up_to_resonance)
  claim have_same_counts(first, second)

  points = first.atoms.keys()
  matched = points.map(point => pairings.partner_of(partners, first, second, point))
  prove matched.all_distinct(point => point)
  prove every point, _ in first.atoms {
    points.has(point) and matched.has(pairings.partner_of(partners, first, second, point))
  }

  prove every point: Point { matched.has(point) == second.atoms.has(point) }
  prove every element: Element {
    drawn_or_implied(first.atoms.values(), element)
      == drawn_or_implied(second.atoms.values(), element)
  } by {
    counted_by_points(first, points, element)
    counted_by_points(second, matched, element)
    prove every k in 0..points.size {
      share_at(first, points[k], element) == share_at(second, matched[k], element)
    }

    prove points.sum(point => share_at(first, point, element))
      == matched.sum(point => share_at(second, point, element))
  }
}
