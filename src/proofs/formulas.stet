// Why molecules that match have the same formula, so that no others need to be compared.
part of formulas

// What one atom adds to the count of an element.
spec fn share(atom: Atom, element: Element) -> Int {
  own = if atom.element == element { 1 } else { 0 }
  if element == :hydrogen { own + atom.implied_hydrogens() } else { own }
}

spec fn share_at(drawing: Drawing, point: Point, element: Element) -> Int {
  if drawing.atoms.get(point) is some(atom) { share(atom, element) } else { 0 }
}

spec fn lines_between(drawing: Drawing, from: Point, to: Point) -> Int {
  drawing.order_between(from, to)?.lines else 0
}

proof fn shares_add_up(atoms: [Atom], element: Element) {
  claim drawn_or_implied(atoms, element) == atoms.sum(atom => share(atom, element))

  if atoms.size > 0 { shares_add_up(atoms[..atoms.size - 1], element) }
}

// The atoms can be counted in any order.
proof fn counted_by_points(drawing: Drawing, points: [Point], element: Element) {
  require points.all_distinct(point => point)
  require every point: Point { points.has(point) == drawing.atoms.has(point) }
  claim drawn_or_implied(drawing.atoms.values(), element)
    == points.sum(point => share_at(drawing, point, element))

  shares_add_up(drawing.atoms.values(), element)
  lists.same_members_are_shuffled(points, drawing.atoms.keys())
  permutation_sum(points, drawing.atoms.keys(), point => share_at(drawing, point, element))
}

// So can an atom's bonds.
proof fn lines_by_points(drawing: Drawing, from: Point, ends: [Point]) {
  require drawing.atoms.has(from), ends.all_distinct(to => to)
  require every to: Point {
    ends.has(to) == (drawing.order_between(from, to) is not none)
  }

  claim drawing.atoms[from].lines() == ends.sum(to => lines_between(drawing, from, to))

  bonds = drawing.atoms[from].bonds
  lists.same_members_are_shuffled(ends, bonds.keys())

  // Shuffling the ends doesn't change their sum.
  permutation_sum(ends, bonds.keys(), to => lines_between(drawing, from, to))
  prove drawing.atoms[from].lines() == bonds.keys().sum(to => lines_between(drawing, from, to))
}

// The hydrogen at `gone` has become an implied one on `holder`.
pub proof fn hydrogen_is_still_counted(
  before: Drawing,
  after: Drawing,
  gone: Point,
  holder: Point,
) {
  require before.atoms.has(gone),
    not after.atoms.has(gone),
    before.atoms.has(holder),
    after.atoms.has(holder)
  require before.atoms[gone].element == :hydrogen, before.atoms[gone].implied_hydrogens() == 0
  require after.atoms[holder].element == before.atoms[holder].element
  require after.atoms[holder].implied_hydrogens() == before.atoms[holder].implied_hydrogens() + 1
  require every point: Point {
    point == gone or point == holder or identical(after.atoms.get(point), before.atoms.get(point))
  }

  claim have_same_counts(after, before)

  kept = after.atoms.keys()
  at = after.atoms.position(holder) else 0
  prove every element: Element {
    drawn_or_implied(after.atoms.values(), element)
      == drawn_or_implied(before.atoms.values(), element)
  } by {
    counted_by_points(after, kept, element)
    counted_by_points(before, kept + [gone], element)
    sum_differs_at(
      kept,
      at,
      point => share_at(after, point, element),
      point => share_at(before, point, element),
    )
  }
}

spec fn partner_of(partners: [Int], first: Drawing, second: Drawing, point: Point) -> Point {
  if first.atoms.position(point) is some(i)
      and partners.get(i) is some(j)
      and 0 <= j < second.atoms.size {
    second.atoms.key_at(j)
  } else {
    point
  }
}

// This says of points what `lines_up` says of positions.
spec fn points_line_up(partners: [Int], first: Drawing, second: Drawing) -> Bool {
  (every point, atom in first.atoms {
    second.element_at(partner_of(partners, first, second, point)) == atom.element
  })
    and (every partner, _ in second.atoms {
      any point, _ in first.atoms { partner_of(partners, first, second, point) == partner }
    })
    and every from, _ in first.atoms {
      every to, _ in first.atoms {
        (from == to)
            == (partner_of(partners, first, second, from)
              == partner_of(partners, first, second, to))
          and first.order_between(from, to) == second.order_between(
            partner_of(partners, first, second, from),
            partner_of(partners, first, second, to),
          )
      }
    }
}

proof fn positions_give_points(partners: [Int], first: Drawing, second: Drawing) {
  require pairings.lines_up(partners, first, second)
  claim points_line_up(partners, first, second)

  pairings.partners_cover(partners, first, second)

  prove every partner, _ in second.atoms {
    second.atoms.position(partner) is some(j)
      and partners.find(j) is some(i)
      and partner_of(partners, first, second, first.atoms.key_at(i)) == partner
  }
}

proof fn partners_have_same_lines(partners: [Int], first: Drawing, second: Drawing, from: Point) {
  require points_line_up(partners, first, second), first.atoms.has(from)
  claim second.atoms.get(partner_of(partners, first, second, from)) is some(atom)
    and atom.lines() == first.atoms[from].lines()

  partner = partner_of(partners, first, second, from)
  ends = first.atoms[from].bonds.keys()
  matched = ends.map(to => partner_of(partners, first, second, to))
  prove every k in 0..ends.size {
    first.order_between(ends[k], from) is not none
      and first.atoms.has(ends[k])
      and second.order_between(partner, matched[k]) == first.order_between(from, ends[k])
  }

  prove every to, _ in first.atoms {
    if first.order_between(from, to) is not none {
      ends.has(to) and matched.has(partner_of(partners, first, second, to))
    }
  }

  prove every to: Point {
    if second.order_between(partner, to) is not none {
      second.order_between(to, partner) is not none and second.atoms.has(to) and matched.has(to)
    }
  }

  lines_by_points(first, from, ends)
  lines_by_points(second, partner, matched)
  prove ends.sum(to => lines_between(first, from, to))
    == matched.sum(to => lines_between(second, partner, to))
}

pub proof fn alike_have_same_formula(
  first: Drawing,
  first_formula: Formula,
  second: Drawing,
  second_formula: Formula,
) {
  require first_formula.is_of(first), second_formula.is_of(second)
  claim if pairings.are_alike(first, second) { first_formula == second_formula }

  if pairings.are_alike(first, second) { alike_have_same_counts(first, second) }
  only_counts_matter(first_formula, second_formula)
}

proof fn alike_have_same_counts(first: Drawing, second: Drawing) {
  require pairings.are_alike(first, second)
  claim have_same_counts(first, second)

  prove every partners: List<Int> {
    if pairings.lines_up(partners, first, second) { have_same_counts(first, second) }
  } by {
    positions_give_points(partners, first, second)
    counts_follow_points(partners, first, second)
  }
}

proof fn counts_follow_points(partners: [Int], first: Drawing, second: Drawing) {
  require points_line_up(partners, first, second)
  claim have_same_counts(first, second)

  points = first.atoms.keys()
  matched = points.map(point => partner_of(partners, first, second, point))
  prove matched.all_distinct(point => point)
  prove every point, _ in first.atoms {
    points.has(point) and matched.has(partner_of(partners, first, second, point))
  }

  prove every point: Point { matched.has(point) == second.atoms.has(point) }
  prove every element: Element {
    drawn_or_implied(first.atoms.values(), element)
      == drawn_or_implied(second.atoms.values(), element)
  } by {
    counted_by_points(first, points, element)
    counted_by_points(second, matched, element)
    prove every k in 0..points.size {
      share_at(first, points[k], element) == share_at(second, matched[k], element)
    } by {
      partners_have_same_lines(partners, first, second, points[k])
    }

    prove points.sum(point => share_at(first, point, element))
      == matched.sum(point => share_at(second, point, element))
  }
}
