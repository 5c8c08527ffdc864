// Why atoms whose bonds match have the same totals, so that an exact match is also a match up to
// resonance.
part of pairings

spec fn lines_between(drawing: Drawing, from: Point, to: Point) -> Int {
  drawing.order_between(from, to)?.lines else 0
}

// An atom's bonds can be counted in any order.
proof fn lines_by_points(drawing: Drawing, from: Point, ends: [Point]) {
  require drawing.atoms.has(from), ends.all_distinct(to => to)
  require every to: Point {
    ends.has(to) == (drawing.order_between(from, to) is not none)
  }

  claim drawing.atoms[from].lines() == ends.sum(to => lines_between(drawing, from, to))

  bonds = drawing.atoms[from].bonds
  lists.same_members_are_shuffled(ends, bonds.keys())

  // Shuffling the ends doesn't change their sum.
  permutation_sum(ends, bonds.keys(), to => lines_between(drawing, from, to))
  prove drawing.atoms[from].lines() == bonds.keys().sum(to => lines_between(drawing, from, to))
}

pub spec fn partner_of(partners: [Int], first: Drawing, second: Drawing, point: Point) -> Point {
  if first.atoms.position(point) is some(i)
      and partners.get(i) is some(j)
      and 0 <= j < second.atoms.size {
    second.atoms.key_at(j)
  } else {
    point
  }
}

// This says of points what `lines_up` says of positions.
pub spec fn points_line_up(
  partners: [Int],
  first: Drawing,
  second: Drawing,
  strictness: Strictness,
) -> Bool {
  (every point, atom in first.atoms {
    second.atoms.get(partner_of(partners, first, second, point)) is some(other)
      and strictness.atoms_match(atom, other)
  })
    and (every partner, _ in second.atoms {
      any point, _ in first.atoms { partner_of(partners, first, second, point) == partner }
    })
    and every from, _ in first.atoms {
      every to, _ in first.atoms {
        (from == to)
            == (partner_of(partners, first, second, from)
              == partner_of(partners, first, second, to))
          and strictness.bonds_match(
            first.order_between(from, to),
            second.order_between(
              partner_of(partners, first, second, from),
              partner_of(partners, first, second, to),
            ),
          )
      }
    }
}

pub proof fn positions_give_points(
  partners: [Int],
  first: Drawing,
  second: Drawing,
  strictness: Strictness,
) {
  require lines_up(partners, first, second, strictness)
  claim points_line_up(partners, first, second, strictness)

  partners_cover(partners, first, second, strictness)

  prove every partner, _ in second.atoms {
    second.atoms.position(partner) is some(j)
      and partners.find(j) is some(i)
      and partner_of(partners, first, second, first.atoms.key_at(i)) == partner
  }
}

proof fn partners_have_same_lines(partners: [Int], first: Drawing, second: Drawing, from: Point) {
  require points_line_up(partners, first, second, :exact), first.atoms.has(from)
  claim second.atoms.get(partner_of(partners, first, second, from)) is some(atom)
    and atom.lines() == first.atoms[from].lines()

  partner = partner_of(partners, first, second, from)
  ends = first.atoms[from].bonds.keys()
  matched = ends.map(to => partner_of(partners, first, second, to))
  prove every k in 0..ends.size {
    first.order_between(ends[k], from) is not none
      and first.atoms.has(ends[k])
      and second.order_between(partner, matched[k]) == first.order_between(from, ends[k])
  }

  prove every to, _ in first.atoms {
    if first.order_between(from, to) is not none {
      ends.has(to) and matched.has(partner_of(partners, first, second, to))
    }
  }

  prove every to: Point {
    if second.order_between(partner, to) is not none {
      second.order_between(to, partner) is not none and second.atoms.has(to) and matched.has(to)
    }
  }

  lines_by_points(first, from, ends)
  lines_by_points(second, partner, matched)
  prove ends.sum(to => lines_between(first, from, to))
    == matched.sum(to => lines_between(second, partner, to))
}

pub proof fn totals_line_up(partners: [Int], first: Drawing, second: Drawing) {
  require lines_up(partners, first, second, :exact)
  claim lines_up(partners, first, second, :up_to_resonance)

  positions_give_points(partners, first, second, :exact)
  prove every i in 0..partners.size {
    first.atoms.value_at(i).lines() == second.atoms.value_at(partners[i]).lines()
  } by {
    partners_have_same_lines(partners, first, second, first.atoms.key_at(i))
  }
}

pub proof fn exact_is_stricter(first: Drawing, second: Drawing) {
  claim if are_alike(first, second, :exact) { are_alike(first, second, :up_to_resonance) }

  prove every partners: List<Int> {
    if lines_up(partners, first, second, :exact) { are_alike(first, second, :up_to_resonance) }
  } by {
    totals_line_up(partners, first, second)
  }
}
