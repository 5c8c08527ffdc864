// What it means for two drawings to match atom by atom, and a check of that. The search in
// matching.stet only proposes pairings, and this check decides.
part proofs/pairings, proofs/totals

import ./drawings { Atom, Drawing, Order }
import ./grid { Point }
import ./proofs/lists

// Gives each atom of one drawing a partner in another.
pub type Pairing = Map<Point, Point>

// How closely two drawings have to match. Either way, partners have the same element, and their
// neighbors are partners too.
pub type Strictness =
  | exact  // Each bond is single, double or triple in both.
  // Each atom has the same total of bonds in both, wherever the multiple ones lie.
  | up_to_resonance

pub spec fn Strictness.atoms_match(self, one: Atom, other: Atom) -> Bool {
  one.element == other.element and (self is :exact or one.lines() == other.lines())
}

pub spec fn Strictness.bonds_match(self, one: Order?, other: Order?) -> Bool {
  if self is :exact { one == other } else { (one is none) == (other is none) }
}

// Bonds can be told apart only if their weights differ.
pub fn Strictness.weight(self, order: Order) -> Size {
  if self is :exact { order.lines } else { 1 }
}

pub spec fn pairs_up(
  pairing: Pairing,
  first: Drawing,
  second: Drawing,
  strictness: Strictness,
) -> Bool {
  atoms_match = every point, atom in first.atoms {
    pairing.get(point) is some(partner)
      and second.atoms.get(partner) is some(other)
      and strictness.atoms_match(atom, other)
  }

  nothing_is_left_over = every partner, _ in second.atoms {
    any point, _ in first.atoms { pairing.get(point) == partner }
  }

  // Two atoms have different partners, which are bonded just as they are, or not at all.
  bonds_match = every from, _ in first.atoms {
    every to, _ in first.atoms {
      pairing.get(from) is some(from_partner)
        and pairing.get(to) is some(to_partner)
        and (from == to) == (from_partner == to_partner)
        and strictness.bonds_match(
          first.order_between(from, to),
          second.order_between(from_partner, to_partner),
        )
    }
  }

  atoms_match and nothing_is_left_over and bonds_match
}

// The same in terms of positions: the atom at i in `first` matches the one at partners[i].
pub spec fn lines_up(
  partners: [Int],
  first: Drawing,
  second: Drawing,
  strictness: Strictness,
) -> Bool {
  size = partners.size
  first.atoms.size == size
    and second.atoms.size == size
    and (every i in 0..size { 0 <= partners[i] < size })
    and (every i in 0..size {
      strictness.atoms_match(first.atoms.value_at(i), second.atoms.value_at(partners[i]))
    })
    and every i in 0..size {
      every j in 0..size {
        (i == j) == (partners[i] == partners[j])
          and strictness.bonds_match(
            first.order_at(i, j),
            second.order_at(partners[i], partners[j]),
          )
      }
    }
}

// They match, wherever their atoms are and in whatever order they were drawn.
pub spec fn are_alike(first: Drawing, second: Drawing, strictness: Strictness) -> Bool {
  opaque
  any partners: List<Int> { lines_up(partners, first, second, strictness) }
}

// Checking in both directions takes a step for each bond, rather than one for each pair of atoms.
pub fn is_valid(pairing: Pairing, first: Drawing, second: Drawing, strictness: Strictness) -> Bool {
  spec has_no_strays = every point, _ in pairing { first.atoms.has(point) }
  claim if result { pairs_up(pairing, first, second, strictness) }
  claim if has_no_strays and pairs_up(pairing, first, second, strictness) { result }

  inverse = inverse_of(pairing)
  proof if has_no_strays and pairs_up(pairing, first, second, strictness) {
    prove every point, partner in pairing { inverse.get(partner) == point }
    prove every partner, _ in second.atoms {
      inverse.get(partner) is some(point)
        and first.atoms.has(point)
        and pairing.get(point) == partner
    }

    prove every point, atom in first.atoms {
      every neighbor, order in atom.bonds {
        first.order_between(neighbor, point) == order and first.atoms.has(neighbor)
      }
    }

    prove every point, atom in second.atoms {
      every neighbor, order in atom.bonds {
        second.order_between(neighbor, point) == order and second.atoms.has(neighbor)
      }
    }

    prove fits_into(first, second, pairing, inverse, strictness)
    prove fits_into(second, first, inverse, pairing, strictness)
  }

  fits_into(first, second, pairing, inverse, strictness)
    and fits_into(second, first, inverse, pairing, strictness)
}

fn inverse_of(pairing: Pairing) -> Pairing {
  claim every partner, point in result { pairing.get(point) == partner }
  claim every _, partner in pairing { result.has(partner) }

  var inverse = Map<Point, Point>()
  for point, partner in pairing { inverse[partner] = point }
  inverse
}

fn fits_into(
  source: Drawing,
  target: Drawing,
  forward: Pairing,
  backward: Pairing,
  strictness: Strictness,
) -> Bool {
  source.atoms.all((point, atom) => {
    forward.get(point) is some(partner)
      and backward.get(partner) == point
      and target.atoms.get(partner) is some(counterpart)
      and counterpart.element == atom.element
      and (strictness is :exact or counterpart.bond_count() == atom.bond_count())
      and atom.bonds.all((neighbor, order) => {
        forward.get(neighbor) is some(other)
          and target.order_between(partner, other) is some(found)
          and strictness.weight(found) == strictness.weight(order)
      })
  })
}
