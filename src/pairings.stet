// What it means for two drawings to match atom by atom, and a check of that. The search in
// matching.stet only proposes pairings, and this check decides.
import ./drawings { Drawing }
import ./grid { Point }

// Gives each atom of one drawing a partner in another.
pub type Pairing = Map<Point, Point>

pub spec fn pairs_up(pairing: Pairing, first: Drawing, second: Drawing) -> Bool {
  elements_match = every point, atom in first.atoms {
    pairing.get(point) is some(partner) and second.element_at(partner) == atom.element
  }

  nothing_is_left_over = every partner, _ in second.atoms {
    any point, _ in first.atoms { pairing.get(point) == partner }
  }

  // Two atoms have different partners, which are bonded just as they are, or not at all.
  bonds_match = every from, _ in first.atoms {
    every to, _ in first.atoms {
      pairing.get(from) is some(from_partner)
        and pairing.get(to) is some(to_partner)
        and (from == to) == (from_partner == to_partner)
        and first.order_between(from, to) == second.order_between(from_partner, to_partner)
    }
  }

  elements_match and nothing_is_left_over and bonds_match
}

// Checking in both directions takes a step for each bond, rather than one for each pair of atoms.
pub fn is_valid(pairing: Pairing, first: Drawing, second: Drawing) -> Bool {
  claim if result { pairs_up(pairing, first, second) }

  inverse = Map.of_pairs(pairing.map((point, partner) => (partner, point)))
  fits_into(first, second, pairing, inverse) and fits_into(second, first, inverse, pairing)
}

fn fits_into(source: Drawing, target: Drawing, forward: Pairing, backward: Pairing) -> Bool {
  source.atoms.all((point, atom) => {
    forward.get(point) is some(partner)
      and backward.get(partner) == point
      and target.element_at(partner) == atom.element
      and atom.bonds.all((neighbor, order) => {
        forward.get(neighbor) is some(other) and target.order_between(partner, other) == order
      })
  })
}
