// Being alike works as equality does, and any pairing shows it.
part of pairings

pub proof fn alike_if_lined_up(
  partners: [Int],
  first: Drawing,
  second: Drawing,
  strictness: Strictness,
) {
  require lines_up(partners, first, second, strictness)
  claim are_alike(first, second, strictness)
}

// Partners are all different, so each position is some atom's partner.
pub proof fn partners_cover(
  partners: [Int],
  first: Drawing,
  second: Drawing,
  strictness: Strictness,
) {
  require lines_up(partners, first, second, strictness)
  claim every position in 0..partners.size { partners.has(position) }

  pigeonhole_in_range(partners, position => position, 0, partners.size)
}

pub proof fn alike_if_paired(
  pairing: Pairing,
  first: Drawing,
  second: Drawing,
  strictness: Strictness,
) {
  require pairs_up(pairing, first, second, strictness)
  claim are_alike(first, second, strictness)

  partners =
    first.atoms.keys().map(point => second.atoms.position(pairing.get(point) else point) else 0)
  prove every i in 0..partners.size {
    0 <= partners[i] < second.atoms.size
      and pairing.get(first.atoms.key_at(i)) == second.atoms.key_at(partners[i])
  }

  prove every i in 0..partners.size {
    every j in 0..i {
      first.atoms.key_at(i) != first.atoms.key_at(j) and partners[i] != partners[j]
    }
  }

  pigeonhole_in_range(partners, position => position, 0, second.atoms.size)
  prove every j in 0..second.atoms.size { partners.has(j) } by {
    prove any point, _ in first.atoms { pairing.get(point) == second.atoms.key_at(j) }
  }

  pigeonhole(range_list(0, second.atoms.size), position => position, partners)
  alike_if_lined_up(partners, first, second, strictness)
}

pub proof fn alike_both_ways(first: Drawing, second: Drawing, strictness: Strictness) {
  require are_alike(first, second, strictness)
  claim are_alike(second, first, strictness)

  prove every partners: List<Int> {
    if lines_up(partners, first, second, strictness) { are_alike(second, first, strictness) }
  } by {
    partners_cover(partners, first, second, strictness)
    inverse = range_list(0, partners.size).map(position => partners.find(position) else 0)

    alike_if_lined_up(inverse, second, first, strictness)
  }
}

pub proof fn alike_through(first: Drawing, middle: Drawing, last: Drawing, strictness: Strictness) {
  require are_alike(first, middle, strictness), are_alike(middle, last, strictness)
  claim are_alike(first, last, strictness)

  prove every to_middle: List<Int>, to_last: List<Int> {
    if lines_up(to_middle, first, middle, strictness)
        and lines_up(to_last, middle, last, strictness) {
      are_alike(first, last, strictness)
    }
  } by {
    alike_if_lined_up(
      to_middle.map(position => to_last.get(position) else 0),
      first,
      last,
      strictness,
    )
  }
}

pub proof fn alike_if_rearranged(moved: Drawing, original: Drawing) {
  require moved.is_rearrangement_of(original)
  claim are_alike(moved, original, :exact)

  alike_if_lined_up(range_list(0, moved.atoms.size), moved, original, :exact)
}

pub proof fn paired_if_lined_up(
  partners: [Int],
  first: Drawing,
  second: Drawing,
  pairing: Pairing,
  strictness: Strictness,
) {
  require lines_up(partners, first, second, strictness)
  require every i in 0..partners.size {
    pairing.get(first.atoms.key_at(i)) == second.atoms.key_at(partners[i])
  }

  claim pairs_up(pairing, first, second, strictness)

  partners_cover(partners, first, second, strictness)
  prove every point, _ in first.atoms {
    first.atoms.position(point) is some(i)
      and first.atoms.key_at(i) == point
      and pairing.get(point) == second.atoms.key_at(partners[i])
  }

  prove every partner, _ in second.atoms {
    second.atoms.position(partner) is some(j)
      and partners.find(j) is some(i)
      and pairing.get(first.atoms.key_at(i)) == partner
  }
}
