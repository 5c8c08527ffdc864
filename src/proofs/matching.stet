// Why the search misses no match. If two shapes line up, then partners begin with the same color
// and keep it through each round of mixing, and through the right guess. That holds even if two
// hashes collide.
part of matching

spec fn lists_bonds_at(neighbors: [Neighbor], trimmed: Drawing, i: Int) -> Bool {
  neighbors.all_distinct(neighbor => neighbor.index)
    and (every neighbor in neighbors { trimmed.order_at(i, neighbor.index) == neighbor.order })
    and every j in 0..trimmed.atoms.size {
      trimmed.order_at(i, j) is none or any neighbor in neighbors { neighbor.index == j }
    }
}

spec fn lists_bonds(neighbors: [List<Neighbor>], trimmed: Drawing) -> Bool {
  opaque
  neighbors.size == trimmed.atoms.size
    and every i in 0..neighbors.size { lists_bonds_at(neighbors[i], trimmed, i) }
}

spec fn follows_bonds(neighbors: [Neighbor], trimmed: Drawing, i: Int) -> Bool {
  if not 0 <= i < trimmed.atoms.size { return false }
  bonds = trimmed.atoms.value_at(i).bonds
  neighbors.size == bonds.size and every k in 0..bonds.size {
    trimmed.atoms.position(bonds.key_at(k)) == neighbors[k].index
      and neighbors[k].order == bonds.value_at(k)
  }
}

spec fn own_colors(trimmed: Drawing) -> [Color] {
  trimmed.atoms.values()
    .map(atom => mixed(Color(Int(atom.element)), Color(atom.lines().floor_mod(1 << 64))))
}

spec fn with_new_color(colors: [Color], index: Int) -> [Color] {
  if 0 <= index < colors.size {
    colors.with_item_at(index, mixed(colors[index], 0))
  } else {
    colors
  }
}

spec fn influence(colors: [Color], index: Int, order: Order?, strictness: Strictness) -> Int {
  if order is some(bond) and 0 <= index < colors.size {
    mixed(colors[index], Color(strictness.weight(bond)))
  } else {
    0
  }
}

spec fn total_influence(neighbors: [Neighbor], colors: [Color], strictness: Strictness) -> Int {
  neighbors.sum(neighbor => influence(colors, neighbor.index, neighbor.order, strictness))
}

spec fn next_color(
  neighbors: [List<Neighbor>],
  colors: [Color],
  i: Int,
  strictness: Strictness,
) -> Color {
  if not (0 <= i < colors.size and i < neighbors.size) { return 0 }
  mixed(colors[i], Color(total_influence(neighbors[i], colors, strictness).floor_mod(1 << 64)))
}

spec fn after_one_round(
  neighbors: [List<Neighbor>],
  colors: [Color],
  strictness: Strictness,
) -> [Color] {
  claim result.size == colors.size

  range_list(0, colors.size).map(i => next_color(neighbors, colors, i, strictness))
}

spec fn after_all_rounds(
  neighbors: [List<Neighbor>],
  colors: [Color],
  strictness: Strictness,
) -> [Color] {
  decreases colors.size - distinct(colors).size

  next = after_one_round(neighbors, colors, strictness)
  if distinct(next).size <= distinct(colors).size {
    next
  } else {
    after_all_rounds(neighbors, next, strictness)
  }
}

spec fn distinct(colors: [Color]) -> [Color] {
  claim result.size <= colors.size
  claim every color: Color { result.has(color) == colors.has(color) }
  claim result.all_distinct(color => color)

  last = colors.last() else return []
  earlier = distinct(colors[..colors.size - 1])
  if earlier.has(last) { earlier } else { earlier + [last] }
}

// The trimmed drawings line up in this way, and partners have the same color.
spec fn keeps_colors(
  partners: [Int],
  first: Shape,
  second: Shape,
  first_colors: [Color],
  second_colors: [Color],
  strictness: Strictness,
) -> Bool {
  first_colors.size == partners.size
    and second_colors.size == partners.size
    and (every i in 0..partners.size {
      0 <= partners[i] < partners.size and first_colors[i] == second_colors[partners[i]]
    })
    and shapes_line_up(partners, first, second, strictness)
}

spec fn shapes_line_up(
  partners: [Int],
  first: Shape,
  second: Shape,
  strictness: Strictness,
) -> Bool {
  opaque
  lines_up(partners, first.trimmed, second.trimmed, strictness)
}

spec fn has_color(trimmed: Drawing, colors: [Color], point: Point, color: Color) -> Bool {
  trimmed.atoms.position(point) is some(index) and colors.get(index) == color
}

spec fn is_by_color(
  pairing: Pairing,
  first: Drawing,
  second: Drawing,
  first_colors: [Color],
  second_colors: [Color],
) -> Bool {
  first_colors.size <= first.atoms.size
    and (every point, _ in pairing { first.atoms.has(point) })
    and every i in 0..first_colors.size {
      pairing.get(first.atoms.key_at(i)) is some(partner)
        and has_color(second, second_colors, partner, first_colors[i])
    }
}

proof fn same_members_same_size(first: [Color], second: [Color]) {
  require first.all_distinct(color => color), second.all_distinct(color => color)
  require every color: Color { first.has(color) == second.has(color) }
  claim first.size == second.size

  pigeonhole(first, color => color, second)
  pigeonhole(second, color => color, first)
}

proof fn colors_are_shuffled(
  partners: [Int],
  first: Shape,
  second: Shape,
  first_colors: [Color],
  second_colors: [Color],
  strictness: Strictness,
) {
  require keeps_colors(partners, first, second, first_colors, second_colors, strictness)
  claim is_permutation(first_colors, second_colors)
  claim distinct(first_colors).size == distinct(second_colors).size

  positions = range_list(0, partners.size)
  pairings.partners_cover(partners, first.trimmed, second.trimmed, strictness)
  prove every i in 0..partners.size { positions[partners[i]] == partners[i] }
  lists.same_members_are_shuffled(partners, positions)
  prove identical(partners.map(j => second_colors.get(j) else 0), first_colors)
  prove identical(positions.map(j => second_colors.get(j) else 0), second_colors)
  same_members_same_size(distinct(first_colors), distinct(second_colors))
}

proof fn partners_have_same_surroundings(
  partners: [Int],
  first: Shape,
  second: Shape,
  first_colors: [Color],
  second_colors: [Color],
  i: Int,
  strictness: Strictness,
) {
  require keeps_colors(partners, first, second, first_colors, second_colors, strictness),
    0 <= i < partners.size
  claim first.neighbors.size == partners.size and second.neighbors.size == partners.size
  claim total_influence(first.neighbors[i], first_colors, strictness)
    == total_influence(second.neighbors[partners[i]], second_colors, strictness)

  (ours, theirs) = (first.neighbors[i], second.neighbors[partners[i]])
  prove lists_bonds_at(ours, first.trimmed, i)
  prove lists_bonds_at(theirs, second.trimmed, partners[i])
  pairings.partners_cover(partners, first.trimmed, second.trimmed, strictness)

  matched = ours.map(neighbor => partners.get(neighbor.index) else 0)
  found = theirs.map(neighbor => Int(neighbor.index))
  prove every k in 0..ours.size {
    ours[k].index < partners.size
      and matched[k] == partners[ours[k].index]
      and strictness.bonds_match(ours[k].order, second.trimmed.order_at(partners[i], matched[k]))
  }

  prove every j in found { partners.has(j) and matched.has(j) }
  lists.same_members_are_shuffled(matched, found)
  permutation_sum(
    matched,
    found,
    j => influence(second_colors, j, second.trimmed.order_at(partners[i], j), strictness),
  )
  prove total_influence(ours, first_colors, strictness) == matched.sum(
    j => influence(second_colors, j, second.trimmed.order_at(partners[i], j), strictness)
  )
}

proof fn rounds_keep_colors(
  partners: [Int],
  first: Shape,
  second: Shape,
  first_colors: [Color],
  second_colors: [Color],
  strictness: Strictness,
) {
  require keeps_colors(partners, first, second, first_colors, second_colors, strictness)
  decreases first_colors.size - distinct(first_colors).size
  claim keeps_colors(
    partners,
    first,
    second,
    after_all_rounds(first.neighbors, first_colors, strictness),
    after_all_rounds(second.neighbors, second_colors, strictness),
    strictness,
  )

  first_next = after_one_round(first.neighbors, first_colors, strictness)
  second_next = after_one_round(second.neighbors, second_colors, strictness)
  prove every i in 0..partners.size { first_next[i] == second_next[partners[i]] } by {
    partners_have_same_surroundings(
      partners, first, second, first_colors, second_colors, i, strictness,
    )
  }

  colors_are_shuffled(partners, first, second, first_colors, second_colors, strictness)
  colors_are_shuffled(partners, first, second, first_next, second_next, strictness)
  if distinct(first_next).size > distinct(first_colors).size {
    rounds_keep_colors(partners, first, second, first_next, second_next, strictness)
  }
}

proof fn first_colors_are_kept(
  partners: [Int],
  first: Shape,
  second: Shape,
  strictness: Strictness,
) {
  require lines_up(partners, first.trimmed, second.trimmed, strictness)
  claim keeps_colors(
    partners,
    first,
    second,
    first.colors(strictness),
    second.colors(strictness),
    strictness,
  )

  if strictness is :exact {
    pairings.totals_line_up(partners, first.trimmed, second.trimmed)
  }

  rounds_keep_colors(
    partners,
    first,
    second,
    own_colors(first.trimmed),
    own_colors(second.trimmed),
    :up_to_resonance,
  )
  if strictness is :exact {
    rounds_keep_colors(
      partners, first, second, first.resonance_colors, second.resonance_colors, :exact,
    )
  }
}

proof fn right_guess_keeps_colors(
  partners: [Int],
  first: Shape,
  second: Shape,
  first_colors: [Color],
  second_colors: [Color],
  chosen: Int,
  strictness: Strictness,
) {
  require keeps_colors(partners, first, second, first_colors, second_colors, strictness),
    0 <= chosen < partners.size
  claim keeps_colors(
    partners,
    first,
    second,
    after_all_rounds(first.neighbors, with_new_color(first_colors, chosen), strictness),
    after_all_rounds(second.neighbors, with_new_color(second_colors, partners[chosen]), strictness),
    strictness,
  )

  rounds_keep_colors(
    partners,
    first,
    second,
    with_new_color(first_colors, chosen),
    with_new_color(second_colors, partners[chosen]),
    strictness,
  )
}

// Once each atom has a color of its own, there's only one pairing left to try.
proof fn colors_settle_pairing(
  partners: [Int],
  first: Shape,
  second: Shape,
  first_colors: [Color],
  second_colors: [Color],
  pairing: Pairing,
  strictness: Strictness,
) {
  require keeps_colors(partners, first, second, first_colors, second_colors, strictness)
  require first_colors.all_distinct(color => color)
  require is_by_color(pairing, first.trimmed, second.trimmed, first_colors, second_colors)
  claim pairings.pairs_up(pairing, first.trimmed, second.trimmed, strictness)

  colors_are_shuffled(partners, first, second, first_colors, second_colors, strictness)
  permutation_distinct(first_colors, second_colors, color => color)
  pairings.paired_if_lined_up(partners, first.trimmed, second.trimmed, pairing, strictness)
}
