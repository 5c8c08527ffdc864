// Finds out whether two molecules are the same, or the same up to resonance, without looking at
// where their atoms are.
//
// Each atom gets a color, which is a hash of its element and its surroundings. Only atoms of the
// same color can be partners, so the search has to guess only where a molecule is symmetrical.
part proofs/matching

import ./drawings { Drawing, Order }
import ./formulas
import ./grid { Point }
import ./pairings { Pairing, Strictness, are_alike, lines_up }
import ./proofs/lists
import ./trimming { trim_hydrogens }

type Color = u64

// A molecule that has been prepared for matching. The lists are indexed by an atom's position in
// the trimmed drawing.
pub type Shape {
  pub readonly trimmed: Drawing,
  neighbors: List<List<Neighbor>>,
  resonance_colors: List<Color>,  // These ignore where the multiple bonds lie.
  exact_colors: List<Color>,
}
  claim every _, atom in @trimmed.atoms { not trimming.would_be_implied(@trimmed, atom) }
  claim lists_bonds(@neighbors, @trimmed)
  claim @resonance_colors == after_all_rounds(@neighbors, own_colors(@trimmed), :up_to_resonance)
  claim @exact_colors == after_all_rounds(@neighbors, @resonance_colors, :exact)

data Neighbor { index: Size, order: Order }

pub fn Shape.new(molecule: Drawing) -> Shape {
  claim trimming.is_trimmed_from(result.trimmed, molecule)
  claim formulas.have_same_counts(result.trimmed, molecule)

  trimmed = trim_hydrogens(molecule)
  neighbors = neighbors_in(trimmed)
  own = trimmed.atoms.map((_, atom) => mixed(Color(Int(atom.element)), Color(atom.bond_count())))
  prove identical(own, own_colors(trimmed))
  resonance_colors = refined(neighbors, own, :up_to_resonance)

  // Starting from those seldom takes more than one more round.
  exact_colors = refined(neighbors, resonance_colors, :exact)
  Shape { trimmed, neighbors, resonance_colors, exact_colors }
}

fn Shape.colors(self, strictness: Strictness) -> [Color] {
  if strictness is :exact { @exact_colors } else { @resonance_colors }
}

// All of a compound's forms have the same fingerprint, and different compounds seldom do.
pub fn Shape.fingerprint(self) -> List<u64> { @resonance_colors.sorted() }

fn neighbors_in(trimmed: Drawing) -> List<List<Neighbor>> {
  claim lists_bonds(result, trimmed)

  neighbors = trimmed.atoms.map((_, atom) => atom.bonds.map((point, order) => {
    Neighbor { index: trimmed.index_of(point), order }
  }))

  prove every i in 0..neighbors.size { follows_bonds(neighbors[i], trimmed, i) }

  neighbors
}

// Pairs up the atoms of the two trimmed drawings, or returns none if the molecules differ.
pub fn Shape.pairing_with(self, other: Shape, strictness: Strictness) -> Pairing? {
  claim (result is not none) == are_alike(@trimmed, other.trimmed, strictness)
  claim if result is some(pairing) {
    pairings.pairs_up(pairing, @trimmed, other.trimmed, strictness)
  }

  prove every partners: List<Int> {
    if lines_up(partners, @trimmed, other.trimmed, strictness) {
      keeps_colors(partners, self, other, @colors(strictness), other.colors(strictness), strictness)
    }
  } by {
    first_colors_are_kept(partners, self, other, strictness)
  }

  var dead_ends = Map<Int, Int>()
  found =
    search(self, other, @colors(strictness), other.colors(strictness), strictness, edit dead_ends)
  proof if found is some(pairing) {
    pairings.alike_if_paired(pairing, @trimmed, other.trimmed, strictness)
  }

  found
}

// `dead_ends` counts how often each atom of `first` has turned out to have no partner.
fn search(
  first: Shape,
  second: Shape,
  first_colors: [Color],
  second_colors: [Color],
  strictness: Strictness,
  edit dead_ends: Map<Int, Int>,
) -> Pairing? {
  claim if result is some(pairing) {
    pairings.pairs_up(pairing, first.trimmed, second.trimmed, strictness)
  }

  // It gives up only if there's no way to pair the atoms that agrees with these colors.
  claim if result is none {
    every partners: List<Int> {
      not keeps_colors(partners, first, second, first_colors, second_colors, strictness)
    }
  }

  (first_sorted, second_sorted) = (first_colors.sorted(), second_colors.sorted())
  prove every partners: List<Int> {
    if keeps_colors(partners, first, second, first_colors, second_colors, strictness) {
      first_sorted == second_sorted
    }
  } by {
    colors_are_shuffled(partners, first, second, first_colors, second_colors, strictness)
  }

  if first_sorted != second_sorted { return none }

  chosen = next_to_guess(first_colors, dead_ends) else {
    pairing = paired_by_color(first, second, first_colors, second_colors)
    prove every partners: List<Int> {
      if keeps_colors(partners, first, second, first_colors, second_colors, strictness) {
        pairings.pairs_up(pairing, first.trimmed, second.trimmed, strictness)
          and every point, _ in pairing { first.trimmed.atoms.has(point) }
      }
    } by {
      colors_settle_pairing(
        partners, first, second, first_colors, second_colors, pairing, strictness,
      )
    }

    return if pairings.is_valid(pairing, first.trimmed, second.trimmed, strictness) {
      pairing
    } else {
      none
    }
  }

  first_guess = first.singled_out(first_colors, chosen, strictness)
  for candidate, color in second_colors {
    invariant every partners: List<Int> {
      if keeps_colors(partners, first, second, first_colors, second_colors, strictness) {
        (partners.get(chosen) else 0) >= candidate
      }
    }

    if color != first_colors[chosen] { continue }
    second_guess = second.singled_out(copy second_colors, candidate, strictness)
    prove every partners: List<Int> {
      if keeps_colors(partners, first, second, first_colors, second_colors, strictness)
          and partners.get(chosen) == candidate {
        keeps_colors(partners, first, second, first_guess, second_guess, strictness)
      }
    } by {
      right_guess_keeps_colors(
        partners, first, second, first_colors, second_colors, chosen, strictness,
      )
    }

    found = search(first, second, first_guess, second_guess, strictness, edit dead_ends)
    if found is not none { return found }
  }

  dead_ends.increment(chosen)
  none
}

// Returns an atom that shares its color, or none if each has a color of its own. One that has been
// a dead end goes first, or the same mismatch would be found again for every way to pair the
// symmetrical parts elsewhere. Otherwise the commonest color does, since a guess there settles
// most.
fn next_to_guess(colors: [Color], dead_ends: Map<Int, Int>) -> Int? {
  claim if result is some(index) {
    0 <= index < colors.size
  } else {
    colors.all_distinct(color => color)
  }

  var counts = Map<Color, Int>()
  for at, color in colors {
    invariant counts.size <= at and every earlier in colors[..at] { counts.has(earlier) }
    invariant counts.size < at or colors[..at].all_distinct(earlier => earlier)

    counts.increment(color)
  }

  if counts.size == colors.size { return none }
  ranks = List.filled_by(colors.size, index => {
    count = counts[colors[index]]
    (count > 1, dead_ends.get(index) else 0, count)
  })

  ranks.find_max_by(rank => rank)
}

fn paired_by_color(
  first: Shape,
  second: Shape,
  first_colors: [Color],
  second_colors: [Color],
) -> Pairing {
  claim is_by_color(result, first.trimmed, second.trimmed, first_colors, second_colors)

  var partners = Map<Color, Point>(), pairing = Map<Point, Point>()
  for index, color in second_colors {
    invariant every known, partner in partners {
      has_color(second.trimmed, second_colors, partner, known)
    }

    partners[color] = second.trimmed.atoms.key_at(index)
  }

  for index, color in first_colors {
    invariant index <= first.trimmed.atoms.size
    invariant every i in 0..index {
      pairing.get(first.trimmed.atoms.key_at(i)) is some(partner)
        and has_color(second.trimmed, second_colors, partner, first_colors[i])
    }

    pairing[first.trimmed.atoms.key_at(index)] = partners[color]
  }

  pairing
}

// Gives one atom a new color, and lets that spread.
fn Shape.singled_out(
  self,
  take colors: List<Color>,
  index: Int,
  strictness: Strictness,
) -> List<Color> {
  claim identical(
    result,
    after_all_rounds(@neighbors, with_new_color(old colors, index), strictness),
  )

  colors[index] = mixed(colors[index], 0)
  refined(@neighbors, colors, strictness)
}

// Mixes each atom's color with its neighbors', until that tells no more atoms apart.
fn refined(
  neighbors: [List<Neighbor>],
  take colors: List<Color>,
  strictness: Strictness,
) -> List<Color> {
  claim identical(result, after_all_rounds(neighbors, old colors, strictness))

  var known = count_distinct(colors)
  loop {
    invariant known == distinct(colors).size
    invariant identical(
      after_all_rounds(neighbors, colors, strictness),
      after_all_rounds(neighbors, old colors, strictness),
    )

    colors = recolored(neighbors, colors, strictness)
    distinct_colors = count_distinct(colors)
    if distinct_colors <= known { return colors }
    known = distinct_colors
  }
}

fn recolored(neighbors: [List<Neighbor>], colors: [Color], strictness: Strictness) -> List<Color> {
  claim identical(result, after_one_round(neighbors, colors, strictness))

  List.filled_by(
    colors.size,
    index => mixed(colors[index], surroundings(neighbors[index], colors, strictness)),
  )
}

// A sum doesn't depend on the order in which the bonds were drawn.
fn surroundings(neighbors: [Neighbor], colors: [Color], strictness: Strictness) -> Color {
  claim result == total_influence(neighbors, colors, strictness) % (1 << 64)

  var around: Color = 0
  for at, neighbor in neighbors {
    invariant around == total_influence(neighbors[..at], colors, strictness) % (1 << 64)

    around = around +% mixed(colors[neighbor.index], Color(strictness.weight(neighbor.order)))
  }

  around
}

fn count_distinct(colors: [Color]) -> Size {
  claim result == distinct(colors).size

  seen = Set.of(colors)
  proof same_members_same_size(seen.keys(), distinct(colors))
  seen.size
}

// The constants are SplitMix64's.
fn mixed(color: Color, extra: Color) -> Color {
  var hash = (color +% 1) *% 0x9e3779b97f4a7c15 +% extra
  hash = (hash ^ (hash >> 30)) *% 0xbf58476d1ce4e5b9
  hash = (hash ^ (hash >> 27)) *% 0x94d049bb133111eb
  hash ^ (hash >> 31)
}
