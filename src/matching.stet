// Finds out whether two molecules are the same, without looking at where their atoms are.
//
// Each atom gets a color, which is a hash of its element and its surroundings. Only atoms of the
// same color can be partners, so the search has to guess only where a molecule is symmetrical.
import ./drawings { Drawing, Order }
import ./grid { Point }
import ./pairings { Pairing }
import ./skeletons { skeleton_of }

type Color = u64

// A molecule that has been prepared for matching. The lists are indexed by an atom's position in
// the skeleton.
pub type Shape {
  pub readonly skeleton: Drawing,
  neighbors: List<List<Neighbor>>,
  colors: List<Color>,
}

data Neighbor { index: Size, order: Order }

pub fn Shape.new(molecule: Drawing) -> Shape {
  claim skeletons.is_skeleton_of(result.skeleton, molecule)

  skeleton = skeleton_of(molecule)
  neighbors = skeleton.atoms.map((_, atom) => atom.bonds.map((point, order) => {
    Neighbor { index: skeleton.index_of(point), order }
  }))

  colors = refined(neighbors, skeleton.atoms.map((_, atom) => Color(Int(atom.element))))
  Shape { skeleton, neighbors, colors }
}

// Pairs up the atoms of the two skeletons, or returns none if the molecules differ.
pub fn Shape.pairing_with(self, other: Shape) -> Pairing? {
  claim if result is some(pairing) { pairings.pairs_up(pairing, @skeleton, other.skeleton) }

  search(self, other, @colors, other.colors)
}

fn search(first: Shape, second: Shape, first_colors: [Color], second_colors: [Color]) -> Pairing? {
  claim if result is some(pairing) { pairings.pairs_up(pairing, first.skeleton, second.skeleton) }

  if first_colors.sorted() != second_colors.sorted() { return none }
  chosen = most_ambiguous(first_colors) else {
    pairing = paired_by_color(first, second, first_colors, second_colors)
    return if pairings.is_valid(pairing, first.skeleton, second.skeleton) { pairing } else { none }
  }

  first_guess = first.singled_out(first_colors, chosen)
  for candidate, color in second_colors {
    if color != first_colors[chosen] { continue }
    found = search(first, second, first_guess, second.singled_out(copy second_colors, candidate))
    if found is not none { return found }
  }

  none
}

// Returns an atom of the commonest color, or none if each atom has a color of its own. Guessing
// there first settles the most, so that a mismatch shows before small symmetries multiply the work.
fn most_ambiguous(colors: [Color]) -> Int? {
  var counts = Map<Color, Int>()
  for color in colors { counts.increment(color) }
  if counts.size == colors.size { none } else { colors.find_max_by(color => counts[color]) }
}

fn paired_by_color(
  first: Shape,
  second: Shape,
  first_colors: [Color],
  second_colors: [Color],
) -> Pairing {
  var partners = Map<Color, Point>(), pairing = Map<Point, Point>()
  for index, color in second_colors { partners[color] = second.skeleton.atoms.key_at(index) }
  for index, color in first_colors {
    pairing[first.skeleton.atoms.key_at(index)] = partners[color]
  }

  pairing
}

// Gives one atom a new color, and lets that spread.
fn Shape.singled_out(self, take colors: List<Color>, index: Int) -> List<Color> {
  colors[index] = mixed(colors[index], 0)
  refined(@neighbors, colors)
}

// Mixes each atom's color with its neighbors', until that tells no more atoms apart.
fn refined(neighbors: [List<Neighbor>], take colors: List<Color>) -> List<Color> {
  var known = Set.of(colors).size
  loop {
    colors = List.filled_by(colors.size, index => {
      // A sum doesn't depend on the order in which the bonds were drawn.
      var around: Color = 0
      for neighbor in neighbors[index] {
        around = around +% mixed(colors[neighbor.index], Color(neighbor.order.lines))
      }

      mixed(colors[index], around)
    })

    distinct_colors = Set.of(colors).size
    if distinct_colors <= known { return colors }
    known = distinct_colors
  }
}

// The constants are SplitMix64's.
fn mixed(color: Color, extra: Color) -> Color {
  var hash = (color +% 1) *% 0x9e3779b97f4a7c15 +% extra
  hash = (hash ^ (hash >> 30)) *% 0xbf58476d1ce4e5b9
  hash = (hash ^ (hash >> 27)) *% 0x94d049bb133111eb
  hash ^ (hash >> 31)
}
