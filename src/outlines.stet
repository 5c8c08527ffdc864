// A molecule's outline is its rings, or if it has none, its longest carbon chain. A hint gives that
// much away, and a hunt's targets are in that order.
import ./drawings { Drawing }
import ./grid { Point }

// A chain and a ring are measured in atoms.
pub type Outline = no_ring(longest_chain: Size) | rings(count: Size, smallest: Size)

pub fn outline_of(molecule: Drawing) -> Outline {
  count = ring_count(molecule)
  if count == 0 {
    :no_ring(longest_carbon_chain(molecule).size)
  } else {
    :rings(count, smallest_ring(molecule))
  }
}

// Fewer rings come first, and then a longer chain or a larger smallest ring.
pub fn Outline.rank(self) -> (Int, Int) {
  match self {
    :no_ring(chain) => (0, -chain)
    :rings(count, smallest) => (count, -smallest)
  }
}

pub fn Outline.text(self) -> Text {
  match self {
    :no_ring(0) => "no ring"
    :no_ring(chain) => "no ring, and a longest carbon chain of {chain}"
    :rings(1, size) => "1 ring of {size} atoms"
    :rings(count, smallest) => "{count} rings, the smallest of {smallest} atoms"
  }
}

// Returns how many bonds must be cut to leave no ring. A double or triple bond is one bond here.
pub fn ring_count(molecule: Drawing) -> Size { molecule.bonds().size - (molecule.atoms.size - 1) }

// Returns how many bonds away each atom is, nearest first. It goes only through the atoms that
// `may_visit` accepts, given their points and distances.
pub fn distances_from(
  molecule: Drawing,
  start: Point,
  may_visit: fn(Point, Int) -> Bool,
) -> Map<Point, Int> {
  var distances = Map.of_pairs([(start, 0)]), at = 0
  while at < distances.size {
    distance = distances.value_at(at) + 1
    for neighbor, _ in molecule.atoms[distances.key_at(at)].bonds {
      if not distances.has(neighbor) and may_visit(neighbor, distance) {
        distances[neighbor] = distance
      }
    }

    at += 1
  }

  distances
}

// Returns the chain's atoms from one end to the other. The molecule mustn't have a ring.
pub fn longest_carbon_chain(molecule: Drawing) -> List<Point> {
  var longest = List<Point>(), seen = Set<Point>()
  for point, atom in molecule.atoms {
    if atom.element != :carbon or seen.has(point) { continue }

    // Without rings, the carbon that's farthest from any other is an end of a longest chain.
    group = carbons_around(molecule, point)
    seen.extend(group.keys())
    chain = chain_from(molecule, group.key_at(group.size - 1))
    if chain.size > longest.size { longest = chain }
  }

  longest
}

fn carbons_around(molecule: Drawing, start: Point) -> Map<Point, Int> {
  distances_from(molecule, start, (point, _) => molecule.element_at(point) == :carbon)
}

// Walks back to `end` from the carbon that's farthest from it.
fn chain_from(molecule: Drawing, end: Point) -> List<Point> {
  distances = carbons_around(molecule, end)
  var point = distances.key_at(distances.size - 1)
  var chain: List<Point> = [point]
  while point != end {
    nearer = distances[point] - 1
    point = molecule.atoms[point].bonds.keys().first_where(other => distances.get(other) == nearer)
      else panic("each carbon was reached from a nearer one")
    chain.push(point)
  }

  chain
}

// The molecule must have a ring.
fn smallest_ring(molecule: Drawing) -> Size {
  // Unless a ring is the whole molecule, something branches off it.
  var smallest = molecule.atoms.size
  for start, atom in molecule.atoms {
    if atom.bonds.size < 3 { continue }
    distances = distances_from(molecule, start, (_, distance) => 2 * distance < smallest)

    // Two ways around a ring meet at an atom if its size is even, and at a bond if that's odd.
    for point, distance in distances {
      bonds = molecule.atoms[point].bonds
      if bonds.count((other, _) => distances.get(other) == distance - 1) > 1 {
        smallest = min(smallest, 2 * distance)
      } else if bonds.any((other, _) => distances.get(other) == distance) {
        smallest = min(smallest, 2 * distance + 1)
      }
    }
  }

  smallest
}
