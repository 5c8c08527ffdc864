import ./elements { Element }
import ./samples { smiles }

fn described(molecule: Str) -> Text { outline_of(smiles(molecule)).text() }

test described {
  "CC(C)CC"             => "no ring, and a longest carbon chain of 4"
  "C(CC)(CCC)C"         => "no ring, and a longest carbon chain of 6"
  "CCOCCCNC"            => "no ring, and a longest carbon chain of 3"
  "HC#CH"               => "no ring, and a longest carbon chain of 2"
  "O"                   => "no ring"
  "H"                   => "no ring"
  "CC1CCC1"             => "1 ring of 4 atoms"
  "C1=CC=NC=C1"         => "1 ring of 6 atoms"
  "C12CC1C2"            => "2 rings, the smallest of 3 atoms"
  "C1=CC=C2C=CC=CC2=C1" => "2 rings, the smallest of 6 atoms"
  "C12C3C4C1C5C2C3C45"  => "5 rings, the smallest of 4 atoms"
}

test "a teacher's molecule may be very large" {
  expect outline_of(smiles("C(C)".repeat(2000))) == :no_ring(2002)
  expect outline_of(smiles("C1{"C".repeat(2000)}C1C")) == :rings(1, 2002)
}

// The slow model lists every path that repeats no atom.
fn paths_from(molecule: Drawing, path: List<Point>) -> List<List<Point>> {
  onward = molecule.atoms[path[path.size - 1]].bonds.keys().filter(next => not path.has(next))
  var paths: List<List<Point>> = [path]
  for next in onward { paths += paths_from(molecule, path + [next]) }
  paths
}

fn all_paths(molecule: Drawing) -> List<List<Point>> {
  molecule.atoms.keys().flat_map(start => paths_from(molecule, [start]))
}

fn ring_in(molecule: Drawing) -> List<Point>? {
  all_paths(molecule)
    .filter(path => path.size > 2 and molecule.atoms[path[0]].bonds.has(path[path.size - 1]))
    .min_by(path => path.size)
}

fn outline_by_model(molecule: Drawing) -> Outline {
  smallest = ring_in(molecule) else {
    chains =
      all_paths(molecule).filter(path => path.all(point => molecule.element_at(point) == :carbon))
    return :no_ring(chains.map(chain => chain.size).max() else 0)
  }

  var opened = copy molecule, cuts = 0
  while ring_in(opened) is some(ring) {
    opened.set_bond(ring[0], ring[1], none)
    cuts += 1
  }

  :rings(cuts, smallest.size)
}

// Each atom is bonded to an earlier one, and the closures join any two.
type Branches = List<(u8, Bool)> where it.size <= 10
type Closures = List<(u8, u8)> where it.size <= 3

test "an outline agrees with listing every path" (branches: Branches, closures: Closures) {
  var molecule = smiles("C")
  for (parent, is_carbon) in branches {
    count = molecule.atoms.size
    molecule.place(Point(count, 0), if is_carbon { Element.carbon } else { :nitrogen })
    molecule.join(Point(count - 1 - parent % count, 0), Point(count, 0), :single)
  }

  expect outline_of(molecule) == outline_by_model(molecule)
  for (from, to) in closures {
    (one, other) = (Point(from % molecule.atoms.size, 0), Point(to % molecule.atoms.size, 0))
    if one != other { molecule.join(one, other, :double) }
    expect outline_of(molecule) == outline_by_model(molecule)
  }
}
