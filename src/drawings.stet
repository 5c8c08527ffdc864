// A drawing is the atoms on the grid and the bonds between them. It may hold many molecules.
import json { Json }
import ./elements { Element }
import ./grid { Point }

pub table Order | lines: Size {
  single        | 1
  double        | 2
  triple        | 3
}

pub Order is Json

// `bonds` is keyed by the point at each bond's other end.
pub data Atom { element: Element, bonds: Map<Point, Order> = Map() }

pub data Bond { from: Point, to: Point, order: Order }

pub fn Atom.bond_count(self) -> Size { @bonds.values().sum(order => order.lines) }

pub fn Atom.implied_hydrogens(self) -> Size {
  // With its hydrogens, an atom that isn't marked is never left with a bond too few or too many.
  claim @is_overloaded() or @element.has_valence(@bonds.values().sum(order => order.lines) + result)

  @element.implied_hydrogens(@bond_count())
}

pub fn Atom.is_overloaded(self) -> Bool { @element.is_overloaded_by(@bond_count()) }

// The atoms are in the order in which they were drawn.
pub type Drawing { pub readonly atoms: Map<Point, Atom> = Map() }
  // Every bond joins two different atoms, and both of them count it.
  claim every from: Point, to: Point { order_in(@atoms, from, to) == order_in(@atoms, to, from) }
  claim every point: Point { order_in(@atoms, point, point) is none }

fn order_in(atoms: Map<Point, Atom>, from: Point, to: Point) -> Order? {
  atom = try atoms.get(from)
  atom.bonds.get(to)
}

pub fn Drawing.new() -> Drawing { Drawing {} }

pub fn Drawing.element_at(self, point: Point) -> Element? { @atoms.get(point)?.element }

pub fn Drawing.order_between(self, from: Point, to: Point) -> Order? { order_in(@atoms, from, to) }

pub fn Drawing.index_of(self, point: Point) -> Size {
  @atoms.position(point) else panic("there's an atom at that point")
}

// Lists each bond once.
pub fn Drawing.bonds(self) -> List<Bond> {
  var bonds = List<Bond>()
  for from, atom in @atoms {
    for to, order in atom.bonds {
      if from < to { bonds.push(Bond { from, to, order }) }
    }
  }

  bonds
}

// Adds an atom, or changes the element of the one that's there.
pub fn Drawing.place(edit self, point: Point, element: Element) {
  claim @element_at(point) == element
  claim every from: Point, to: Point {
    @order_between(from, to) == (old self).order_between(from, to)
  }

  @atoms.get_or_insert(point, Atom { element }).element = element
}

// Sets the bond between two atoms, or removes it if `order` is none.
pub fn Drawing.set_bond(edit self, from: Point, to: Point, order: Order?) {
  require from != to, @atoms.has(from), @atoms.has(to)
  claim @order_between(from, to) == order

  @atoms[from].set_bond(to, order)
  @atoms[to].set_bond(from, order)
}

fn Atom.set_bond(edit self, to: Point, order: Order?) {
  if order is some(wanted) { @bonds[to] = wanted } else { @bonds.swap_remove(to) }
}

// Bonds two points. An end that has no atom gets a carbon.
pub fn Drawing.join(edit self, from: Point, to: Point, order: Order) {
  require from != to

  for end in [from, to] {
    if not @atoms.has(end) { @place(end, :carbon) }
  }

  @set_bond(from, to, order)
}

// Removes an atom and its bonds.
pub fn Drawing.erase(edit self, point: Point) {
  claim not @atoms.has(point)
  claim every other: Point {
    other == point or @element_at(other) == (old self).element_at(other)
  }

  claim every from: Point, to: Point {
    from == point or to == point or @order_between(from, to) == (old self).order_between(from, to)
  }

  neighbors = (@atoms.get(point) else return).bonds.keys()
  for at, neighbor in neighbors {
    invariant every other: Point {
      @order_between(point, other) is none or neighbors[at..].has(other)
    }

    invariant every from: Point, to: Point {
      from == point or to == point or @order_between(from, to) == (old self).order_between(from, to)
    }

    @set_bond(point, neighbor, none)
  }

  @atoms.retain((other, _) => other != point)
}

// Returns the same atoms and bonds at other points, or none if two atoms would land on one point.
pub fn Drawing.rearranged(self, destination: fn(Point) -> Point) -> Drawing? {
  var moved = Drawing()
  for point, atom in @atoms { moved.place(destination(point), atom.element) }
  if moved.atoms.size < @atoms.size { return none }

  for bond in @bonds() {
    moved.set_bond(destination(bond.from), destination(bond.to), bond.order)
  }

  moved
}

// Returns the atom at `start` and all that are bonded to it, directly or through others.
pub fn Drawing.molecule_at(self, start: Point) -> Drawing {
  require @atoms.has(start)

  var molecule = Drawing(), reached: List<Point> = [start]
  molecule.place(start, @atoms[start].element)
  while reached.pop() is some(point) {
    for neighbor, order in @atoms[point].bonds {
      if not molecule.atoms.has(neighbor) {
        molecule.place(neighbor, @atoms[neighbor].element)
        reached.push(neighbor)
      }

      molecule.set_bond(point, neighbor, order)
    }
  }

  molecule
}

// Splits the drawing into its molecules, oldest first.
pub fn Drawing.molecules(self) -> List<Drawing> {
  var molecules = List<Drawing>(), seen = Set<Point>()
  for point, _ in @atoms {
    if seen.has(point) { continue }
    molecule = @molecule_at(point)
    seen.extend(molecule.atoms.keys())
    molecules.push(molecule)
  }

  molecules
}
