// A drawing is the atoms on the grid and the bonds between them. It may hold many molecules.
import json { Json }
import ./elements { Element }
import ./grid { Point }

pub table Order | lines: Size {
  single        | 1
  double        | 2
  triple        | 3
}

pub Order is Json

// `bonds` is keyed by the point at each bond's other end.
pub data Atom { element: Element, bonds: Map<Point, Order> = Map() }

pub data Bond { from: Point, to: Point, order: Order }

pub fn Atom.bond_count(self) -> Size { @bonds.values().sum(order => order.lines) }

pub fn Atom.implied_hydrogens(self) -> Size {
  // With its hydrogens, an atom that isn't marked is never left with a bond too few or too many.
  claim @is_overloaded() or @element.has_valence(@bonds.values().sum(order => order.lines) + result)

  // No fewer would do, and an overloaded atom gets none.
  claim every fewer in 0..result { not @element.has_valence(@lines() + fewer) }
  claim result == 0 or @lines() + result <= @element.max_bonds

  @element.implied_hydrogens(@bond_count())
}

pub fn Atom.is_overloaded(self) -> Bool { @element.is_overloaded_by(@bond_count()) }

// An atom's hydrogens and its mark don't depend on the order in which its bonds were drawn.
pub proof fn equal_atoms_agree(first: Atom, second: Atom) {
  require first == second
  claim first.implied_hydrogens() == second.implied_hydrogens()
  claim first.is_overloaded() == second.is_overloaded()

  permutation_of_equal_maps(first.bonds, second.bonds)
}

// The atoms are in the order in which they were drawn.
pub type Drawing { pub readonly atoms: Map<Point, Atom> = Map() }
  // Every bond joins two different atoms, and both of them count it.
  claim every from: Point, to: Point { order_in(@atoms, from, to) == order_in(@atoms, to, from) }
  claim every point: Point { order_in(@atoms, point, point) is none }

fn order_in(atoms: Map<Point, Atom>, from: Point, to: Point) -> Order? {
  atom = try atoms.get(from)
  atom.bonds.get(to)
}

pub fn Drawing.new() -> Drawing { Drawing {} }

pub fn Drawing.element_at(self, point: Point) -> Element? { @atoms.get(point)?.element }

pub fn Drawing.order_between(self, from: Point, to: Point) -> Order? { order_in(@atoms, from, to) }

// The bond between the atoms at two positions.
pub spec fn Drawing.order_at(self, i: Int, j: Int) -> Order? {
  if 0 <= i < @atoms.size and 0 <= j < @atoms.size {
    @order_between(@atoms.key_at(i), @atoms.key_at(j))
  } else {
    none
  }
}

pub fn Drawing.index_of(self, point: Point) -> Size {
  @atoms.position(point) else panic("there's an atom at that point")
}

// Lists each bond once.
pub fn Drawing.bonds(self) -> List<Bond> {
  claim every bond in result {
    bond.from < bond.to and @order_between(bond.from, bond.to) == bond.order
  }

  claim every bond: Bond {
    if bond.from < bond.to and @order_between(bond.from, bond.to) == bond.order { result.has(bond) }
  }

  var bonds = List<Bond>()
  for from, atom in @atoms {
    invariant every bond in bonds {
      bond.from < bond.to and @order_between(bond.from, bond.to) == bond.order
    }

    invariant every bond: Bond {
      if bond.from < bond.to and @order_between(bond.from, bond.to) == bond.order {
        bonds.has(bond) or _rest.has(bond.from)
      }
    }

    spec before = bonds
    for to, order in atom.bonds {
      invariant every bond in bonds {
        bond.from < bond.to and @order_between(bond.from, bond.to) == bond.order
      }

      invariant every bond in before { bonds.has(bond) }
      invariant every bond: Bond {
        if bond.from == from and from < bond.to and atom.bonds.get(bond.to) == bond.order {
          bonds.has(bond) or _rest.has(bond.to)
        }
      }

      if from < to { bonds.push(Bond { from, to, order }) }
    }
  }

  bonds
}

// Adds an atom, or changes the element of the one that's there.
pub fn Drawing.place(edit self, point: Point, element: Element) {
  claim @element_at(point) == element
  claim every other: Point {
    other == point or @element_at(other) == (old self).element_at(other)
  }

  claim every from: Point, to: Point {
    @order_between(from, to) == (old self).order_between(from, to)
  }

  @atoms.get_or_insert(point, Atom { element }).element = element
}

// Sets the bond between two atoms, or removes it if `order` is none.
pub fn Drawing.set_bond(edit self, from: Point, to: Point, order: Order?) {
  require from != to, @atoms.has(from), @atoms.has(to)
  claim @order_between(from, to) == order
  claim every point: Point { @element_at(point) == (old self).element_at(point) }
  claim every one: Point, other: Point {
    (one == from and other == to)
      or (one == to and other == from)
      or @order_between(one, other) == (old self).order_between(one, other)
  }

  @atoms[from].set_bond(to, order)
  @atoms[to].set_bond(from, order)
}

fn Atom.set_bond(edit self, to: Point, order: Order?) {
  if order is some(wanted) { @bonds[to] = wanted } else { @bonds.swap_remove(to) }
}

// Bonds two points. An end that has no atom gets a carbon.
pub fn Drawing.join(edit self, from: Point, to: Point, order: Order) {
  require from != to

  for end in [from, to] {
    if not @atoms.has(end) { @place(end, :carbon) }
  }

  @set_bond(from, to, order)
}

// What `bond_count` should be, for claims.
pub spec fn Atom.lines(self) -> Int { @bonds.values().sum(order => order.lines) }

// It has that bond's lines fewer than before, or with no bond, is just as it was.
pub spec fn Atom.has_lost(self, before: Atom, bond: Order?) -> Bool {
  if bond is some(order) {
    @lines() == before.lines() - order.lines
  } else {
    identical(self, before)
  }
}

// Removes an atom and its bonds.
pub fn Drawing.erase(edit self, point: Point) {
  claim not @atoms.has(point)
  claim every other: Point {
    other == point or @element_at(other) == (old self).element_at(other)
  }

  claim every from: Point, to: Point {
    from == point or to == point or @order_between(from, to) == (old self).order_between(from, to)
  }

  // Each other atom loses its bond to this one, and is otherwise as it was.
  claim every other, atom in @atoms {
    atom.has_lost((old self).atoms[other], (old self).order_between(other, point))
  }

  neighbors = (@atoms.get(point) else return).bonds.keys()
  for at, neighbor in neighbors {
    invariant every other: Point { @element_at(other) == (old self).element_at(other) }
    invariant every other: Point {
      @order_between(other, point)
        == if neighbors[..at].has(other) { none } else { (old self).order_between(other, point) }
    }

    invariant every other, atom in @atoms {
      other == point
        or atom.has_lost(
          (old self).atoms[other],
          if neighbors[..at].has(other) { (old self).order_between(other, point) } else { none },
        )
    }

    invariant every other: Point {
      @order_between(point, other) is none or neighbors[at..].has(other)
    }

    invariant every from: Point, to: Point {
      from == point or to == point or @order_between(from, to) == (old self).order_between(from, to)
    }

    @set_bond(point, neighbor, none)
  }

  @atoms.retain((other, _) => other != point)
}

// The two have the same atoms in the same order, bonded in the same way. Only their points may
// differ.
pub spec fn Drawing.is_rearrangement_of(self, original: Drawing) -> Bool {
  @atoms.size == original.atoms.size and every i in 0..@atoms.size {
    @atoms.value_at(i).element == original.atoms.value_at(i).element and every j in 0..@atoms.size {
      @order_between(@atoms.key_at(i), @atoms.key_at(j))
        == original.order_between(original.atoms.key_at(i), original.atoms.key_at(j))
    }
  }
}

// Returns the same atoms and bonds at other points, or none if two atoms would land on one point.
pub fn Drawing.rearranged(self, destination: fn(Point) -> Point) -> Drawing? {
  claim (result is none) == any one, _ in @atoms {
    any other, _ in @atoms { one != other and destination(one) == destination(other) }
  }

  claim if result is some(moved) {
    moved.is_rearrangement_of(self)
      and every i in 0..@atoms.size { moved.atoms.key_at(i) == destination(@atoms.key_at(i)) }
  }

  var moved = Drawing()
  for at in 0..@atoms.size {
    invariant moved.atoms.size == at
    invariant every i in 0..at {
      moved.atoms.key_at(i) == destination(@atoms.key_at(i))
        and moved.atoms.value_at(i).element == @atoms.value_at(i).element
    }

    invariant every from: Point, to: Point { moved.order_between(from, to) is none }

    point = destination(@atoms.key_at(at))
    if moved.atoms.has(point) { return none }
    moved.place(point, @atoms.value_at(at).element)
  }

  prove every one, _ in @atoms {
    every other, _ in @atoms { one == other or destination(one) != destination(other) }
  }

  bonds = @bonds()
  for at, bond in bonds {
    invariant moved.atoms.size == @atoms.size
    invariant every i in 0..@atoms.size {
      moved.atoms.key_at(i) == destination(@atoms.key_at(i))
        and moved.atoms.value_at(i).element == @atoms.value_at(i).element
    }

    invariant every done in bonds[..at] {
      moved.order_between(destination(done.from), destination(done.to)) == done.order
    }

    invariant every from, _ in @atoms {
      every to, _ in @atoms {
        moved.order_between(destination(from), destination(to)) is none
          or moved.order_between(destination(from), destination(to)) == @order_between(from, to)
      }
    }

    moved.set_bond(destination(bond.from), destination(bond.to), bond.order)
  }

  prove every from, atom in @atoms {
    every to, order in atom.bonds {
      bonds.has(
        if from < to { Bond { from, to, order } } else { Bond { from: to, to: from, order } }
      )
    }
  }

  prove every from, _ in @atoms {
    every to, _ in @atoms {
      moved.order_between(destination(from), destination(to)) == @order_between(from, to)
    }
  }

  moved
}

// Each of these atoms is in `whole`, and has all of the bonds here that it has there.
pub spec fn Drawing.is_part_of(self, whole: Drawing) -> Bool {
  every point, atom in @atoms { whole.atoms.get(point) == atom }
}

// No bond leads into or out of these points.
pub spec fn Drawing.is_closed_around(self, points: Set<Point>) -> Bool {
  every from: Point, to: Point {
    if @order_between(from, to) is not none { points.has(from) == points.has(to) }
  }
}

// It has an atom, and its atoms can't be divided in two without cutting a bond.
pub spec fn Drawing.is_one_molecule(self) -> Bool {
  not @atoms.is_empty() and every side: Set<Point> {
    if @is_closed_around(side) {
      every point, _ in @atoms { side.has(point) == side.has(@atoms.key_at(0)) }
    }
  }
}

// Every atom is in exactly one of the molecules, with all of its bonds, and they hold nothing else.
pub spec fn Drawing.splits_into(self, molecules: [Drawing]) -> Bool {
  each_is_whole = every molecule in molecules {
    molecule.is_one_molecule() and molecule.is_part_of(self)
  }

  nothing_is_lost = every point, _ in @atoms {
    any molecule in molecules { molecule.atoms.has(point) }
  }

  nothing_is_repeated = every later in 0..molecules.size {
    every earlier in 0..later {
      every point, _ in molecules[later].atoms { not molecules[earlier].atoms.has(point) }
    }
  }

  each_is_whole and nothing_is_lost and nothing_is_repeated
}

// Returns the atom at `start` and all that are bonded to it, directly or through others.
pub fn Drawing.molecule_at(self, start: Point) -> Drawing {
  require @atoms.has(start)
  claim result.atoms.has(start) and result.is_part_of(self) and result.is_one_molecule()

  var atoms = Map<Point, Atom>(), reached: List<Point> = [start]
  atoms[start] = @atoms[start]
  while reached.pop() is some(point) {
    invariant @has_led_to(start, atoms, reached)
    invariant every from, atom in atoms {
      every to, _ in atom.bonds { atoms.has(to) or reached.has(from) }
    }

    bonds = @atoms[point].bonds
    for neighbor, _ in bonds {
      invariant @has_led_to(start, atoms, reached) and atoms.has(point)
      invariant every from, atom in atoms {
        every to, _ in atom.bonds {
          atoms.has(to) or reached.has(from) or (from == point and _rest.has(to))
        }
      }

      if not atoms.has(neighbor) {
        atoms[neighbor] = @atoms[neighbor]
        reached.push(neighbor)
      }
    }
  }

  Drawing { atoms }
}

// What a search from `start` has found so far is in the drawing, and hangs together.
spec fn Drawing.has_led_to(self, start: Point, atoms: Map<Point, Atom>, reached: [Point]) -> Bool {
  are_copies = every point, atom in atoms { identical(@atoms.get(point), some(atom)) }
  hang_together = every side: Set<Point> {
    keeps_bonds = every from: Point, to: Point {
      if atoms.has(from) and @order_between(from, to) is not none { side.has(from) == side.has(to) }
    }

    if keeps_bonds {
      every point, _ in atoms { side.has(point) == side.has(start) }
    }
  }

  atoms.has(start) and reached.all(point => atoms.has(point)) and are_copies and hang_together
}

// Splits the drawing into its molecules, oldest first.
pub fn Drawing.molecules(self) -> List<Drawing> {
  claim @splits_into(result)

  var molecules = List<Drawing>(), seen = Set<Point>()
  for point, _ in @atoms {
    invariant @is_closed_around(seen)
    invariant every molecule in molecules {
      molecule.is_one_molecule() and molecule.is_part_of(self)
    }

    invariant every other: Point {
      seen.has(other) == any molecule in molecules { molecule.atoms.has(other) }
    }

    invariant every other, _ in @atoms { _rest.has(other) or seen.has(other) }
    invariant every later in 0..molecules.size {
      every earlier in 0..later {
        every other, _ in molecules[later].atoms { not molecules[earlier].atoms.has(other) }
      }
    }

    if seen.has(point) { continue }
    molecule = @molecule_at(point)
    prove molecule.is_closed_around(seen)
    prove every other, _ in molecule.atoms { not seen.has(other) }
    seen.extend(molecule.atoms.keys())
    molecules.push(molecule)
  }

  molecules
}
