// Finds every compound that has a formula, with each atom at its lowest valence.
//
// Any molecule can be drawn an atom at a time, starting from any atom, so that it always hangs
// together. The search tries every way to do that, and goes on from each partial molecule only
// once. Its resonance forms count as the same, since they have room for the same bonds.
import ./drawings { Drawing, Order }
import ./elements { Element }
import ./formulas { Formula }
import ./grid { Point }
import ./matching { Shape }

pub const max_atoms = 10  // Hydrogens don't count.
pub const max_isomers = 250

pub table Refusal  | message: LogLine {
  too_many_atoms   | "the formula has more than {max_atoms} atoms besides hydrogen"
  no_molecule      | "the formula fits no molecule"
  too_many_isomers | "the formula has more than {max_isomers} isomers"
}

pub Refusal is Shown {
  fn text(self) -> LogLine { @message }
}

// `seen` has the molecules that have been reached, whole or partial, by their fingerprints.
type Search { seen: Map<List<u64>, List<Shape>> = Map(), found: List<Drawing> = [] }

// Returns one form of each compound, with its atoms in a row and its hydrogens implied.
pub fn isomers_of(formula: Formula) -> List<Drawing> {
  heavy = Element.all.filter(element => element != :hydrogen)
  if heavy.sum(element => formula.count(element)) > max_atoms { fail Refusal.too_many_atoms }

  // The formula fixes how many lines a molecule has beyond those that hold it together. Each one
  // closes a ring, or makes a bond multiple.
  spare_ends = 2 + Element.all.sum(element => formula.count(element) * (element.usual_bonds - 2))
  if spare_ends < 0 or spare_ends % 2 != 0 { fail Refusal.no_molecule }

  // A halogen joins nothing else to the molecule, so those can go last.
  var atoms = heavy
    .sorted_by(element => (-element.usual_bonds, -formula.count(element)))
    .flat_map(element => List.filled(formula.count(element), element))
  if atoms.is_empty() { atoms.push(:hydrogen) }  // The formula is H₂.

  var search = Search {}, first = Drawing()
  first.place(Point(0, 0), atoms[0])
  search.grow(first, atoms[1..], spare_ends / 2)
  if search.found.is_empty() { fail Refusal.no_molecule }
  search.found
}

// Finds every way to finish the molecule with these atoms and this many spare lines.
fn Search.grow(edit self, molecule: Drawing, atoms: [Element], spare: Int) {
  if spare > atoms.sum(element => element.usual_bonds - 1) or not @is_new(molecule) { return }

  if atoms.is_empty() {
    if @found.size == max_isomers { fail Refusal.too_many_isomers }
    @found.push(molecule)
    return
  }

  point = Point(molecule.atoms.size, 0)
  for at, element in atoms {
    if at > 0 and (element == atoms[at - 1] or element.usual_bonds == 1) { continue }
    rest = atoms[..at] + atoms[at + 1..]
    for lines in reverse 1..=min(element.usual_bonds, spare + 1) {
      for bonds in ways_to_bond(molecule, lines, molecule.atoms.size) {
        var grown = molecule
        grown.place(point, element)
        for (other, order) in bonds { grown.set_bond(other, point, order) }
        @grow(grown, rest, spare - (lines - 1))
      }
    }
  }
}

// Returns true only the first time that it's given a compound.
fn Search.is_new(edit self, molecule: Drawing) -> Bool {
  shape = Shape(molecule)
  edit similar = @seen.get_or_insert(shape.fingerprint(), [])
  if similar.any(other => shape.pairing_with(other, :up_to_resonance) is not none) { return false }
  similar.push(shape)
  true
}

// Returns every way to share this many lines among the molecule's first `count` atoms, in place of
// their hydrogens.
fn ways_to_bond(molecule: Drawing, lines: Int, count: Int) -> List<List<(Point, Order)>> {
  if lines == 0 { return [[]] }
  var ways = List<List<(Point, Order)>>()
  for at in 0..count {
    room = min(molecule.atoms.value_at(at).implied_hydrogens(), lines)
    for order in Order.all {
      if order.lines > room { continue }
      for way in ways_to_bond(molecule, lines - order.lines, at) {
        ways.push(way + [(molecule.atoms.key_at(at), order)])
      }
    }
  }

  ways
}
