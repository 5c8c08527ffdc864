import random
import ./drawings { Atom }
import ./elements { Element }
import ./formulas { formula_of }
import ./samples { Edit, drawn_by, smiles }

fn are_same(first: Drawing, second: Drawing) -> Bool {
  Shape(first).pairing_with(Shape(second), :exact) is not none
}

fn match_up_to_resonance(first: Drawing, second: Drawing) -> Bool {
  Shape(first).pairing_with(Shape(second), :up_to_resonance) is not none
}

// Draws the same molecule again, with its atoms at other points and in another order.
fn scrambled(molecule: Drawing, seed: u64) -> Drawing {
  var rng = random.new(seed), points = molecule.atoms.keys(), bonds = molecule.bonds()
  rng.shuffle(edit points)
  rng.shuffle(edit bonds)

  var redrawn = Drawing(), moved = Map<Point, Point>()
  for x, point in points {
    moved[point] = Point(x, rng.below(9))
    redrawn.place(moved[point], molecule.atoms[point].element)
  }

  for bond in bonds { redrawn.join(moved[bond.from], moved[bond.to], bond.order) }
  redrawn
}

// The slow model has its own valences, and draws every hydrogen instead of leaving any out.
table valences(element: Element) -> List<Int> {
  :carbon     => [4]
  :nitrogen   => [3]
  :oxygen     => [2]
  :sulfur     => [2, 4, 6]
  :phosphorus => [3, 5]
  else        => [1]
}

fn total_of(atom: Atom) -> Int { atom.bonds.values().sum(order => 1 + Int(order)) }

// Draws up to `most` of the hydrogens that each atom lacks.
fn with_hydrogens(molecule: Drawing, most: Int = 4) -> Drawing {
  var filled = molecule
  for point, atom in molecule.atoms {
    bonds = total_of(atom)
    valence = valences(atom.element).first_where(valence => valence >= bonds) else continue
    for _ in 0..min(valence - bonds, most) {
      spot = Point(filled.atoms.size, -1)
      filled.place(spot, :hydrogen)
      filled.join(point, spot, :single)
    }
  }

  filled
}

fn match_by_model(first: Drawing, second: Drawing, strictness: Strictness) -> Bool {
  (one, other) = (with_hydrogens(first), with_hydrogens(second))
  one.atoms.size == other.atoms.size and can_pair(one, other, strictness)
}

fn expect_model_agrees(first: Drawing, second: Drawing) {
  expect are_same(first, second) == match_by_model(first, second, :exact)
  expect match_up_to_resonance(first, second) == match_by_model(first, second, :up_to_resonance)
}

// Tries every way to give the next atom of `first` a partner.
fn can_pair(
  first: Drawing,
  second: Drawing,
  strictness: Strictness,
  partners: List<Point> = [],
) -> Bool {
  if partners.size == first.atoms.size { return partners.size == second.atoms.size }
  next = first.atoms.value_at(partners.size)
  second.atoms.any((candidate, atom) => {
    for at, partner in partners {
      (ours, theirs) = (next.bonds.get(first.atoms.key_at(at)), atom.bonds.get(partner))
      if partner == candidate or (ours is none) != (theirs is none) { return false }
      if strictness is :exact and ours != theirs { return false }
    }

    atom.element == next.element
      and atom.bonds.size == next.bonds.size
      and total_of(atom) == total_of(next)
      and can_pair(first, second, strictness, partners + [candidate])
  })
}

fn count_different(molecules: [Drawing]) -> Size {
  var kinds = List<Shape>()
  for molecule in molecules {
    if molecule.atoms.any((_, atom) => atom.is_overloaded()) { continue }
    shape = Shape(molecule)
    if kinds.all(kind => kind.pairing_with(shape, :exact) is none) { kinds.push(shape) }
  }

  kinds.size
}

// Returns every way to draw this many carbons, bonding each to one earlier one.
fn trees(carbons: Int) -> List<Drawing> {
  if carbons == 1 { return [smiles("C")] }
  trees(carbons - 1).flat_map(tree => tree.atoms.map((point, _) => {
    var grown = tree
    grown.join(point, Point(carbons - 1, 0), :single)
    grown
  }))
}

test "the alkanes have as many isomers as the textbooks say" {
  expect [4, 5, 6, 7, 8].map(carbons => count_different(trees(carbons))) == [2, 3, 5, 9, 18]
}

test "with rings, single bonds can connect five carbons in 21 ways" {
  var drawn: List<Drawing> = [smiles("C.C.C.C.C")]
  for from in 0..5 {
    for to in 0..from {
      var with_bond = copy drawn
      for edit drawing in with_bond { drawing.join(Point(from, 0), Point(to, 0), :single) }
      drawn += with_bond
    }
  }

  expect count_different(drawn.filter(drawing => drawing.molecules().size == 1)) == 21
}

test "isomers aren't the same" {
  expect not are_same(smiles("CCO"), smiles("COC"))
  expect not are_same(smiles("C=CCC"), smiles("CC=CC"))
  expect not match_up_to_resonance(smiles("C=CCC"), smiles("CC=CC"))
}

test "resonance forms aren't the same, but match up to resonance" (seed: u64) {
  (one, other) = each(
    (samples.ortho_double, samples.ortho_single),
    ("CC1=C(C)C=C1", "CC1C(C)=CC=1"),
    ("CC1=C(C)C=CC=CC=C1", "CC1C(C)=CC=CC=CC=1"),
    ("C1#CC=CC=C1", "C1=C=CC=CC=1"),
  )
  (first, second) = (smiles(one), scrambled(with_hydrogens(smiles(other), each(0, 2)), seed))
  expect not are_same(first, second) and match_up_to_resonance(first, second)
}

test "the same neighbors and hydrogens aren't enough if the totals differ" {
  expect not match_up_to_resonance(smiles("S1SSS1"), smiles("S1=S=S=S=1"))
}

// Generated edits seldom make two resonance forms, so this tries every way to bond a small ring.
test "the search agrees with the model on every placing of multiple bonds in a ring of four" {
  ring = each("C1_C_C_C_1", "CC1_C(C)_C_C_1", "N1_C_C_S_1", "HS1_S_S_S_1")
  var written: List<Text> = [ring]
  for _ in 0..4 {
    written = written.flat_map(text => {
      (before, after) = text.cut('_')
      ["", "=", "#"].map(bond => "{before}{bond}{after else panic("there are four")}")
    })
  }

  molecules = written.map(text => smiles(text))
  for first in molecules {
    for second in molecules.filter(other => formula_of(other) == formula_of(first)) {
      expect_model_agrees(first, second)
    }
  }
}

test "decalin isn't bicyclopentyl, though their atoms have the same colors" {
  (decalin, bicyclopentyl) = (smiles("C1CCC2CCCCC2C1"), smiles("C1CCCC1C1CCCC1"))
  expect Shape(decalin).exact_colors.sorted() == Shape(bicyclopentyl).exact_colors.sorted()
  expect not are_same(decalin, bicyclopentyl)
}

test "cuneane, whose atoms all look alike, matches itself and not cubane" (seed: u64) {
  (cuneane, cubane) = (smiles("C12C3C1C4C5C2C3C45"), smiles("C12C3C4C1C5C2C3C45"))
  expect are_same(cuneane, scrambled(cuneane, seed))
  expect not are_same(cuneane, scrambled(cubane, seed))
}

test "it doesn't matter whether a hydrogen is drawn or implied" {
  expect are_same(smiles("CO"), smiles(each("HCO", "HOC", "HC(H)(H)OH")))
  expect are_same(smiles("H"), smiles("HH"))
  expect are_same(smiles("HS(H)H"), smiles("HS(H)(H)H"))
}

test "a drawn hydrogen that wouldn't be implied makes a different molecule" {
  expect not are_same(smiles("C"), smiles("HC(H)(H)(H)H"))
  expect not are_same(smiles("S"), smiles("HS(H)H"))
  expect not are_same(smiles("C"), smiles("C=H"))
}

test "trimming a drawing's hydrogens never changes the formula" (edits: List<Edit>) {
  drawing = drawn_by(edits)
  expect formula_of(trim_hydrogens(drawing)) == formula_of(drawing)
}

test "a molecule matches itself however it's drawn" (edits: List<Edit>, seed: u64) {
  for molecule in drawn_by(edits).molecules() {
    expect are_same(molecule, scrambled(molecule, seed))
  }
}

test "the search agrees with trying every pairing" (edits: List<Edit>, last: Edit, other: Edit) {
  for first in drawn_by(edits + [last]).molecules() {
    for second in drawn_by(edits + [other]).molecules() { expect_model_agrees(first, second) }
  }
}

test "a molecule matches itself with any of its hydrogens drawn" (edits: List<Edit>, seed: u64) {
  for molecule in drawn_by(edits).molecules() {
    for most in 1..=4 {
      expect are_same(molecule, scrambled(with_hydrogens(molecule, most), seed))
    }
  }
}

test "the search agrees with the model on every element, with up to seven drawn hydrogens" {
  atom = "{each(Element.all).symbol}{each("", "(C)", "(=O)", "(=H)", "(HH)")}"
  for one in 0..=7 {
    for other in 0..=7 {
      (first, second) = (smiles(atom + "(H)".repeat(one)), smiles(atom + "(H)".repeat(other)))
      expect_model_agrees(first, second)
    }
  }
}

test "many small symmetries don't multiply the work" {
  tail = "C(F)(F)".repeat(40)
  decalin = smiles("{tail}C12CCCCC1(CCCC2){tail}")
  expect are_same(decalin, scrambled(decalin, 1))
  expect not are_same(decalin, smiles("{tail}C1(CCCC1)C1(CCCC1){tail}"))
}

test "a long fluorinated tail doesn't hold up two rings that look alike" {
  tail = "F" + "C(F)(F)".repeat(30)
  expect not are_same(smiles("{tail}C(C1CO1)C1CO1"), smiles("{tail}C1C2COC1CO2"))
}

// The two of each pair differ, but have the same colors, so only a guess in them can show it.
const look_alikes: List<(Text, Text)> = [
  ("C(C1CO1)C1CO1", "C1C2COC1CO2"),
  ("C(C1CC1)C1CC1", "C1C2CCC1CC2"),
  ("C1C2(CCCC2)C13CCCC3", "C1C23CCCCC12CCCC3"),
]

// Each is a link of a chain, and can be paired with itself in several ways.
const symmetrical_links: List<Text> = [
  "C(F)(F)",
  "C(C(F)(F)F)",
  "C(C(C(F)(F)F)C(F)(F)F)",
  "C9(CC9)",
  "C9CCC(CC9)",
  "C9=CC=C(C=C9)",
  "C(C9CCCCC9)(C9CCCCC9)",
]

test "no kind of symmetry holds up the search, wherever the difference is" {
  (one, other) = each(look_alikes)
  tail = each(symmetrical_links).repeat(24)
  (first, second) = (smiles("{tail}{one}"), smiles("{tail}{other}"))
  expect Shape(first).exact_colors.sorted() == Shape(second).exact_colors.sorted()
  expect not are_same(first, second) and not are_same(scrambled(second, 1), first)
  expect not match_up_to_resonance(first, second)

  // Here a wrong guess between the two arms shows only at their ends.
  both = smiles("N({tail}{one}){tail}{other}")
  swapped = smiles("N({tail}{other}){tail}{one}")
  expect are_same(both, swapped) and match_up_to_resonance(both, swapped)
}
