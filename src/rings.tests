import random
import ./drawings { Bond, Order }
import ./formulas { formula_of }
import ./matching { Shape }
import ./samples { smiles }

fn is_drawing_of(drawing: Drawing, molecule: Str) -> Bool {
  Shape(drawing).pairing_with(Shape(smiles(molecule)), :exact) is not none
}

test "each ring is what its name says, whichever way it faces" {
  (ring, molecule) = each(
    (Ring.cyclopropane, "C1CC1"),
    (Ring.cyclobutane, "C1CCC1"),
    (Ring.cyclopentane, "C1CCCC1"),
    (Ring.cyclohexane, "C1CCCCC1"),
    (Ring.cycloheptane, "C1CCCCCC1"),
    (Ring.cyclooctane, "C1CCCCCCC1"),
    (Ring.benzene, "C1=CC=CC=C1"),
  )
  var drawing = Drawing()
  ring.stamp(edit drawing, Point(3, -2), each(Orientation {}, grid.quarter_turn, grid.mirror))
  expect is_drawing_of(drawing, molecule)
}

test "a benzene ring stamped on any side of another makes naphthalene" {
  var drawing = Drawing()
  (x, y) = each((2, 0), (-2, 0), (1, 2), (-1, 2), (1, -2), (-1, -2))
  for at in [Point(0, 0), Point(x, y)] { Ring.benzene.stamp(edit drawing, at, Orientation {}) }
  expect ["C1=CC=C2C=CC=CC2=C1", "C1=CC2=C(C=C1)C=CC=C2"].any(form => is_drawing_of(drawing, form))
}

test "a ring keeps the atom that it lands on" {
  var drawing = smiles("CN")
  Ring.cyclopentane.stamp(edit drawing, Point(1, 0), Orientation {})
  expect is_drawing_of(drawing, "CN1CCCC1")
}

// The slow model returns every choice of these bonds that gives each atom as many as it wants.
fn choices(bonds: [Bond], wanted: Map<Point, Int>) -> List<List<Bond>> {
  atom = wanted.keys().first_where(point => wanted[point] > 0) else return [[]]
  bond = bonds.first_where(bond => bond.from == atom or bond.to == atom) else return []
  others = bonds.filter(other => other != bond)
  var after = copy wanted
  for end in [bond.from, bond.to] { after[end] -= 1 }
  if after[bond.from] < 0 or after[bond.to] < 0 { return choices(others, wanted) }
  choices(others, wanted) + choices(others, after).map(rest => rest + [bond])
}

fn with_double_bonds(drawing: Drawing, doubled: [Bond]) -> Drawing {
  var changed = drawing
  for bond in drawing.bonds() {
    if bond.order == :double { changed.join(bond.from, bond.to, :single) }
  }

  for bond in doubled { changed.join(bond.from, bond.to, :double) }
  changed
}

type Outcome = only_adds | shifts | cannot_be_done

// Stamps benzene, and holds the result against every way that the double bonds could lie.
fn checked_stamp(edit drawing: Drawing, at: Point, turn: Orientation = Orientation {}) -> Outcome {
  var plain = copy drawing
  Ring.cyclohexane.stamp(edit plain, at, turn)
  Ring.benzene.stamp(edit drawing, at, turn)

  ring = outline(:benzene).map(((x, y)) => at.plus(turn.apply(Point(x, y))))
  for point, atom in plain.atoms {
    expect ring.has(point) or drawing.atoms[point].implied_hydrogens() == atom.implied_hydrogens()
  }

  bare = ring.filter(point => plain.atoms[point].bonds.all((_, order) => order == :single))
  wanted = Map.of(plain.atoms.keys(), point => {
    (
      point,
      if bare.has(point) {
        1
      } else {
        plain.atoms[point].bonds.count((_, order) => order == :double)
      },
    )
  })

  doubles = plain.bonds().filter(bond => bond.order == :double)
  ways = choices(plain.bonds().filter(bond => bond.order != :triple), wanted)
  if ways.is_empty() {
    // It takes the alternation that has more sides between bare atoms, or else the first.
    sides =
      List.filled_by(6, side => Bond { from: ring[side], to: ring[(side + 1) % 6], order: :double })
    fitting = [[0, 2, 4], [1, 3, 5]].map(alternation => {
      alternation.map(side => sides[side]).filter(side => bare.has(side.from) and bare.has(side.to))
    })

    added = fitting[if fitting[1].size > fitting[0].size { 1 } else { 0 }]
    expect drawing == with_double_bonds(plain, doubles + added)
    return :cannot_be_done
  }

  expect ways.any(way => drawing == with_double_bonds(plain, way))

  // No other way keeps the same double bonds and more.
  kept = doubles.filter(bond => drawing.order_between(bond.from, bond.to) == :double)
  for way in ways.filter(way => kept.all(bond => way.has(bond))) {
    expect doubles.count(bond => way.has(bond)) == kept.size
  }

  if kept.size == doubles.size { :only_adds } else { :shifts }
}

test "on any bonds, benzene gives each atom a multiple bond if it can, and shifts only what it must" {
  var rng = random.new(1), outcomes = Map<Outcome, Int>()
  for _ in 0..1500 {
    turn = [Orientation {}, grid.quarter_turn, grid.mirror][rng.below(3)]
    points = (outline(:benzene) + [(5, 0), (5, 1), (5, 2), (5, 3)]).map(
      ((x, y)) => turn.apply(Point(x, y))
    )
    var drawing = Drawing()
    for _ in 0..rng.below(14) {
      (from, to) = (points[rng.below(points.size)], points[rng.below(points.size)])
      order =
        [Order.single, :single, :single, :single, :double, :double, :double, :triple][rng.below(8)]
      if from != to { drawing.join(from, to, order) }
    }

    outcomes.increment(checked_stamp(edit drawing, Point(0, 0), turn))
  }

  expect Outcome.all.all(outcome => (outcomes.get(outcome) else 0) >= 100)
}

test "double bonds shift around a loop of any length, if that's the only way" {
  // The triple bonds keep the ring's two bare corners from being paired along its sides.
  var drawing = smiles("C" + "C=C".repeat(200) + "C", y: -5)
  drawing = drawing.rearranged(point => match point.x {
    0 => Point(0, 0)
    401 => Point(2, 1)
    else => point
  }) else panic("those points are free")

  drawing.join(Point(1, -1), Point(2, 0), :triple)
  drawing.join(Point(1, 2), Point(0, 1), :triple)

  Ring.benzene.stamp(edit drawing, Point(0, 0), Orientation {})
  expect formula_of(drawing).text() == "C₄₀₆H₄₀₀"
  expect drawing.order_between(Point(0, 0), Point(1, -5)) == :double
}

type Cell = Int where 0 <= it < 9

test "benzene agrees with the model in a honeycomb, in whatever order it's stamped" (
  cells: List<Cell>,
) {
  var drawing = Drawing()
  for cell in cells {
    (column, row) = (cell % 3, cell / 3)
    _ = checked_stamp(edit drawing, Point(2 * column + row % 2, 2 * row))
  }
}

fn orders_of(points: [Point]) -> List<List<Point>> {
  if points.is_empty() { return [[]] }
  points.flat_map(
    last => orders_of(points.filter(point => point != last)).map(rest => rest + [last])
  )
}

// Three rings that meet at one atom have 13 carbons, so one of them is a CH₂. If the fourth ring
// doesn't include that one, it may not take its hydrogen. See rule 7 in NOTES.md.
test "pyrene's four rings give C₁₆H₁₀, unless the first three leave a CH₂ outside the last" {
  var formulas = Map<Text, Int>()
  for order in orders_of([Point(0, 0), Point(2, 0), Point(1, 2), Point(3, 2)]) {
    var drawing = Drawing()
    for at in order[..3] { _ = checked_stamp(edit drawing, at) }
    last = outline(:benzene).map(((x, y)) => order[3].plus(Point(x, y)))
    is_stranded =
      drawing.atoms.any((point, atom) => atom.implied_hydrogens() == 2 and not last.has(point))

    expect (checked_stamp(edit drawing, order[3]) == :cannot_be_done) == is_stranded
    formula = formula_of(drawing).text()
    expect formula == if is_stranded { "C₁₆H₁₂" } else { "C₁₆H₁₀" }
    formulas.increment(formula)
  }

  expect formulas == Map.of_pairs([("C₁₆H₁₀", 16), ("C₁₆H₁₂", 8)])
}

test "coronene's seven rings give C₂₄H₁₂ in some orders, and C₂₄H₁₄ in the others" {
  var centers = [(0, 0), (2, 0), (-2, 0), (1, 2), (-1, 2), (1, -2), (-1, -2)]
  var rng = random.new(1), formulas = Set<Text>()
  for _ in 0..60 {
    rng.shuffle(edit centers)
    var drawing = Drawing()
    for (x, y) in centers {
      Ring.benzene.stamp(edit drawing, Point(x, y), Orientation {})
    }

    formulas.add(formula_of(drawing).text())
  }

  expect formulas.keys().sorted() == ["C₂₄H₁₂", "C₂₄H₁₄"]
}
