import ./samples

fn formula(text: Str) -> Formula { formulas.parse(text) else panic("{text} can be read") }

fn count(text: Str) -> Size { isomers_of(formula(text)).size }

test count {
  "H2"      => 1
  "HCl"     => 1
  "C2H6S"   => 2
  "C4"      => 2
  "C3H6Cl2" => 4
  "C4H10O"  => 7
  "C4H11N"  => 8
  "C7H16"   => 9
  "C5H10"   => 10
  "C4H4"    => 11
  "C10H22"  => 75
  "C4H8O2"  => 122
  "C6H8"    => 158
  "C6H6"    => 212
  "C7H12"   => 222
}

test "larger formulas have as many isomers as the textbooks say" {
  (text, expected) = each(
    ("C9H20", 35),
    ("C8H16", 139),
    ("C8H18O", 171),
    ("C8H19N", 211),
    ("C9H19Cl", 211),
    ("C6H10", 77),
  )
  expect count(text) == expected
}

test "a formula that's too large or fits nothing is refused" {
  expect count(each("C11H24", "C3F8", "C99999999999999999999")) fails :too_many_atoms
  expect count(
    each("C5H11", "C5H14", "C2", "C", "H", "H4", "F4", "SF6", "PCl5", "CH99999999999999")
  ) fails :no_molecule
  expect count(each("C9H18", "C10H8", "C10")) fails :too_many_isomers
}

// The slow model has its own valences, tries every number of lines between every two atoms, and
// tells compounds apart by trying every order of their atoms.
table lowest_valence(element: Element) -> Int {
  :carbon                  => 4
  :nitrogen or :phosphorus => 3
  :oxygen or :sulfur       => 2
  else                     => 1
}

// `lines` has the number of lines between each two atoms.
data Model { elements: List<Element>, lines: List<List<Int>> }

fn Model.hydrogens(self, atom: Int) -> Int { lowest_valence(@elements[atom]) - @lines[atom].sum() }

fn Model.hangs_together(self) -> Bool {
  var reached = List.filled_by(@elements.size, atom => atom == 0)
  for _ in @elements {
    for one, row in @lines {
      for other, lines in row {
        if reached[one] and lines > 0 { reached[other] = true }
      }
    }
  }

  not reached.has(false)
}

fn all_orders(size: Int) -> List<List<Int>> {
  if size == 0 { return [[]] }
  all_orders(size - 1)
    .flat_map(order => List.filled_by(size, at => order[..at] + [size - 1] + order[at..]))
}

// This is the same for all of a compound's forms, in whatever order their atoms are.
fn Model.name(self, orders: [List<Int>]) -> List<Int> {
  names = orders.map(order => {
    var name = List<Int>()
    for at, atom in order {
      name.extend([Int(@elements[atom]), @hydrogens(atom)])
      for other in order[..at] { name.push(min(@lines[atom][other], 1)) }
    }

    name
  })

  names.min() else panic("there's an order")
}

fn all_molecules(elements: [Element]) -> List<Model> {
  size = elements.size
  var models: List<Model> = [Model { elements, lines: List.filled(size, List.filled(size, 0)) }]
  for one in 0..size {
    for other in 0..one {
      models = models.flat_map(model => {
        room = min(min(model.hydrogens(one), model.hydrogens(other)), 3)
        List.filled_by(room + 1, lines => {
          var bonded = model
          bonded.lines[one][other] = lines
          bonded.lines[other][one] = lines
          bonded
        })
      })
    }
  }

  models.filter(model => model.hangs_together())
}

fn model_of(molecule: Drawing) -> Model {
  points = molecule.atoms.keys()
  Model {
    elements: molecule.atoms.map((_, atom) => atom.element),
    lines: points.map(
      from => points.map(to => Int(molecule.order_between(from, to)?.lines else 0))
    ),
  }
}

// Tries these atoms with every number of hydrogens.
fn expect_model_agrees(elements: [Element]) {
  orders = all_orders(elements.size)
  var expected = List.filled(4 * elements.size + 3, Set<List<Int>>())
  for model in all_molecules(elements) {
    hydrogens = List.filled_by(elements.size, atom => model.hydrogens(atom)).sum()
    expected[hydrogens].add(model.name(orders))
  }

  for hydrogens, names in expected {
    text = elements.map(element => element.symbol).join("") + "H".repeat(hydrogens)
    if names.is_empty() {
      expect count(text) fails :no_molecule
    } else if names.size > 250 {
      expect count(text) fails :too_many_isomers
    } else {
      found = isomers_of(formula(text)).map(molecule => model_of(molecule).name(orders))
      expect found.sorted() == names.keys().sorted()
    }
  }
}

const heavy_elements = Element.all.filter(element => element != :hydrogen)

test "the search agrees with the model on every formula with up to four atoms besides hydrogen" {
  set_time_limit(120s)
  var choices: List<List<Element>> = [[each(heavy_elements)]]
  while choices.pop() is some(elements) {
    expect_model_agrees(elements)
    if elements.size == 4 { continue }
    for next in heavy_elements {
      if Int(next) >= Int(elements[elements.size - 1]) { choices.push(elements + [next]) }
    }
  }
}

test "the search agrees with the model on larger formulas" {
  set_time_limit(120s)
  atoms = samples.smiles(each("CCCCC", "CCCNO", "CCPSCl", "NNNNP", "CCCFFBr", "COOOSN"))
  expect_model_agrees(atoms.atoms.map((_, atom) => atom.element))
}

// Adds a line between two atoms, or takes one away. None stands for a hydrogen.
fn Model.change(edit self, one: Int, other: Int?, by: Int) {
  atom = other else return
  @lines[one][atom] += by
  @lines[atom][one] += by
}

// Returns the molecules that come of two lines trading ends, as A─B and C─D become A─C and B─D.
fn Model.after_trades(self) -> List<Model> {
  var ends = List<(Int, Int?)>(), traded = List<Model>()
  for one, row in @lines {
    if @hydrogens(one) > 0 { ends.push((one, none)) }
    for other, lines in row {
      if lines > 0 { ends.push((one, other)) }
    }
  }

  for (a, b) in ends {
    for (c, fourth) in ends {
      d = fourth else continue
      if a == c or b == d { continue }
      var model = copy self
      model.change(a, b, -1)
      model.change(c, d, -1)
      model.change(a, c, 1)
      model.change(d, b, 1)
      if model.lines.all(row => row.all(lines => 0 <= lines <= 3)) { traded.push(model) }
    }
  }

  traded.filter(model => model.hangs_together())
}

fn Model.drawing(self) -> Drawing {
  var drawing = Drawing()
  for atom, element in @elements {
    drawing.place(Point(atom, 0), element)
    for other, lines in @lines[atom][..atom] {
      if lines > 0 {
        drawing.join(Point(atom, 0), Point(other, 0), Order.all[lines - 1])
      }
    }
  }

  drawing
}

// A trade keeps the formula, so this checks formulas too large for the model.
test "trading the ends of two bonds never makes an isomer that the search missed" {
  set_time_limit(120s)
  found = isomers_of(formula(each("C2O8", "N10", "CNO7F", "C3HF4Cl3", "H3NO8S", "C7")))
  known = Set.of(found.map(molecule => Shape(molecule).fingerprint()))
  for molecule in found {
    for traded in model_of(molecule).after_trades() {
      expect known.has(Shape(traded.drawing()).fingerprint())
    }
  }
}
