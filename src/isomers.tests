import ./samples

fn formula(text: Str) -> Formula { formulas.parse(text) else panic("{text} can be read") }

fn count(text: Str) -> Size { isomers_of(formula(text)).size }

test count {
  "H2"      => 1
  "HCl"     => 1
  "C2H6S"   => 2
  "C4"      => 2
  "C3H6Cl2" => 4
  "C4H10O"  => 7
  "C4H11N"  => 8
  "C7H16"   => 9
  "C5H10"   => 10
  "C4H4"    => 11
  "C10H22"  => 75
  "C4H8O2"  => 122
  "C6H8"    => 158
  "C6H6"    => 212
  "C7H12"   => 222
}

test "a formula that's too large or fits nothing is refused" {
  expect count(each("C11H24", "C3F8", "C99999999999999999999")) fails :too_many_atoms
  expect count(
    each("C5H11", "C5H14", "C2", "C", "H", "H4", "F4", "SF6", "PCl5", "CH99999999999999")
  ) fails :no_molecule
  expect count(each("C9H18", "C10H8", "C10")) fails :too_many_isomers
}

// The slow model has its own valences, tries every number of lines between every two atoms, and
// tells compounds apart by trying every order of their atoms.
table lowest_valence(element: Element) -> Int {
  :carbon                  => 4
  :nitrogen or :phosphorus => 3
  :oxygen or :sulfur       => 2
  else                     => 1
}

// `lines` has the number of lines between each two atoms.
data Model { elements: List<Element>, lines: List<List<Int>> }

fn Model.hydrogens(self, atom: Int) -> Int { lowest_valence(@elements[atom]) - @lines[atom].sum() }

fn Model.hangs_together(self) -> Bool {
  var reached = List.filled_by(@elements.size, atom => atom == 0)
  for _ in @elements {
    for one, row in @lines {
      for other, lines in row {
        if reached[one] and lines > 0 { reached[other] = true }
      }
    }
  }

  not reached.has(false)
}

fn all_orders(size: Int) -> List<List<Int>> {
  if size == 0 { return [[]] }
  all_orders(size - 1)
    .flat_map(order => List.filled_by(size, at => order[..at] + [size - 1] + order[at..]))
}

// This is the same for all of a compound's forms, in whatever order their atoms are.
fn Model.name(self, orders: [List<Int>]) -> List<Int> {
  names = orders.map(order => {
    var name = List<Int>()
    for at, atom in order {
      name.extend([Int(@elements[atom]), @hydrogens(atom)])
      for other in order[..at] { name.push(min(@lines[atom][other], 1)) }
    }

    name
  })

  names.min() else panic("there's an order")
}

fn all_molecules(elements: [Element]) -> List<Model> {
  size = elements.size
  var models: List<Model> = [Model { elements, lines: List.filled(size, List.filled(size, 0)) }]
  for one in 0..size {
    for other in 0..one {
      models = models.flat_map(model => {
        room = min(min(model.hydrogens(one), model.hydrogens(other)), 3)
        List.filled_by(room + 1, lines => {
          var bonded = model
          bonded.lines[one][other] = lines
          bonded.lines[other][one] = lines
          bonded
        })
      })
    }
  }

  models.filter(model => model.hangs_together())
}

fn model_of(molecule: Drawing) -> Model {
  points = molecule.atoms.keys()
  Model {
    elements: molecule.atoms.map((_, atom) => atom.element),
    lines: points.map(
      from => points.map(to => Int(molecule.order_between(from, to)?.lines else 0))
    ),
  }
}

// Tries these atoms with every number of hydrogens.
fn expect_model_agrees(elements: [Element]) {
  orders = all_orders(elements.size)
  var expected = List.filled(4 * elements.size + 3, Set<List<Int>>())
  for model in all_molecules(elements) {
    hydrogens = List.filled_by(elements.size, atom => model.hydrogens(atom)).sum()
    expected[hydrogens].add(model.name(orders))
  }

  for hydrogens, names in expected {
    text = elements.map(element => element.symbol).join("") + "H".repeat(hydrogens)
    if names.is_empty() {
      expect count(text) fails :no_molecule
    } else if names.size > 250 {
      expect count(text) fails :too_many_isomers
    } else {
      found = isomers_of(formula(text)).map(molecule => model_of(molecule).name(orders))
      expect found.sorted() == names.keys().sorted()
    }
  }
}

const heavy_elements = Element.all.filter(element => element != :hydrogen)

test "the search agrees with the model on every formula with up to four atoms besides hydrogen" {
  set_time_limit(120s)
  var choices: List<List<Element>> = [[each(heavy_elements)]]
  while choices.pop() is some(elements) {
    expect_model_agrees(elements)
    if elements.size == 4 { continue }
    for next in heavy_elements {
      if Int(next) >= Int(elements[elements.size - 1]) { choices.push(elements + [next]) }
    }
  }
}

test "the search agrees with the model on larger formulas" {
  set_time_limit(120s)
  atoms = samples.smiles(each("CCCCC", "CCCNO", "CCPSCl", "NNNNP", "CCCFFBr", "COOOSN"))
  expect_model_agrees(atoms.atoms.map((_, atom) => atom.element))
}
