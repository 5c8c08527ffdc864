import ./samples { Edit, drawn_by, smiles }

fn written(molecule: Str) -> Text { formula_of(smiles(molecule)).text() }

test "well-known molecules have their textbook formulas" {
  expect written("C") == "CH₄"
  expect written("CCCCC") == "C₅H₁₂"
  expect written("CC(=O)O") == "C₂H₄O₂"
  expect written("C#N") == "CHN"
  expect written("C1=CC=CC=C1") == "C₆H₆"
  expect written("CS(=O)C") == "C₂H₆OS"
  expect written("CN1C=NC2=C1C(=O)N(C(=O)N2C)C") == "C₈H₁₀N₄O₂"
}

test "elements are in Hill order" {
  expect written("BrC(Cl)F") == "CHBrClF"
  expect written("O=C=O") == "CO₂"
  expect written("O") == "H₂O"
  expect written("Cl") == "ClH"
  expect written("OP(=O)(O)O") == "H₃O₄P"
}

test "a hydrogen counts once, whether it's drawn or implied" {
  expect written(each("CO", "HCO", "HC(H)(H)OH")) == "CH₄O"
  expect written(each("H", "HH")) == "H₂"
}

test "an overloaded atom is counted, and gets no hydrogens" {
  expect written("CC(C)(C)(C)C") == "C₆H₁₅"
}

test "the hydrogens agree with the count of rings and multiple bonds" (edits: List<Edit>) {
  for molecule in drawn_by(edits).molecules() {
    // The textbook rule is for atoms that have their usual valences.
    if molecule.atoms.any((_, atom) => atom.bond_count() > atom.element.usual_bonds) { continue }
    formula = formula_of(molecule)
    unsaturation = molecule.bonds().sum(bond => bond.order.lines) - (molecule.atoms.size - 1)
    expect 2 * unsaturation
      == 2 + Element.all.sum(element => formula.count(element) * (element.usual_bonds - 2))
  }
}

test "a written formula has each element's count, however large" (counts: List<(Element, u16)>) {
  var formula = Formula {}
  for (element, count) in counts { formula.add(element, count) }

  var terms = List<Text>()
  for char in formula.text().chars {
    if char is 'A'..='Z' { terms.push("") }
    terms[terms.size - 1].add(if char is '₀'..='₉' { "{Int(char) - Int('₀')}" } else { "{char}" })
  }

  expected = formula.counts.map((element, count) => if count == 1 {
    "{element.symbol}"
  } else {
    "{element.symbol}{count}"
  })

  expect terms.sorted() == expected.sorted()
}

fn reread(text: Str) -> Text? { parse(text).map(formula => formula.text()) }

test "a formula is read in any order, with repeats, or all in lower case" {
  expect reread(each("C2H6O", "OH6C2", "CH3CH2OH", "C2H5O1H", "c2h6o")) == "C₂H₆O"
  expect reread(each("CCl2BrI", "ccl2bri")) == "CBrCl₂I"
  expect reread(each("CO", "co")) == "CO" and reread("C10H22") == "C₁₀H₂₂"
}

test "a formula with anything but symbols and counts can't be read" {
  expect reread(each("C5H0", "C(CH3)4", "SiH4", "5C", "", "C H4", "HCL", "Ch4", "C-1", "C⁵", "l"))
    is none
}

test "a count of any length is read" {
  expect parse("H" + "9".repeat(40))?.count(:hydrogen) == largest_count
  expect reread("C" + "0".repeat(40)) is none
}

test "what's typed is what's counted" (terms: List<(Element, u8)>, is_lower_case: Bool) {
  text = terms.map(((element, count)) => "{element.symbol}{Int(count) + 1}").join("")
  formula = parse(if is_lower_case { text.lower_ascii() } else { text })
  expect (formula is none) == terms.is_empty()
  for element in Element.all {
    expected = terms.sum(((other, count)) => if other == element { Int(count) + 1 } else { 0 })
    expect terms.is_empty() or formula?.count(element) == expected
  }
}

test "every formula that's written can be read back" (counts: List<(Element, u16)>) {
  var formula = Formula {}
  for (element, count) in counts { formula.add(element, count) }
  if formula.counts.is_empty() { return }

  read = parse(each(formula.text(), formula.text().lower_ascii()))
  for element in Element.all {
    expect read?.count(element) == min(formula.count(element), largest_count)
  }
}

type Digit = Int where 0 <= it <= 9
type Typed = symbol(Element) | digit(Digit, is_subscript: Bool) | other(Char)

test "any text is read just as it is with plain digits" (pieces: List<Typed>) {
  var mixed = "", plain = ""
  for piece in pieces {
    (ours, theirs) = match piece {
      :symbol(element) => ("{element.symbol}", "{element.symbol}")
      :digit(digit, true) => ("{"₀₁₂₃₄₅₆₇₈₉".char_list()[digit]}", "{digit}")
      :digit(digit, false) => ("{digit}", "{digit}")
      :other(char) => ("{char}", "{char}")
    }

    mixed.add(ours)
    plain.add(theirs)
    expect parse(mixed) == parse(plain)
  }
}
