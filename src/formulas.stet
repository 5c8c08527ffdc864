// Molecular formulas, such as C₂H₆O.
part proofs/formulas

import ./drawings { Atom, Drawing }
import ./elements { Element }
import ./grid { Point }
import ./pairings
import ./proofs/lists

pub type Formula { counts: Map<Element, Size> = Map() }
  claim every _, count in @counts { count > 0 }

pub fn Formula.count(self, element: Element) -> Size { @counts.get(element) else 0 }

fn Formula.add(edit self, element: Element, count: Size) {
  if count > 0 { @counts[element] = @count(element) + count }
}

spec fn drawn_or_implied(atoms: [Atom], element: Element) -> Int {
  drawn = atoms.count(atom => atom.element == element)
  if element == :hydrogen { drawn + atoms.sum(atom => atom.implied_hydrogens()) } else { drawn }
}

// Every atom that's drawn is counted, and so is every hydrogen that's implied.
pub spec fn Formula.is_of(self, molecule: Drawing) -> Bool {
  every element: Element {
    @count(element) == drawn_or_implied(molecule.atoms.values(), element)
  }
}

pub spec fn have_same_counts(first: Drawing, second: Drawing) -> Bool {
  every element: Element {
    drawn_or_implied(first.atoms.values(), element)
      == drawn_or_implied(second.atoms.values(), element)
  }
}

pub proof fn only_counts_matter(first: Formula, second: Formula) {
  claim (first == second)
    == every element: Element { first.count(element) == second.count(element) }
}

pub fn formula_of(molecule: Drawing) -> Formula {
  claim result.is_of(molecule)

  atoms = molecule.atoms.values()
  var formula = Formula {}
  for at, atom in atoms {
    invariant every element: Element {
      formula.count(element) == drawn_or_implied(atoms[..at], element)
    }

    formula.add(atom.element, 1)
    formula.add(:hydrogen, atom.implied_hydrogens())
  }

  formula
}

// Writes the formula in Hill order: carbon, hydrogen and then the rest alphabetically, or all of
// them alphabetically if there's no carbon.
pub fn Formula.text(self) -> Text {
  has_carbon = @count(:carbon) > 0
  in_order = Element.all.sorted_by(element => {
    leads = has_carbon and element is :carbon | :hydrogen
    (not leads, element.symbol)
  })

  in_order.map(element => term(element, @count(element))).join("")
}

const subscripts = ['₀', '₁', '₂', '₃', '₄', '₅', '₆', '₇', '₈', '₉']

// Writes a number of atoms, as in "H₃" or "H". It's empty if there are none.
pub fn term(element: Element, count: Size) -> Text {
  if count == 0 { return "" }
  var text: Text = element.symbol
  if count > 1 {
    for digit in "{count}".bytes { text.push_char(subscripts[digit - '0']) }
  }

  text
}

// A count is read exactly up to here. That's far more than any hunt allows, so a larger one is
// refused for the same reason as this.
const largest_count = 1_000_000

// Reads a formula such as "C2H6O", "CH3CH2OH", "c2h6o" or "C₂H₆O".
pub fn parse(text: Str) -> Formula? {
  if text.is_empty() { return none }
  is_lower_case = text == text.lower_ascii()
  plain = with_plain_digits(text)
  var formula = Formula {}, rest = plain.bytes
  while not rest.is_empty() {
    // The longest symbol wins, so that "Cl" isn't taken for carbon.
    element = try Element.all
      .filter(known => if is_lower_case {
        rest.starts_with(known.symbol.lower_ascii())
      } else {
        rest.starts_with(known.symbol)
      })
      .max_by(known => known.symbol.size)

    end = rest.skip(element.symbol.size, digits)
    count = if end == element.symbol.size { 1 } else { count_in(rest[element.symbol.size..end]) }
    if count == 0 { return none }
    formula.add(element, count)
    rest = rest[end..]
  }

  formula
}

fn with_plain_digits(text: Str) -> Text {
  var plain = ""
  for char in text.chars {
    if subscripts.find(char) is some(digit) { plain.add_int(digit) } else { plain.push_char(char) }
  }

  plain
}

const digits = ascii_set("0123456789")

fn count_in(numeral: [u8]) -> Size {
  var count = 0
  for digit in numeral { count = min(10 * count + Int(digit - '0'), largest_count) }
  count
}
