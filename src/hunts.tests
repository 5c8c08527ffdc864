import ./samples { smiles }
import ./surveys { Survey }

fn hunt(text: Str) -> Exercise { hunt_for(read_formula(text)) }

// Returns which of these molecules answers each target.
fn order_of(formula: Str, molecules: Str) -> List<Size?> {
  hunt(formula).answers_in(Survey(smiles(molecules))).map(answer => answer?.index)
}

test "a hunt is titled by its formula, however that was written" {
  ethanol = hunt(each("CH3CH2OH", " c2h6o "))
  expect ethanol.title == "Isomers of C₂H₆O" and ethanol.targets.size == 2
  expect hunt(each("C5H0", "C(CH3)4", "SiH4", "5C", "")) fails Unreadable {}
}

test "a longer chain comes first" {
  expect order_of("C5H12", "CC(C)(C)C.CCC(C)C.CCCCC") == [2, 1, 0]

  order = order_of("C4H10O", "CCCCO.CCC(O)C.CCOCC")
  expect order[..2].has(0) and order[..2].has(1) and order[6] == 2
}

test "fewer rings come first, and then a larger smallest ring" {
  outlines = hunt("C4H6").targets.map(target => outline_of(target.drawing))
  expect outlines[..4].all(outline => outline == :no_ring(4))
  expect outlines[4..] == [:rings(1, 4), :rings(1, 3), :rings(1, 3), :rings(1, 3), :rings(2, 3)]
}

test "hydrogen is found whether one of its atoms is drawn or both" {
  expect order_of("H2", each("H", "HH")) == [0] and order_of("HCl", each("Cl", "HCl")) == [0]
}

test "sulfur and phosphorus count only at their lowest valences" {
  expect order_of("C2H6OS", "CS(=O)C").all(answer => answer is none)
  expect order_of("H3OP", "O=P.OP") == [1]
}

test "two resonance forms answer one target, and just one of them is exact" {
  dienes = hunt("C6H8")
  ticks = ["CC1=C(C)C=C1", "CC1C(C)=CC=1"].map(form => {
    dienes.answers_in(Survey(smiles(form))).map(answer => answer?.strictness)
  })

  at = ticks[0].find_where(tick => tick is not none) else panic("it's found")
  expect dienes.targets.size == 158
    and ticks.all(found => found.count(tick => tick is not none) == 1)
  expect ticks[1][at] is not none and ticks[1][at] != ticks[0][at]
}
