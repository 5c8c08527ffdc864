// Returns the hydrogens on an atom with 0 to 7 bonds, with a "!" where that's too many bonds.
fn hydrogens_by_bonds(element: Element) -> Text {
  var row = ""
  for bonds in 0..=7 {
    row.add(
      if element.is_overloaded_by(bonds) { "!" } else { "{element.implied_hydrogens(bonds)}" }
    )
  }

  row
}

test "the table agrees with a textbook" {
  expect hydrogens_by_bonds(:carbon) == "43210!!!"
  expect hydrogens_by_bonds(:nitrogen) == "3210!!!!"
  expect hydrogens_by_bonds(:oxygen) == "210!!!!!"
  expect hydrogens_by_bonds(:sulfur) == "2101010!"
  expect hydrogens_by_bonds(:phosphorus) == "321010!!"
  expect hydrogens_by_bonds(each(:hydrogen, :fluorine, :chlorine, :bromine, :iodine)) == "10!!!!!!"
}
