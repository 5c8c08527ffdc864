import ./samples { Edit, drawn_by, smiles }
import ./surveys { Survey }

fn printed(drawing: Drawing, title: Str = "Sheet") -> Text {
  page(title, Survey(drawing).molecules)
}

test "each molecule has a figure, with its formula and any duplicate" {
  html = printed(smiles("CCO.OCC"))
  expect html.count("<figure>") == 2
  expect html.count(">OH</text>") == 1 and html.count(">HO</text>") == 1
  expect html.contains("<b>#2 C₂H₆O</b> same as #1")
}

test "where a molecule is on the pad doesn't change its figure" {
  expect printed(smiles("C1CC1")) == printed(smiles("C1CC1", y: -500))
}

test "a title is only text" {
  expect printed(smiles("C"), "<i>&").contains("<h1>&lt;i&gt;&amp;</h1>")
}

test "every atom, line and mark is printed" (edits: List<Edit>) {
  drawing = drawn_by(edits)
  html = printed(drawing)
  expect html.count("</text>") == drawing.atoms.size
  expect html.count("<path") == drawing.bonds().sum(bond => bond.order.lines)
  expect html.count("!</text>") == drawing.atoms.count((_, atom) => atom.is_overloaded())
}
