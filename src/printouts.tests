import ./drawings { Order }
import ./readings { captions_on, distance, figures_on, parts_of }
import ./samples { Edit, Tangle, drawn_by, smiles }
import ./surveys { Survey }

fn printed(drawing: Drawing, title: Str = "Sheet", view: View = :usual) -> Text {
  page(title, Survey(drawing).molecules, view)
}

test "each molecule has a figure, with its formula and any duplicate" {
  html = printed(smiles("CCO.OCC"))
  expect html.count("<figure>") == 2
  expect html.count(">OH</text>") == 1 and html.count(">HO</text>") == 1
  expect html.contains("<b>#2 C₂H₆O</b> same as #1")
}

test "where a molecule is on the pad doesn't change its figure" {
  expect printed(smiles("C1CC1")) == printed(smiles("C1CC1", y: -500))
}

test "a title is only text" {
  expect printed(smiles("C"), "<i>&").contains("<h1>&lt;i&gt;&amp;</h1>")
}

test "every atom, line and mark is printed" (edits: List<Edit>) {
  drawing = drawn_by(edits)
  html = printed(drawing)
  expect html.count("</text>") == drawing.atoms.size
  expect html.count("<path") == drawing.bonds().sum(bond => bond.order.lines)
  expect html.count("!</text>") == drawing.atoms.count((_, atom) => atom.is_overloaded())
}

test "a skeleton's carbons are dots where their bonds meet, and nothing hides them" {
  html = printed(smiles("C=C=CO"), view: :skeletal)
  for x in [42, 100, 158] { expect html.contains("<circle cx='{x}' cy='42' r='5'/>") }
  expect html.contains("<path d='M 158.0 42.0 ") and html.contains(">OH</text>")
  expect html.count("<circle") == 3 and html.count("<rect") == 1 and html.count("<text") == 1
}

test "a carbon with no bond or too many is written out in a skeleton" {
  html = printed(smiles("C.C#C=C"), view: :skeletal)
  expect html.contains(">CH₄</text>") and html.contains(">C!</text>") and html.count("<circle") == 2
}

fn lines_on(html: Str) -> List<List<Vector>> { figures_on(html).flat_map(figure => figure.lines()) }

fn nearest_point(position: Vector) -> Vector {
  [x, y] = [position.x, position.y].map(pixels => {
    ((pixels - F64(margin)) / F64(step)).round() * F64(step) + F64(margin)
  }) else panic("there are two")

  Vector { x, y }
}

test "a skeleton has the usual page's bonds, captions and marks, and every atom" (
  edits: List<Edit>,
) {
  drawing = drawn_by(edits)
  (usual, skeletal) = (printed(drawing), printed(drawing, view: :skeletal))
  expect captions_on(skeletal) == captions_on(usual)

  // Only a bond that passes other atoms may take another way between its ends.
  (lines, usual_lines) = (lines_on(skeletal), lines_on(usual))
  expect lines.size == usual_lines.size
  expect lines != usual_lines or parts_of(skeletal, "<svg", ">") == parts_of(usual, "<svg", ">")
  for at, line in lines {
    was = usual_lines[at]
    (start, end) = (was[0], was[was.size - 1])
    expect distance(line[0], nearest_point(start)) < F64(dot_radius)
    expect distance(line[line.size - 1], nearest_point(end)) < F64(dot_radius)
    expect line == was or distance(start, end) > 1.5 * F64(step)
  }

  labels = parts_of(usual, "<g ", "</g>")
  kept =
    labels.filter(text => not ["C", "CH", "CH₂", "CH₃"].any(carbon => text.contains(">{carbon}<")))
  expect parts_of(skeletal, "<g ", "</g>") == kept
  expect skeletal.count("<circle") == drawing.atoms.size - kept.size
    and not usual.contains("<circle")
}

test "a curve that has room is the same in a skeleton" {
  drawing = smiles(each("C1CC1", "C=1CC=1", "C1CCCCCCC1", "C1C2CCC2C1"))
  expect lines_on(printed(drawing, view: :skeletal)) == lines_on(printed(drawing))
}

type FewBonds = Int where 1 <= it <= 8

test "a skeleton's bonds touch only the dots that they join" (tangle: Tangle, bonds: FewBonds) {
  figure = figures_on(printed(tangle.drawing(bonds), view: :skeletal))[0]
  expect figure.keeps_clear_of_dots()
}

test "a skeleton's bond at any slope touches no other dot, however full the sheet is" {
  end = Point(each(0..=7), each(-7..=7))
  if end == Point(0, 0) { return }

  for order in Order.all {
    figure = figures_on(printed(samples.bond_in_a_crowd(end, order), view: :skeletal))[0]
    expect figure.keeps_clear_of_dots()
  }
}

test "two rings that are closed on one chain are printed on opposite sides of it" {
  figure = figures_on(printed(smiles("C1C2CCC2C1")))[0]
  [outer, inner] = figure.curved_paths() else panic("there are two curves")
  expect outer.all(point => point.y >= F64(margin)) and inner.all(point => point.y <= F64(margin))
}

test "two curves that would run together are printed on opposite sides, inside the figure" {
  order = each(Order.all)
  for bicycle in samples.bicycles() {
    drawing = bicycle.drawing(order)
    bounds = Bounds.around(drawing.atoms.keys())
    var positions = List<(F64, F64)>()
    for points in figures_on(printed(drawing))[0].curved_paths() {
      // This is halfway along the middle one of its three pieces.
      x = (points[2].x + 2.0 * points[3].x + points[4].x) / 4.0 - F64(margin)
      y = (points[2].y + 2.0 * points[3].y + points[4].y) / 4.0 - F64(margin)
      expect -F64(margin) < x < F64((bounds.right - bounds.left) * step + margin)
      expect -F64(margin) < y < F64((bounds.bottom - bounds.top) * step + margin)
      positions.push((x / F64(step), y / F64(step) + F64(bounds.top)))
    }

    expect bicycle.sides_used(positions) == if bicycle.spans_overlap() { 2 } else { 1 }
  }
}

test "a figure holds every bond and label whole" (tangle: Tangle, bonds: FewBonds) {
  expect figures_on(printed(tangle.drawing(bonds), view: each(View.all)))[0].is_whole()
}

test "a figure grows only on the side where a curve needs the room" {
  expect printed(smiles("C1CCCC1")).contains("viewBox='0 0 316 84'")
  expect printed(smiles("C12C3C2C3C1")).contains("width='316' height='90' viewBox='0 -6 316 90'")
}

type Carbon = Int where 0 <= it < 7

test "a figure is whole, however many curves crowd a straight chain" (
  bonds: List<(Carbon, Carbon, Order)>,
) {
  for heading in [Point(1, 0), Point(0, 1), Point(1, 1), Point(1, -1)] {
    points = samples.points_in_line(7, heading)
    var drawing = samples.chain(points)
    for (from, to, order) in bonds {
      if from != to { drawing.join(points[from], points[to], order) }
    }

    for view in View.all {
      expect figures_on(printed(drawing, view: view))[0].is_whole()
    }
  }
}

test "a figure holds each element's label whole, with any bonds" (edits: List<Edit>) {
  html = printed(drawn_by(edits), view: each(View.all))
  expect figures_on(html).all(figure => figure.is_whole())
}
