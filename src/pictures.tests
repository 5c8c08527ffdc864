import ./geometry { Vector }
import ./pad
import ./readings { braille_cells_on, cells_of, distance }
import ./samples { Tangle, chain, points_at, points_in_line, smiles }
import ./surveys { Role }

fn painted(drawing: Drawing, corner: Point, view: View) -> Frame {
  var picture = Picture(24, 8, corner)
  scene = Scene { drawing, view }
  picture.draw_bonds(scene)
  picture.draw_atoms(scene, point => style_of(drawing.atoms[point]))
  picture.frame
}

// Returns the rows of the picture, with plain slashes for its diagonal strokes.
fn shown(drawing: Drawing, corner: Point = Point(0, 0)) -> List<Text> {
  text =
    painted(drawing, corner, :usual).text().replace(rising_stroke, "/").replace(falling_stroke, `\`)
  text.trim_end().lines()[top_margin..].map(line => "{line.trim_end()}")
}

test "bonds across" { expect shown(smiles("C#CC=O")) == [" CH≡≡≡C────CH═══O"] }

test "bonds down" {
  expect shown(chain(points_at([(0, 3), (0, 2), (0, 1), (0, 0)]), [:double, :single, :triple]))
    == [" CH", " ║│", " C", " │", " CH", " ║", " CH₂"]
}

test "diagonal bonds have a stroke for each line" {
  lines = shown(chain(points_at([(0, 0), (1, 1), (2, 0), (3, 1)]), [:double, :single, :triple]))
  expect lines[0] == ` CH₂       C`
  expect lines[1] == `    \\   /   \\\`
  expect lines[2] == `      CH        CH`
}

test "diagonal bonds can cross" {
  lines = shown(chain(points_at([(0, 0), (1, 1), (1, 0), (0, 1)]), [:single, :single, :double]))
  expect lines[0] == " CH₃  CH"
  expect lines[1] == "    ╳/│"
  expect lines[2] == " CH₂  CH₂"
}

test "in a skeleton, a bond at any slope runs right up to both of its dots" {
  (end, order) = (Point(each(0..=3), each(-3..=3)), each(Order.all))
  if end == Point(0, 0) { return }

  top = min(end.y, 0)
  cells = cells_of(painted(chain([Point(0, 0), end], [order]), Point(0, top), :skeletal))
  for point in [Point(0, 0), end] {
    column = left_margin + point.x * columns_per_step
    row = top_margin + (point.y - top) * rows_per_step
    expect cells[row][column] == '●'

    rows_around = cells[max(row - 1, top_margin)..min(row + 2, cells.size)]
    around = rows_around.flat_map(line => copy line[column - 1..column + 2])
    expect around.count(char => char != ' ') > 1
  }
}

// An atom with a match number isn't a dot, even in a skeleton.
fn roles_for(points: [Point]) -> Map<Point, Role> {
  Map.of(points, point => (point, Role { original: 0, match_number: 1 }))
}

test "diagonals in a square look different for each order, whichever corners are dots" {
  corners = [Point(0, 0), Point(1, 0), Point(1, 1), Point(0, 1)]
  numbered = roles_for(corners.filter(_ => each(true, false)))

  // Without the top and the bottom, a corner with a triple bond isn't overloaded, so it can be a
  // dot.
  across: Order? = each(some(Order.single), none)
  orders: List<Order?> = [none, :single, :double, :triple]
  var looks = Set<Text>()
  for falling in orders {
    for rising in orders {
      var square = chain(corners + [corners[0]])
      square.set_bond(corners[0], corners[1], across)
      square.set_bond(corners[2], corners[3], across)
      square.set_bond(corners[0], corners[2], falling)
      square.set_bond(corners[1], corners[3], rising)

      var picture = Picture(24, 8, Point(0, 0))
      picture.draw_bonds(Scene { drawing: square, view: :skeletal, numbered })
      looks.add(picture.frame.text().lines()[top_margin + 1])
    }
  }

  expect looks.size == 16
}

test "an atom at the edge is shown whole or not at all" {
  expect shown(smiles("CCCCFC")) == [" CH₃──CH₂──CH₂──CH₂──"]
  expect shown(smiles("CCCCFC"), Point(1, 0)) == ["─CH₂──CH₂──CH₂──F!───"]
}

test "a long bond is a plain line if nothing is in its way" {
  expect shown(chain(points_at([(0, 0), (3, 0)]), [:double])) == [" CH₂════════════CH₂"]
}

test "a bond curves around an atom that it doesn't join" {
  lines = shown(smiles("C1CC1"))
  expect lines[0] == " CH₂──CH₂──CH₂"
  expect lines[1] == "  ⠈⠙⠒⠤⠤⠤⠒⠋⠁"
}

test "a bond at any other slope is made of specks" {
  lines = shown(chain(points_at([(0, 0), (2, 1)]), [:single]))
  expect lines[0] == " CH₃"
  expect lines[1] == "    ⠉⠓⠢⢤⣀"
  expect lines[2] == "         ⠉⠓CH₃"
}

test "only the visible part of a very long bond is drawn" {
  expect shown(chain(points_at([(0, 0), (1_000_000_000, 900_000_000)]), [:triple])).size == 7
}

// Returns the points of the atoms whose labels would cover a part of the bond from (0, 0) to `end`.
// It would look as if it joined those.
fn crossed_by_bond(end: Point, others: [Point]) -> List<Point> {
  var drawing = Drawing()
  drawing.join(Point(0, 0), end, :single)
  for point in others { drawing.place(point, :carbon) }

  var picture = Picture(140, 58, Point(-13, -13))
  picture.draw_bonds(Scene { drawing, view: :usual })
  cells = cells_of(picture.frame)
  others.filter(point => {
    (column, row) = picture.cell_of(point)
    point != Point(0, 0)
      and point != end
      and cells[row][column..column + "CH₂".char_count()].any(char => char != ' ')
  })
}

test "a bond that closes a chain into a ring runs through none of its atoms" {
  (end, atoms) = each(
    (Point(11, 0), points_in_line(11, Point(1, 0))),
    (Point(3, 3), List.filled_by(6, step => Point(step / 2, (step + 1) / 2))),
    (Point(1, 3), points_in_line(4, Point(0, 1))),
  )
  expect crossed_by_bond(end, atoms) == []
}

test "a bond along a row or a column is clear of every atom, however full the sheet is" {
  (step, length) = (each(Point(1, 0), Point(0, 1)), each(2..=12))
  crowd = List.filled_by(15 * 15, at => Point(at % 15 - 1, at / 15 - 1))
  expect crossed_by_bond(Point(step.x * length, step.y * length), crowd) == []
}

test "a bond at any slope is clear of a chain that stays on one side of it" {
  end = Point(each(0..=9), each(-9..=9))
  if end == Point(0, 0) { return }

  // These are the points on the line, and all those on one side that are near it.
  side = each(-1, 1)
  near = List.filled_by(12 * 21, at => Point(at % 12 - 1, at / 12 - 10))
  atoms = near.filter(point => {
    Bounds.around([Point(0, 0), end]).has(point) and side * (point.x * end.y - point.y * end.x) >= 0
  })

  expect crossed_by_bond(end, atoms) == []
}

test "two curves on a chain take opposite sides exactly when they'd run alongside each other" {
  (order, view) = (each(Order.all), each(View.all))
  for bicycle in samples.bicycles() {
    // With no dots, a diagonal chain has strokes, so that only the curves have specks.
    drawing = bicycle.drawing(order)
    numbered = roles_for(drawing.atoms.keys())
    var picture = Picture(50, 32, Point(-1, -7))
    picture.draw_bonds(Scene { drawing, view, numbered })
    (left, top) = picture.cell_of(Point(0, 0))
    positions = braille_cells_on(picture.frame.text()).map(((column, row, _)) => {
      (F64(column - left) / F64(columns_per_step), F64(row - top) / F64(rows_per_step))
    })

    expect bicycle.sides_used(positions) == if bicycle.spans_overlap() { 2 } else { 1 }
  }
}

// The drawing may have only one bond that isn't made of lines. The atoms are left out, since they'd
// hide a bond that ran through them.
fn expect_clear_of_other_atoms(drawing: Drawing) {
  bond = drawing.bonds().first_where(bond => not bond.from.is_beside(bond.to)) else return
  var picture = Picture(70, 48, Point(-2, -11))
  picture.draw_bonds(Scene { drawing, view: :skeletal })
  middle_of = Map.of(drawing.atoms.keys(), point => {
    (column, row) = picture.cell_of(point)
    (point, Vector { x: (F64(column) + 0.5) / 5.0, y: (F64(row) + 0.5) / 2.0 })
  })

  // Between two atoms, three lines fit only by using the far side of the cells beside them.
  room = if bond.order == :triple { 0.25 } else { 0.3 }
  specks = readings.specks_on(picture.frame.text())
  cells = cells_of(picture.frame)
  for point, middle in middle_of {
    if point == bond.from or point == bond.to { continue }
    (column, row) = picture.cell_of(point)
    expect cells[row][column] == ' ' and specks.all(speck => distance(speck, middle) > room)
  }

  expect (specks.is_empty() and is_straight(bond))
    or readings.can_follow(specks, middle_of[bond.from], middle_of[bond.to], stride: 0.8)
}

test "in a skeleton, a bond touches only the atoms that it joins" (tangle: Tangle) {
  expect_clear_of_other_atoms(tangle.drawing(extra_bonds: 1))
}

test "in a skeleton, a bond at any slope touches no other atom, however full the sheet is" {
  end = Point(each(0..=9), each(-9..=9))
  if end == Point(0, 0) { return }

  for order in Order.all {
    expect_clear_of_other_atoms(samples.bond_in_a_crowd(end, order))
  }
}

test "only a triple bond has less slack than a speck" {
  expect Order.all.map(slack_for) == [0.1, 0.1, 0.24 - 0.23]
}

test "the window around a chain holds all of its curves" {
  (order, view) = (each(Order.all), each(View.all))
  for bicycle in samples.bicycles() {
    drawing = bicycle.drawing(order)
    roomy = pad.paint_alone(drawing, Bounds { left: -3, top: -9, right: 9, bottom: 9 }, view)
    tight = pad.paint_alone(drawing, window_around(drawing, view), view)
    expect braille_cells_on(tight.text()).size == braille_cells_on(roomy.text()).size
  }
}

// It paints the drawing with room to spare, and looks for anything outside the hint's frame.
fn expect_whole_picture(drawing: Drawing, view: View) {
  (roomy, tight) =
    (Bounds { left: -3, top: -3, right: 10, bottom: 10 }, window_around(drawing, view))
  (left, top) = (5 * (tight.left - roomy.left), 2 * (tight.top - roomy.top))
  (columns, rows) = cells_needed(tight)
  for row, line in cells_of(pad.paint_alone(drawing, roomy, view)) {
    for column, char in line {
      expect char is ' ' | '·' or (left <= column < left + columns and top <= row < top + rows)
    }
  }
}

test "the window around any tangle holds all of its bonds" (tangle: Tangle) {
  expect_whole_picture(tangle.drawing(extra_bonds: 4), each(View.all))
}

test "a window holds the outer line of a triple bond that only just passes the last row" {
  expect_whole_picture(Tangle { seed: 1048580, strokes: 69 }.drawing(extra_bonds: 4), :skeletal)
}
