import ./drawings { Order }
import ./grid { Point }
import ./samples { add_chain, chain, points_at, points_in_line, smiles }
import ./tracks { Track }

// Returns 1 or -1 for the side of each curve, in the order of the bonds' ends.
fn sides(drawing: Drawing) -> List<Int> {
  in_order = routes_in(drawing, :usual).sorted_by(route => (route.bond.from, route.bond.to))
  curved = in_order.filter(route => route.is_obstructed())
  curved.map(route => if route.side() == 1.0 { 1 } else { -1 })
}

test "the shorter of two curves moves, unless an atom is on its other side" {
  var drawing = chain(points_in_line(8, Point(2, 1)))
  drawing.join(Point(0, 0), Point(6, 3), :single)
  drawing.join(Point(4, 2), Point(14, 7), :single)
  expect sides(drawing) == [-1, 1]

  drawing.place(Point(1, 0), :oxygen)
  expect sides(drawing) == [1, -1]
}

test "a curve doesn't move into a third" {
  var drawing = smiles("C1C2CCC2C1")
  expect sides(drawing) == [1, -1]

  add_chain(edit drawing, points_in_line(6, Point(1, 0), start: Point(0, -1)))
  drawing.join(Point(0, -1), Point(5, -1), :single)
  expect sides(drawing) == [1, 1, 1]
}

test "curves that meet only at an atom, or that are a row apart, stay where they are" {
  expect sides(smiles("C1CC12CC2")) == [1, 1]

  var drawing = smiles("C1CC1")
  drawing.place(Point(1, 1), :oxygen)
  drawing.join(Point(0, 1), Point(2, 1), :triple)
  expect sides(drawing) == [1, 1]
}

test "two curves of any length are parted" {
  var drawing = smiles("C.C.C")
  far = 1_000_000_000
  drawing.join(Point(0, 0), Point(far, 0), :single)
  drawing.join(Point(1, 0), Point(far - 1, 0), :single)
  expect sides(drawing) == [1, -1]
}

fn is_woven(route: Route) -> Bool { route.course is :woven(_) }

test "a weave as long as the sheet winds only where there are atoms" {
  var drawing = samples.bond_in_a_crowd(Point(3, 3), :single)
  drawing.join(
    Point(grid.sheet.left, grid.sheet.top),
    Point(grid.sheet.right, grid.sheet.bottom),
    :triple,
  )
  long = routes_in(drawing, :skeletal).first_where(route => route.bond.order == :triple)
    else panic("it's there")
  expect is_woven(long) and long.middle_line().size < 40
}

test "a weave never doubles back" {
  end = Point(each(0..=6), each(-6..=6))
  if end == Point(0, 0) { return }

  for order in Order.all {
    for route in routes_in(samples.bond_in_a_crowd(end, order), :skeletal).filter(is_woven) {
      expect route.middle_line().all(curve => {
        curve.control.minus(curve.from).dot_product(curve.to.minus(curve.control)) > -0.001
      })
    }
  }
}

test "two bonds that can't both take the nearest gap between atoms don't run along each other" {
  places = [(1, 0), (1, 1), (1, 2), (0, 2), (0, 3), (0, 4), (1, 4), (2, 4), (2, 3), (2, 2)]
  var drawing = chain(points_at(places))
  drawing.join(Point(1, 0), Point(0, 4), :single)
  drawing.join(Point(1, 1), Point(1, 4), :single)
  [one, other] =
    routes_in(drawing, :skeletal).filter(route => route.is_obstructed()) else panic("two are")
  expect not Track.of(0, one).runs_along_any([Track.of(1, other)])
}
