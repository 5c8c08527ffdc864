// The palette of rings, and how one is stamped on a drawing.
import ./double_bonds
import ./drawings { Drawing }
import ./grid { Orientation, Point }

pub table Ring | key: Char {
  cyclopropane | '3'
  cyclobutane  | '4'
  cyclopentane | '5'
  cyclohexane  | '6'
  cycloheptane | '7'
  cyclooctane  | '8'
  benzene      | 'b'
}

// The corners go clockwise, from the one at the cursor.
table outline(ring: Ring) -> List<(Int, Int)> {
  :cyclopropane            => [(0, 0), (1, -1), (2, 0)]
  :cyclobutane             => [(0, 0), (1, 0), (1, 1), (0, 1)]
  :cyclopentane            => [(0, 0), (1, -1), (2, 0), (2, 1), (0, 1)]
  :cyclohexane or :benzene => [(0, 0), (1, -1), (2, 0), (2, 1), (1, 2), (0, 1)]
  :cycloheptane            => [(0, 0), (1, -1), (2, 0), (2, 1), (2, 2), (0, 2), (0, 1)]
  :cyclooctane             => [(0, 0), (1, -1), (2, -1), (3, 0), (3, 1), (2, 2), (1, 2), (0, 1)]
}

// The ring shares any atoms and bonds that it lands on, which is how rings are fused or joined to a
// chain.
pub fn Ring.stamp(self, edit drawing: Drawing, at: Point, orientation: Orientation) {
  corners = outline(self).map(((x, y)) => at.plus(orientation.apply(Point(x, y))))
  sides =
    List.filled_by(corners.size, index => (corners[index], corners[(index + 1) % corners.size]))
  for (from, to) in sides {
    if drawing.order_between(from, to) is none { drawing.join(from, to, :single) }
  }

  if self is :benzene { alternate_double_bonds(edit drawing, sides) }
}

// A shared atom may have its double bond already, so this takes the alternation that fits best. If
// that would leave an atom without one, it first looks for another way to give each its own.
fn alternate_double_bonds(edit drawing: Drawing, sides: [(Point, Point)]) {
  bare = sides
    .map(side => side.0)
    .filter(corner => drawing.atoms[corner].bonds.all((_, order) => order == :single))
  var even = List<(Point, Point)>(), odd = List<(Point, Point)>()
  for index, (from, to) in sides {
    if not (bare.has(from) and bare.has(to)) { continue }
    if index % 2 == 0 { even.push((from, to)) } else { odd.push((from, to)) }
  }

  doubled = if odd.size > even.size { odd } else { even }
  if 2 * doubled.size < bare.size and double_bonds.give_one_each(edit drawing, bare) { return }
  for (from, to) in doubled { drawing.join(from, to, :double) }
}
