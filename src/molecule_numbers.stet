// Puts each molecule's number, such as #1, beside it on the pad. It goes by what's already in the
// picture, so it has to come after everything else is drawn.
import extra/tui { Frame, Style }
import ./grid { Point }
import ./pictures { Cell, Picture, grid_mark }
import ./scenes { Scene }
import ./surveys { Molecule }

// A molecule's number goes above the first atom in its top row, if that's in sight. If it would
// cover anything there, it goes in a free spot beside one of its atoms, or else it's left off.
pub fn draw(edit picture: Picture, scene: Scene, molecules: [Molecule]) {
  var room = Room.left_in(picture.frame), displaced = List<(Text, List<Point>)>()
  for index, molecule in molecules {
    points = molecule.drawing.atoms.keys()
    top = points.min_by(point => (point.y, point.x)) else panic("a molecule has an atom")
    if not picture.window.has(top) { continue }

    (number, (column, row)) = (surveys.number(index), picture.cell_of(top))
    if not room.write_in_first(edit picture.frame, number, [(column, row - 1)]) {
      displaced.push((number, points.filter(point => picture.window.has(point))))
    }
  }

  // These go last, so that they don't take another number's usual spot.
  for (number, points) in displaced {
    spots = spots_beside(picture, scene, points.sorted_by(point => (point.y, point.x)), number.size)
    _ = room.write_in_first(edit picture.frame, number, spots)
  }
}

// Returns where a number could start, the best first. It isn't put between its atom and one that's
// below or to the side, since it would seem to be that one's.
fn spots_beside(picture: Picture, scene: Scene, points: [Point], width: Size) -> List<Cell> {
  atoms = scene.drawing.atoms
  var above = List<Cell>(), below = List<Cell>(), level = List<Cell>()
  for point in points {
    (column, row) = picture.cell_of(point)
    above.push((column, row - 1))
    if not atoms.has(point.plus(Point(0, 1))) { below.push((column, row + 1)) }
    if not atoms.has(point.minus(Point(1, 0))) { level.push((column - 1 - width, row)) }
    if not atoms.has(point.plus(Point(1, 0))) {
      level.push((column + scene.text_at(point).char_count() + 1, row))
    }
  }

  above + below + level
}

// The cells of a frame that have nothing in them but the grid.
type Room { free: Set<Cell> }

fn Room.left_in(frame: Frame) -> Room {
  var free = Set<Cell>()
  lines = frame.text().lines()
  for row in 0..frame.rows {
    for column, char in (lines.get(row) else "").pad_end(frame.columns).char_list() {
      if char == ' ' or char == grid_mark { free.add((column, row)) }
    }
  }

  Room { free }
}

// Returns false if none of the spots has room for the whole number.
fn Room.write_in_first(edit self, edit frame: Frame, number: Str, spots: [Cell]) -> Bool {
  for (column, row) in spots {
    cells = List.filled_by(number.size, at => (column + at, row))
    if not cells.all(cell => @free.has(cell)) { continue }

    for cell in cells { @free.swap_remove(cell) }
    frame.put(column, row, number, Style { color: :cyan })
    return true
  }

  false
}
