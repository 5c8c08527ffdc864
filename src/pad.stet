// Paints the part of the screen that the user draws on.
import extra/tui { Frame, Style }
import ./app { App }
import ./drawings { Drawing }
import ./editors { Editor }
import ./grid { Bounds, Point }
import ./labels { View }
import ./pictures { Cell, Picture }
import ./scenes { Scene }
import ./surveys { Molecule }

const faint = Style { dim: true }
const grid_mark = '·'

pub fn paint(state: App, columns: Size, rows: Size) -> Frame {
  editor = state.editor
  numbered = if state.shows_match_numbers { editor.survey.roles } else { scenes.no_roles }
  scene = Scene { drawing: editor.shown.value, view: state.view, numbered }

  var picture = Picture(columns, rows, state.corner)
  draw_scene(edit picture, scene, editor.cursor, point => style_at(editor, point))
  draw_numbers(edit picture, scene, editor.survey.molecules)
  picture.frame
}

// Paints a molecule as it will look once it's copied onto the pad.
pub fn paint_alone(molecule: Drawing, window: Bounds, view: View) -> Frame {
  (columns, rows) = pictures.cells_needed(window)
  scene = Scene { drawing: molecule, view }
  var picture = Picture(columns, rows, Point(window.left, window.top))
  draw_scene(edit picture, scene, cursor: none, point => pictures.style_of(molecule.atoms[point]))
  picture.frame
}

// The atoms go last, so that nothing can hide a mark.
fn draw_scene(edit picture: Picture, scene: Scene, cursor: Point?, atom_style: fn(Point) -> Style) {
  draw_grid(edit picture)
  picture.draw_bonds(scene)
  if cursor is some(point) { picture.write(point, "+", Style { reverse: true }) }
  picture.draw_atoms(scene, atom_style)
}

fn draw_grid(edit picture: Picture) {
  window = picture.window
  for y in window.top..=window.bottom {
    for x in window.left..=window.right { picture.write(Point(x, y), "{grid_mark}", faint) }
  }
}

// A molecule's number goes above the first atom in its top row, if that's in sight. If it would
// cover anything there, it goes in a free spot beside one of its atoms, or else it's left off.
fn draw_numbers(edit picture: Picture, scene: Scene, molecules: [Molecule]) {
  var room = Room.left_in(picture.frame), displaced = List<(Text, List<Point>)>()
  for index, molecule in molecules {
    points = molecule.drawing.atoms.keys()
    top = points.min_by(point => (point.y, point.x)) else panic("a molecule has an atom")
    if not picture.window.has(top) { continue }

    (number, (column, row)) = (surveys.number(index), picture.cell_of(top))
    if not room.write_in_first(edit picture.frame, number, [(column, row - 1)]) {
      displaced.push((number, points.filter(point => picture.window.has(point))))
    }
  }

  // These go last, so that they don't take another number's usual spot.
  for (number, points) in displaced {
    spots = spots_beside(picture, scene, points.sorted_by(point => (point.y, point.x)), number.size)
    _ = room.write_in_first(edit picture.frame, number, spots)
  }
}

// Returns where a number could start, the best first. It isn't put between its atom and one that's
// below or to the side, since it would seem to be that one's.
fn spots_beside(picture: Picture, scene: Scene, points: [Point], width: Size) -> List<Cell> {
  atoms = scene.drawing.atoms
  var above = List<Cell>(), below = List<Cell>(), level = List<Cell>()
  for point in points {
    (column, row) = picture.cell_of(point)
    above.push((column, row - 1))
    if not atoms.has(point.plus(Point(0, 1))) { below.push((column, row + 1)) }
    if not atoms.has(point.minus(Point(1, 0))) { level.push((column - 1 - width, row)) }
    if not atoms.has(point.plus(Point(1, 0))) {
      level.push((column + scene.text_at(point).char_count() + 1, row))
    }
  }

  above + below + level
}

// The cells of a frame that have nothing in them but the grid.
type Room { free: Set<Cell> }

fn Room.left_in(frame: Frame) -> Room {
  var free = Set<Cell>()
  lines = frame.text().lines()
  for row in 0..frame.rows {
    for column, char in (lines.get(row) else "").pad_end(frame.columns).char_list() {
      if char == ' ' or char == grid_mark { free.add((column, row)) }
    }
  }

  Room { free }
}

// Returns false if none of the spots has room for the whole number.
fn Room.write_in_first(edit self, edit frame: Frame, number: Str, spots: [Cell]) -> Bool {
  for (column, row) in spots {
    cells = List.filled_by(number.size, at => (column + at, row))
    if not cells.all(cell => @free.has(cell)) { continue }

    for cell in cells { @free.swap_remove(cell) }
    frame.put(column, row, number, Style { color: :cyan })
    return true
  }

  false
}

// The atoms that match the one at the cursor are underlined.
fn style_at(editor: Editor, point: Point) -> Style {
  atom = editor.shown.atoms[point]
  roles = editor.survey.roles
  underline = roles.has(point) and roles.get(point) == roles.get(editor.cursor)
  style = Style { ..pictures.style_of(atom), underline, reverse: point == editor.cursor }
  is_unfinished = not editor.drawing().atoms.has(point)
  if is_unfinished and not atom.is_overloaded() { Style { ..style, color: :cyan } } else { style }
}
