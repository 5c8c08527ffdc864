// Paints the part of the screen that the user draws on.
import extra/tui { Frame, Style }
import ./app { App }
import ./drawings { Atom, Drawing }
import ./grid { Bounds, Point }
import ./labels { Notation, label }
import ./pictures { Picture }
import ./surveys { Survey }

const faint = Style { dim: true }

pub fn paint(state: App, columns: Size, rows: Size) -> Frame {
  editor = state.editor
  var picture = Picture(columns, rows, state.corner)
  draw_grid(edit picture)
  picture.draw_bonds(editor.shown.value, state.notation, Style {}, point => is_dot(state, point))
  draw_names(edit picture, editor.survey.value)
  picture.write(editor.cursor, "+", Style { reverse: true })

  // The atoms go last, so that nothing can hide a mark. Dots go after labels, since a label with a
  // long number reaches the next point.
  in_sight = editor.shown.atoms.keys().filter(point => picture.window.has(point))
  for point in in_sight.sorted_by(point => is_dot(state, point)) {
    atom = editor.shown.atoms[point]
    picture.write(point, text_of(state, point, atom), style_of(state, point, atom))
  }

  picture.frame
}

// Paints a molecule as it will look once it's copied onto the pad.
pub fn paint_alone(molecule: Drawing, window: Bounds, notation: Notation) -> Frame {
  (columns, rows) = pictures.cells_needed(window)
  var picture = Picture(columns, rows, Point(window.left, window.top))
  draw_grid(edit picture)
  picture.draw_bonds(
    molecule,
    notation,
    Style {},
    point => notation.has_dot_for(molecule.atoms[point]),
  )
  for point, atom in molecule.atoms {
    picture.write(point, label(point, atom, notation), pictures.style_of(atom))
  }

  picture.frame
}

fn draw_grid(edit picture: Picture) {
  window = picture.window
  for y in window.top..=window.bottom {
    for x in window.left..=window.right { picture.write(Point(x, y), "·", faint) }
  }
}

// A molecule's name goes above the first atom in its top row.
fn draw_names(edit picture: Picture, survey: Survey) {
  for index, molecule in survey.molecules {
    points = molecule.drawing.atoms.keys()
    top = points.min_by(point => (point.y, point.x)) else panic("a molecule has an atom")
    if not picture.window.has(top) { continue }
    (column, row) = picture.cell_of(top)
    picture.frame.put(column, row - 1, surveys.name(index), Style { color: :cyan })
  }
}

// Returns the number that `m` shows on an atom, if it has one.
fn number_at(state: App, point: Point) -> Int? {
  if state.shows_numbers { state.editor.survey.roles.get(point)?.number } else { none }
}

fn is_dot(state: App, point: Point) -> Bool {
  state.notation.has_dot_for(state.editor.shown.atoms[point]) and number_at(state, point) is none
}

fn text_of(state: App, point: Point, atom: Atom) -> Text {
  if number_at(state, point) is some(number) {
    return if atom.is_overloaded() {
      "{label(point, atom, :usual)}{number}"
    } else {
      "{atom.element.symbol}{number}"
    }
  }

  label(point, atom, state.notation)
}

// The atoms that match the one at the cursor are underlined.
fn style_of(state: App, point: Point, atom: Atom) -> Style {
  editor = state.editor
  roles = editor.survey.roles
  underline = roles.has(point) and roles.get(point) == roles.get(editor.cursor)
  style = Style { ..pictures.style_of(atom), underline, reverse: point == editor.cursor }
  is_unfinished = not editor.drawing().atoms.has(point)
  if is_unfinished and not atom.is_overloaded() { Style { ..style, color: :cyan } } else { style }
}
