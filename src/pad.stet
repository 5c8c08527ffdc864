// Paints the part of the screen that the user draws on.
import extra/tui { Frame, Style }
import ./app { App }
import ./drawings { Drawing }
import ./editors { Editor }
import ./grid { Bounds, Point }
import ./labels { View }
import ./molecule_numbers
import ./pictures { Picture }
import ./scenes { Scene }

pub fn paint(state: App, columns: Size, rows: Size) -> Frame {
  editor = state.editor
  numbered = if state.shows_match_numbers { editor.survey.roles } else { scenes.no_roles }
  scene = Scene { drawing: editor.shown.value, view: state.view, numbered }

  var picture = Picture(columns, rows, state.corner)
  draw_scene(edit picture, scene, editor.cursor, point => style_at(editor, point))
  molecule_numbers.draw(edit picture, scene, editor.survey.molecules)
  picture.frame
}

// Paints a molecule as it will look once it's copied onto the pad.
pub fn paint_alone(molecule: Drawing, window: Bounds, view: View) -> Frame {
  (columns, rows) = pictures.cells_needed(window)
  scene = Scene { drawing: molecule, view }
  var picture = Picture(columns, rows, Point(window.left, window.top))
  draw_scene(edit picture, scene, cursor: none, point => pictures.style_of(molecule.atoms[point]))
  picture.frame
}

// The atoms go last, so that nothing can hide a mark.
fn draw_scene(edit picture: Picture, scene: Scene, cursor: Point?, atom_style: fn(Point) -> Style) {
  picture.draw_grid()
  picture.draw_bonds(scene)
  if cursor is some(point) { picture.write(point, "+", Style { reverse: true }) }
  picture.draw_atoms(scene, atom_style)
}

// The atoms that match the one at the cursor are underlined.
fn style_at(editor: Editor, point: Point) -> Style {
  atom = editor.shown.atoms[point]
  roles = editor.survey.roles
  underline = roles.has(point) and roles.get(point) == roles.get(editor.cursor)
  style = Style { ..pictures.style_of(atom), underline, reverse: point == editor.cursor }
  is_unfinished = not editor.drawing().atoms.has(point)
  if is_unfinished and not atom.is_overloaded() { Style { ..style, color: :cyan } } else { style }
}
