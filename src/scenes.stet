// A scene is a drawing as the screen shows it. It decides how each atom looks, so that the labels
// and the bonds that reach them always agree.
import ./drawings { Drawing }
import ./grid { Point }
import ./labels { View, label }
import ./surveys { Role }

pub const no_roles = Map<Point, Role>()

// The atoms in `numbered` show their match numbers, as duplicates do while `m` is on.
pub data Scene { drawing: read Drawing, view: View, numbered: read Map<Point, Role> = no_roles }

type Look = dot | label | match_number(Int)

fn Scene.look_at(self, point: Point) -> Look {
  if @numbered.get(point) is some(role) { return :match_number(role.match_number) }
  if @view.has_dot_for(@drawing.atoms[point]) { :dot } else { :label }
}

pub fn Scene.is_dot(self, point: Point) -> Bool { @look_at(point) is :dot }

// A match number takes the place of an atom's hydrogens, but never of its mark.
pub fn Scene.text_at(self, point: Point) -> Text {
  atom = @drawing.atoms[point]
  match @look_at(point) {
    :dot | :label => label(point, atom, @view)
    :match_number(number) if atom.is_overloaded() => "{label(point, atom, @view)}{number}"
    :match_number(number) => "{atom.element.symbol}{number}"
  }
}
