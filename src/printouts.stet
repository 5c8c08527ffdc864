// Lays molecules out on a page for a browser to print, with a figure for each.
import markup
import ./curves
import ./drawings { Atom, Drawing }
import ./geometry { Vector, extent_of }
import ./grid { Bounds, Point }
import ./labels { View, label }
import ./routes { Strand }
import ./surveys { Molecule }

const style: Html = embed "printout_style.html"

// These are in pixels.
const step = 58
const margin = 42
const letter_width = 10
const dot_radius = 5  // It just covers the ends of a triple bond.
const line_room = 2   // A line's middle is at least this far inside its figure.

// This is in steps of the grid.
const strand_gap = 0.07

pub fn page(title: Str, molecules: [Molecule], view: View) -> Text {
  // A caption names another molecule by its number, so it has to be true of this very list.
  proved require surveys.are_described_truly(molecules)

  figures = List.filled_by(molecules.size, index => figure(index, molecules[index], view))
  html: Html = """
    <!doctype html>
    <meta charset="utf-8">
    <title>{title}</title>
    {style}
    <h1>{title}</h1>
    {figures}
    """
  html.text()
}

fn figure(index: Size, molecule: Molecule, view: View) -> Html {
  heading = "{surveys.number(index)} {molecule.formula.text()}"
  warning = if molecule.is_overloaded() { " (! too many bonds)" } else { "" }
  caption: Html = "<b>{heading}</b> {molecule.likeness.text()}{warning}"
  "<figure>{svg(molecule.drawing, view)}<figcaption>{caption}</figcaption></figure>\n"
}

fn svg(molecule: Drawing, view: View) -> Html {
  bounds = Bounds.around(molecule.atoms.keys())
  drawing = molecule.rearranged(point => point.minus(Point(bounds.left, bounds.top)))
    else panic("atoms that move together can't collide")

  strands = curves.routes_in(drawing, view).flat_map(route => route.strands(strand_gap))
  bonds = strands.map(strand_path)
  atoms = drawing.atoms.map((point, atom) => {
    if view.has_dot_for(atom) { dot(point) } else { atom_label(point, atom, view) }
  })

  edges = edges_around(drawing, strands)
  (width, height) = (edges.right - edges.left, edges.bottom - edges.top)
  view_box = "{edges.left} {edges.top} {width} {height}"
  "<svg width='{width}' height='{height}' viewBox='{view_box}'>{bonds}{atoms}</svg>"
}

// Returns a figure's edges, in pixels. The margin around its atoms has room for any label, but a
// curve may need more.
fn edges_around(drawing: Drawing, strands: [Strand]) -> Bounds {
  atoms = Bounds.around(drawing.atoms.keys())
  var corners: List<Point> = [
    Point(0, 0),
    Point(atoms.right * step + 2 * margin, atoms.bottom * step + 2 * margin),
  ]
  for strand in strands {
    (low, high) = extent_of(strand)
    corners.push(pixel_at(low).minus(Point(line_room, line_room)))
    corners.push(pixel_at(high).plus(Point(line_room, line_room)))
  }

  Bounds.around(corners)
}

fn in_pixels(steps: F64) -> F64 { F64(margin) + steps * F64(step) }

fn pixel_at(position: Vector) -> Point {
  x = in_pixels(position.x).round().to_int() else panic("a curve is near the sheet")
  y = in_pixels(position.y).round().to_int() else panic("a curve is near the sheet")
  Point(x, y)
}

fn strand_path(strand: Strand) -> Html {
  onward = strand.map(curve => "Q {pixels(curve.control)} {pixels(curve.to)}").join(" ")
  "<path d='M {pixels(strand[0].from)} {onward}'/>"
}

fn pixels(position: Vector) -> Text {
  [position.x, position.y].map(steps => in_pixels(steps).to_fixed(1)).join(" ")
}

fn dot(point: Point) -> Html {
  "<circle cx='{margin + point.x * step}' cy='{margin + point.y * step}' r='{dot_radius}'/>"
}

// The element's symbol is centered on the point, and a white box hides the ends of its bonds.
fn atom_label(point: Point, atom: Atom, view: View) -> Html {
  text = label(point, atom, view)
  left = margin + point.x * step - atom.element.symbol.size * letter_width / 2
  middle = margin + point.y * step
  width = text.char_count() * letter_width
  box: Html = "<rect x='{left - 3}' y='{middle - 10}' width='{width + 6}' height='20' rx='4'/>"
  class = if atom.is_overloaded() { "overloaded" } else { "atom" }
  "<g class='{class}'>{box}<text x='{left}' y='{middle + 5}'>{text}</text></g>"
}
