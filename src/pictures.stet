// Draws atoms and bonds with characters.
import extra/tui { Frame, Style }
import ./drawings { Atom, Bond, Drawing, Order }
import ./elements { Element }
import ./grid { Bounds, Point }
import ./labels { label }

// A step of the grid has room for a label and a bond, as in "CH₃──".
const columns_per_step = 5
const rows_per_step = 2
const left_margin = 1
const top_margin = 1

pub const warning = Style { color: :white, background: :red, bold: true }

table color_of(element: Element) -> tui.Color {
  :carbon or :hydrogen   => :usual
  :nitrogen              => :numbered(33)
  :oxygen                => :red
  :sulfur or :phosphorus => :yellow
  :fluorine or :chlorine => :green
  :bromine or :iodine    => :magenta
}

table horizontal_line(order: Order) -> Str {
  :single => "─"
  :double => "═"
  :triple => "≡"
}

table vertical_line(order: Order) -> Str {
  :single => "│"
  :double => "║"
  :triple => "║│"
}

// A frame that shows the points in `window`.
pub data Picture { frame: Frame, window: Bounds }

// Returns how many points across and down fit in a frame.
pub fn points_that_fit(columns: Size, rows: Size) -> Point {
  Point(max((columns - left_margin) / columns_per_step, 1), max(rows / rows_per_step, 1))
}

pub fn Picture.new(columns: Size, rows: Size, corner: Point) -> Picture {
  far_corner = corner.plus(points_that_fit(columns, rows)).minus(Point(1, 1))
  Picture { frame: Frame.new((columns, rows)), window: Bounds.around([corner, far_corner]) }
}

pub fn Picture.cell_of(self, point: Point) -> (Int, Int) {
  (
    left_margin + (point.x - @window.left) * columns_per_step,
    top_margin + (point.y - @window.top) * rows_per_step,
  )
}

// Text at the window's edge is left out rather than cut, since half of "C!" or "CH₃" would mislead.
pub fn Picture.write(edit self, point: Point, text: Str, style: Style) {
  if not @window.has(point) { return }
  (column, row) = @cell_of(point)
  @frame.put(column, row, text, style)
}

pub fn style_of(atom: Atom) -> Style {
  if atom.is_overloaded() { warning } else { Style { color: color_of(atom.element), bold: true } }
}

pub fn Picture.draw_atoms(edit self, drawing: Drawing) {
  for point, atom in drawing.atoms {
    if @window.has(point) { @write(point, label(atom), style_of(atom)) }
  }
}

pub fn Picture.draw_bonds(edit self, drawing: Drawing, style: Style) {
  var slanted_cells = Set<(Int, Int)>()
  for bond in drawing.bonds() {
    span = Bounds.around([bond.from, bond.to])
    if not span.overlaps(@window) { continue }

    if span.top == span.bottom or span.left == span.right {
      @draw_straight(bond, style)
    } else {
      @draw_diagonal(bond, style, edit slanted_cells)
    }
  }
}

fn Picture.draw_straight(edit self, bond: Bond, style: Style) {
  ((left, top), (right, bottom)) = (@cell_of(bond.from), @cell_of(bond.to))
  for column in max(left + 1, 0)..min(right, @frame.columns) {
    @frame.put(column, top, horizontal_line(bond.order), style)
  }

  for row in max(top + 1, 0)..min(bottom, @frame.rows) {
    @frame.put(left, row, vertical_line(bond.order), style)
  }
}

const rising_stroke = "\u{2571}"
const falling_stroke = "\u{2572}"

// These are the columns of a diagonal bond's first, second and third strokes.
const stroke_offsets = [3, 4, 2]

fn Picture.draw_diagonal(edit self, bond: Bond, style: Style, edit slanted_cells: Set<(Int, Int)>) {
  (left, from_row) = @cell_of(bond.from)
  (row, stroke) = if bond.to.y < bond.from.y {
    (from_row - 1, rising_stroke)
  } else {
    (from_row + 1, falling_stroke)
  }

  for offset in stroke_offsets[..bond.order.lines] {
    column = left + offset
    @frame.put(column, row, if slanted_cells.has((column, row)) { "╳" } else { stroke }, style)
    slanted_cells.add((column, row))
  }
}
