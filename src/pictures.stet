// Draws atoms and bonds with characters. A bond is made of box-drawing lines where those can show
// it, and otherwise of Braille specks.
import extra/tui { Frame, Style }
import ./curves
import ./drawings { Atom, Bond, Drawing, Order }
import ./elements { Element }
import ./geometry { Curve, extent_of }
import ./grid { Bounds, Point }
import ./labels { View }
import ./scenes { Scene }

// A step of the grid has room for a label and a bond, as in "CH₃──".
const columns_per_step = 5
const rows_per_step = 2
const left_margin = 1
const top_margin = 1

pub const warning = Style { color: :white, background: :red, bold: true }

table color_of(element: Element) -> tui.Color {
  :carbon or :hydrogen   => :usual
  :nitrogen              => :numbered(33)
  :oxygen                => :red
  :sulfur or :phosphorus => :yellow
  :fluorine or :chlorine => :green
  :bromine or :iodine    => :magenta
}

table horizontal_line(order: Order) -> Str {
  :single => "─"
  :double => "═"
  :triple => "≡"
}

table vertical_line(order: Order) -> Str {
  :single => "│"
  :double => "║"
  :triple => "║│"
}

// A column and a row.
pub type Cell = (Int, Int)

// A frame that shows the points in `window`.
pub data Picture { frame: Frame, window: Bounds }

// Returns how many points across and down fit in a frame.
pub fn points_that_fit(columns: Size, rows: Size) -> Point {
  Point(max((columns - left_margin) / columns_per_step, 1), max(rows / rows_per_step, 1))
}

// Returns the columns and rows of the smallest frame that these points fit in.
pub fn cells_needed(window: Bounds) -> (Size, Size) {
  (
    left_margin + (window.right - window.left + 1) * columns_per_step,
    (window.bottom - window.top + 1) * rows_per_step,
  )
}

// Returns the points that show all of a molecule, with any bond that curves out past its atoms.
pub fn window_around(molecule: Drawing, view: View) -> Bounds {
  var points = molecule.atoms.keys()
  for route in curves.routes_in(molecule, view).filter(route => route.is_obstructed()) {
    (low, high) = extent_of(route.middle_line())
    slack = slack_for(route.bond.order)
    points.push(Point(whole((low.x + slack).floor()), whole((low.y + slack).floor())))
    points.push(Point(whole((high.x - slack).ceil()), whole((high.y - slack).ceil())))
  }

  Bounds.around(points)
}

// A point is in the middle of its cell, so a picture ends half a row below its last points. That's
// its narrowest margin. This is a hair less, since a speck right on the edge is in the next row.
const room_past_last_row = 0.5 / F64(rows_per_step) - 0.01

// Returns how many steps a bond's middle line may go past a window's points before the window has
// to grow. That's one speck, unless the bond's outer line would then be out of the picture.
fn slack_for(order: Order) -> F64 {
  to_outer_line = strand_gap * F64(order.lines - 1) / 2.0
  min(speck_size, room_past_last_row - to_outer_line)
}

fn whole(steps: F64) -> Int { steps.to_int() else panic("a curve is near the sheet") }

pub fn Picture.new(columns: Size, rows: Size, corner: Point) -> Picture {
  far_corner = corner.plus(points_that_fit(columns, rows)).minus(Point(1, 1))
  Picture { frame: Frame.new((columns, rows)), window: Bounds.around([corner, far_corner]) }
}

pub fn Picture.cell_of(self, point: Point) -> Cell {
  (
    left_margin + (point.x - @window.left) * columns_per_step,
    top_margin + (point.y - @window.top) * rows_per_step,
  )
}

// Text at the window's edge is left out rather than cut, since half of "C!" or "CH₃" would mislead.
pub fn Picture.write(edit self, point: Point, text: Str, style: Style) {
  if not @window.has(point) { return }
  (column, row) = @cell_of(point)
  @frame.put(column, row, text, style)
}

pub const grid_mark = '·'

pub fn Picture.draw_grid(edit self) {
  for y in @window.top..=@window.bottom {
    for x in @window.left..=@window.right {
      @write(Point(x, y), "{grid_mark}", Style { dim: true })
    }
  }
}

pub fn style_of(atom: Atom) -> Style {
  if atom.is_overloaded() { warning } else { Style { color: color_of(atom.element), bold: true } }
}

// Dots go after labels, since a label with a long match number reaches the next point.
pub fn Picture.draw_atoms(edit self, scene: Scene, style_at: fn(Point) -> Style) {
  in_sight = scene.drawing.atoms.keys().filter(point => @window.has(point))
  for point in in_sight.sorted_by(point => scene.is_dot(point)) {
    @write(point, scene.text_at(point), style_at(point))
  }
}

const bond_style = Style {}

pub fn Picture.draw_bonds(edit self, scene: Scene) {
  // The specks go first, since they're easier to follow through a gap than a line is.
  var specks = Map<Cell, u8>(), lined = List<Bond>()
  for route in curves.routes_in(scene.drawing, scene.view) {
    bond = route.bond
    if not Bounds.around([bond.from, bond.to]).overlaps(@window) { continue }

    // A diagonal's strokes leave room for a label, so they'd stop short of a dot.
    has_strokes =
      bond.from.is_beside(bond.to) and not scene.is_dot(bond.from) and not scene.is_dot(bond.to)
    if has_strokes or (is_straight(bond) and not route.is_obstructed()) {
      lined.push(bond)
    } else {
      for strand in route.strands(strand_gap) {
        for curve in strand { @plot(curve, edit specks) }
      }
    }
  }

  for (column, row), pattern in specks { @frame.put(column, row, braille(pattern), bond_style) }

  var slanted_cells = Set<Cell>()
  for bond in lined {
    if is_straight(bond) { @draw_straight(bond) } else { @draw_diagonal(bond, edit slanted_cells) }
  }
}

fn is_straight(bond: Bond) -> Bool { bond.from.x == bond.to.x or bond.from.y == bond.to.y }

fn Picture.draw_straight(edit self, bond: Bond) {
  ((left, top), (right, bottom)) = (@cell_of(bond.from), @cell_of(bond.to))
  for column in max(left + 1, 0)..min(right, @frame.columns) {
    @frame.put(column, top, horizontal_line(bond.order), bond_style)
  }

  for row in max(top + 1, 0)..min(bottom, @frame.rows) {
    @frame.put(left, row, vertical_line(bond.order), bond_style)
  }
}

const rising_stroke = "\u{2571}"
const falling_stroke = "\u{2572}"

// These are the columns of a diagonal bond's first, second and third strokes.
const stroke_offsets = [3, 4, 2]

fn Picture.draw_diagonal(edit self, bond: Bond, edit slanted_cells: Set<Cell>) {
  (left, from_row) = @cell_of(bond.from)
  (row, stroke) = if bond.to.y < bond.from.y {
    (from_row - 1, rising_stroke)
  } else {
    (from_row + 1, falling_stroke)
  }

  for offset in stroke_offsets[..bond.order.lines] {
    column = left + offset
    @frame.put(column, row, if slanted_cells.has((column, row)) { "╳" } else { stroke }, bond_style)
    slanted_cells.add((column, row))
  }
}

// A Braille character has two specks across and four down, and these are their bits.
const speck_bits: [[u8; 4]; 2] = [[0x01, 0x02, 0x04, 0x40], [0x08, 0x10, 0x20, 0x80]]

// These are in steps of the grid.
const strand_gap = 0.23
const speck_size = 0.1

fn braille(pattern: u8) -> Text {
  char = Char.of(0x2800 + u32(pattern)) else panic("every pattern has a character")
  "{char}"
}

// Halves the curve until its pieces are specks, so that what's out of sight costs next to nothing.
fn Picture.plot(self, curve: Curve, edit specks: Map<Cell, u8>) {
  (low, high) = curve.corners()
  if high.x < F64(@window.left - 1) or low.x > F64(@window.right + 1) { return }
  if high.y < F64(@window.top - 1) or low.y > F64(@window.bottom + 1) { return }

  if max(high.x - low.x, high.y - low.y) > speck_size {
    for half in curve.halves() { @plot(half, edit specks) }
    return
  }

  column = F64(left_margin) + 0.5 + (curve.control.x - F64(@window.left)) * F64(columns_per_step)
  row = F64(top_margin) + 0.5 + (curve.control.y - F64(@window.top)) * F64(rows_per_step)
  across = (column * 2.0).floor().to_int() else panic("the speck is near the window")
  down = (row * 4.0).floor().to_int() else panic("the speck is near the window")
  cell = (across.floor_div(2), down.floor_div(4))
  specks.get_or_insert(cell, 0) |= speck_bits[across.floor_mod(2)][down.floor_mod(4)]
}
