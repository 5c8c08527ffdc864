// Ways for tests to read a picture back, from the screen's text or the page's HTML. They keep their
// own numbers, and use none of the code that draws, so that they don't share its mistakes.
import extra/tui { Frame }
import ./geometry { Vector }

pub fn distance(one: Vector, other: Vector) -> F64 { one.minus(other).length() }

// Returns what's between each `start` and the `end` that follows it.
pub fn parts_of(html: Str, start: Str, end: Str) -> List<Text> {
  html.split_text(start)[1..].map(rest => "{rest.cut_text(end).0}")
}

pub fn captions_on(page: Str) -> List<Text> { parts_of(page, "<figcaption>", "</figcaption>") }

fn numbers_in(text: Str) -> List<F64> {
  text.replace("'", " ").words().filter_map(word => word.to_float())
}

fn positions_in(text: Str) -> List<Vector> {
  numbers = numbers_in(text)
  List.filled_by(numbers.size / 2, at => Vector { x: numbers[2 * at], y: numbers[2 * at + 1] })
}

// A printed drawing, in pixels. It has a path for each of a bond's lines, which is its start, and
// then a control point and an end for each quadratic curve.
pub data Figure { edges: Area, paths: List<List<Vector>>, dots: List<Vector>, labels: List<Area> }

pub data Area { corner: Vector, size: Vector }

fn area_in(text: Str) -> Area {
  positions = positions_in(text)
  Area { corner: positions[0], size: positions[1] }
}

// The position is inside it, and at least `room` from its edges.
fn Area.has(self, position: Vector, room: F64) -> Bool {
  offset = position.minus(@corner)
  room <= offset.x <= @size.x - room and room <= offset.y <= @size.y - room
}

pub fn figures_on(page: Str) -> List<Figure> {
  parts_of(page, "<svg", "</svg>").map(svg => Figure {
    edges: area_in(parts_of(svg, "viewBox='", "'")[0]),
    labels: parts_of(svg, "<rect", ">").map(area_in),
    paths: parts_of(svg, "<path d='", "'").map(positions_in),
    dots: parts_of(svg, "<circle", ">").map(circle => positions_in(circle)[0]),
  })
}

// Returns the paths that have more than one curve, which are those that go around an atom.
pub fn Figure.curved_paths(self) -> List<List<Vector>> { @paths.filter(path => path.size > 3) }

// Returns points along each path, from end to end.
pub fn Figure.lines(self) -> List<List<Vector>> { @paths.map(path => traced(path)) }

fn traced(path: [Vector]) -> List<Vector> {
  var points: List<Vector> = [path[0]]
  for at in 1..path.size by 2 {
    (from, control, to) = (path[at - 1], path[at], path[at + 1])
    for part in 1..=64 {
      t = F64(part) / 64.0
      (early, late) = (from.plus(control.minus(from), t), control.plus(to.minus(control), t))
      points.push(early.plus(late.minus(early), t))
    }
  }

  points
}

// Returns true if each line stays over three dots' radii from the middle of every dot but its own.
pub fn Figure.keeps_clear_of_dots(self) -> Bool {
  @lines().all(line => @dots.all(dot => {
    is_joined = distance(line[0], dot) < 5.0 or distance(line[line.size - 1], dot) < 5.0
    is_joined or line.all(point => distance(point, dot) > 16.0)
  }))
}

// A line is 1.4 pixels thick, and a dot has a radius of 5.
pub fn Figure.is_whole(self) -> Bool {
  @lines().all(line => line.all(point => @edges.has(point, 0.7)))
    and @dots.all(dot => @edges.has(dot, 5.0))
    and @labels.all(
      label => @edges.has(label.corner, 1.0) and @edges.has(label.corner.plus(label.size, 1.0), 1.0)
    )
}

// Returns the character in each row and column, even where that's blank.
pub fn cells_of(frame: Frame) -> List<List<Char>> {
  lines = frame.text().lines()
  List.filled_by(frame.rows, row => (lines.get(row) else "").pad_end(frame.columns).char_list())
}

// Returns the column, row and character of each cell that's wanted, in reading order.
fn cells_where(screen: Str, is_wanted: fn(Char) -> Bool) -> List<(Int, Int, Char)> {
  var found = List<(Int, Int, Char)>()
  for row, line in screen.lines() {
    for column, char in line.char_list() {
      if is_wanted(char) { found.push((column, row, char)) }
    }
  }

  found
}

// Returns the middle of the cell of each ●, in reading order, in steps of the grid.
pub fn dots_on(screen: Str) -> List<Vector> {
  cells_where(screen, char => char == '●')
    .map(((column, row, _)) => in_steps(F64(column) + 0.5, F64(row) + 0.5))
}

pub fn braille_cells_on(screen: Str) -> List<(Int, Int, Char)> {
  cells_where(screen, char => char is '\u{2801}'..='\u{28ff}')
}

pub fn has_specks(screen: Str) -> Bool { not braille_cells_on(screen).is_empty() }

// These are the column and row of each of a Braille character's bits, from the lowest.
const specks = [(0, 0), (0, 1), (0, 2), (1, 0), (1, 1), (1, 2), (0, 3), (1, 3)]

// Returns the middle of each of the Braille specks that curves are made of, in steps of the grid.
pub fn specks_on(screen: Str) -> List<Vector> {
  var found = List<Vector>()
  for (column, row, char) in braille_cells_on(screen) {
    for bit, (x, y) in specks {
      if (Int(char) >> bit) & 1 == 0 { continue }
      found.push(in_steps(F64(column) + (F64(x) + 0.5) / 2.0, F64(row) + (F64(y) + 0.5) / 4.0))
    }
  }

  found
}

fn in_steps(column: F64, row: F64) -> Vector { Vector { x: column / 5.0, y: row / 2.0 } }

// Returns true if the specks lead from one place to the other, with no gap wider than `stride`.
pub fn can_follow(trail: [Vector], from: Vector, to: Vector, stride: F64) -> Bool {
  var reached: List<Vector> = [from], ahead: List<Vector> = copy trail
  while reached.pop() is some(place) {
    if distance(place, to) <= stride { return true }
    reached.extend(ahead.filter(speck => distance(speck, place) <= stride))
    ahead.retain(speck => distance(speck, place) > stride)
  }

  false
}
