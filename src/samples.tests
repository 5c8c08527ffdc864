// Ways for tests to make drawings.
import random
import ./drawings { Drawing, Order }
import ./elements { Element }
import ./grid { Point }

// Draws a molecule that's written in a small part of SMILES, such as "CC(=O)O" or "C1CC1". A dot
// starts another molecule. The atoms go in a row, from (0, y) to the right.
pub fn smiles(text: Str, y: Int = 0) -> Drawing {
  var drawing = Drawing(), previous: Point? = none, order = Order.single
  var branches = List<Point>(), open_rings = Map<u8, Point>()
  for at, byte in text.bytes {
    match byte {
      '=' => order = :double
      '#' => order = :triple
      '.' => previous = none
      '(' => branches.push(previous else panic("a branch needs an atom"))
      ')' => previous = branches.pop()
      'a'..='z' => {}
      '1'..='9' => {
        here = previous else panic("a ring needs an atom")
        if open_rings.swap_remove(byte) is some(start) {
          drawing.join(start, here, replace(edit order, :single))
        } else {
          open_rings[byte] = here
        }
      }
      else => {
        symbol = text[at..at + if text.get(at + 1) is some('a'..='z') { 2 } else { 1 }]
        element = Element.all.first_where(known => known.symbol == symbol) else panic("no {symbol}")
        point = Point(drawing.atoms.size, y)
        drawing.place(point, element)
        if previous is some(from) { drawing.join(from, point, replace(edit order, :single)) }
        previous = point
      }
    }
  }

  drawing
}

// Joins each point to the next. The bonds are single, unless `orders` has one for each.
pub fn add_chain(edit drawing: Drawing, points: [Point], orders: List<Order> = []) {
  for at in 1..points.size {
    drawing.join(
      points[at - 1],
      points[at],
      if orders.is_empty() { :single } else { orders[at - 1] },
    )
  }
}

pub fn chain(points: [Point], orders: List<Order> = []) -> Drawing {
  var drawing = Drawing()
  add_chain(edit drawing, points, orders)
  drawing
}

pub fn points_at(places: [(Int, Int)]) -> List<Point> { places.map(((x, y)) => Point(x, y)) }

pub fn points_in_line(count: Size, step: Point, start: Point = Point(0, 0)) -> List<Point> {
  List.filled_by(count, at => start.plus(Point(at * step.x, at * step.y)))
}

// A straight chain of seven carbons, which starts at (0, 0), with two more bonds between its atoms.
pub data Bicycle { step: Point, spans: [(Int, Int); 2] }

// Returns every such chain across, down or on a diagonal.
pub fn bicycles() -> List<Bicycle> {
  var spans = List<(Int, Int)>(), all = List<Bicycle>()
  for from in 0..5 {
    for to in from + 2..7 { spans.push((from, to)) }
  }

  for step in [Point(1, 0), Point(0, 1), Point(1, 1), Point(1, -1)] {
    for at, one in spans {
      for other in spans[..at] { all.push(Bicycle { step, spans: [one, other] }) }
    }
  }

  all
}

pub fn Bicycle.drawing(self, order: Order) -> Drawing {
  points = points_in_line(7, @step)
  var drawing = chain(points)
  for (from, to) in @spans { drawing.join(points[from], points[to], order) }
  drawing
}

pub fn Bicycle.spans_overlap(self) -> Bool {
  max(@spans[0].0, @spans[1].0) < min(@spans[0].1, @spans[1].1)
}

// Returns how many sides of the chain these positions are well out on. They're in steps from its
// start.
pub fn Bicycle.sides_used(self, positions: [(F64, F64)]) -> Size {
  (x, y) = (F64(@step.x), F64(@step.y))
  offsets = positions.map(position => (position.1 * x - position.0 * y) / (x * x + y * y).sqrt())
  [-1.0, 1.0].count(side => offsets.any(offset => side * offset > 0.35))
}

// A molecule that's scribbled with the pen in a small square, so that its atoms are close together,
// and then given bonds between any two of them. A few of the atoms aren't carbons.
pub data Tangle { seed: u32, strokes: u8 }

const pen_steps = [Point(1, 0), Point(0, 1), Point(-1, 0), Point(0, -1)]
pub const tangle_bounds = grid.Bounds { left: 0, top: 0, right: 7, bottom: 7 }

pub fn Tangle.drawing(self, extra_bonds: Size) -> Drawing {
  var rng = random.new(@seed), drawing = Drawing(), pen = Point(3, 3)
  drawing.place(pen, :carbon)
  for _ in 0..Int(@strokes) + 8 {
    next = pen.plus(pen_steps[rng.below(4)])
    if not tangle_bounds.has(next) { continue }
    if not drawing.atoms.has(next) { drawing.join(pen, next, :single) }
    if rng.below(12) == 0 { drawing.place(next, :nitrogen) }
    pen = next
  }

  points = drawing.atoms.keys()
  for _ in 0..extra_bonds {
    (from, to) = (points[rng.below(points.size)], points[rng.below(points.size)])
    if from != to { drawing.join(from, to, Order.all[rng.below(3)]) }
  }

  drawing
}

// A bond from (0, 0) to `end`, in a comb of carbons that has one at every point around it.
pub fn bond_in_a_crowd(end: Point, order: Order) -> Drawing {
  bounds = grid.Bounds.around([Point(0, 0), end])
  width = bounds.right - bounds.left + 3
  var drawing = Drawing()
  for y in bounds.top - 1..=bounds.bottom + 1 {
    if y > bounds.top - 1 {
      drawing.join(Point(bounds.left - 1, y - 1), Point(bounds.left - 1, y), :single)
    }

    add_chain(edit drawing, points_in_line(width, Point(1, 0), Point(bounds.left - 1, y)))
  }

  drawing.join(Point(0, 0), end, order)
  drawing
}

// Generated edits use only six points, so that they often meet.
pub type Spot = Int where 0 <= it < 6
pub type Edit = place(Spot, Element) | join(Spot, Spot, Order) | erase(Spot)

fn point_of(spot: Spot) -> Point { Point(spot % 3, spot / 3) }

pub fn drawn_by(edits: [Edit]) -> Drawing {
  var drawing = Drawing()
  for step in edits {
    match step {
      :place(spot, element) => drawing.place(point_of(spot), element)
      :join(from, to, order) => if from != to { drawing.join(point_of(from), point_of(to), order) }
      :erase(spot) => drawing.erase(point_of(spot))
    }
  }

  drawing
}

// These are 1,2-dimethylbenzene, with each kind of bond between its substituted carbons, and
// 1,3-dimethylbenzene.
pub const ortho_single = "CC1C(C)=CC=CC=1"
pub const ortho_double = "CC1=C(C)C=CC=C1"
pub const meta = "CC1=CC(C)=CC=C1"

// These keys draw the same three.
pub const keys_for_single = "rb⏎⇐→↓⇐"
pub const keys_for_double = "rb⏎→→⇒←↓⇒"
pub const keys_for_meta = "rb⏎⇐→→→⇒"
pub const to_empty_spot = "↓↓↓↓"

// Turns arrows, ⏎ and ⎋ into what a terminal sends for the arrow keys, Enter and Esc. ⇐ and ⇒ are
// arrows with Shift.
pub fn keystrokes(script: Str) -> Text {
  script.char_list()
    .map(char => match char {
      '↑' => "\x1b[A"
      '↓' => "\x1b[B"
      '→' => "\x1b[C"
      '←' => "\x1b[D"
      '⇒' => "\x1b[1;2C"
      '⇐' => "\x1b[1;2D"
      '⏎' => "\r"
      '⎋' => "\x1b"
      else => "{char}"
    })
    .join("")
}
