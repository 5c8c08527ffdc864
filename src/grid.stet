// Atoms sit on the points of a square grid, in which x grows to the right and y grows downward.

pub data Point { x: Int, y: Int }

pub Point is Ordered

pub fn Point.new(x: Int, y: Int) -> Point { Point { x, y } }

pub fn Point.plus(self, step: Point) -> Point { Point(@x + step.x, @y + step.y) }

pub fn Point.minus(self, other: Point) -> Point { Point(@x - other.x, @y - other.y) }

// Diagonal neighbors count too.
pub fn Point.is_beside(self, other: Point) -> Bool {
  max((@x - other.x).abs(), (@y - other.y).abs()) == 1
}

// A rectangle of points, which includes its edges.
pub data Bounds { left: Int, top: Int, right: Int, bottom: Int }

pub fn Bounds.around(points: [Point]) -> Bounds {
  require not points.is_empty()

  var bounds = Bounds {
    left: points[0].x,
    top: points[0].y,
    right: points[0].x,
    bottom: points[0].y,
  }

  for point in points {
    (bounds.left, bounds.right) = (min(bounds.left, point.x), max(bounds.right, point.x))
    (bounds.top, bounds.bottom) = (min(bounds.top, point.y), max(bounds.bottom, point.y))
  }

  bounds
}

pub fn Bounds.has(self, point: Point) -> Bool {
  @left <= point.x <= @right and @top <= point.y <= @bottom
}

pub fn Bounds.overlaps(self, other: Bounds) -> Bool {
  @left <= other.right and other.left <= @right and @top <= other.bottom and other.top <= @bottom
}

// Atoms stay in here, so that arithmetic on a point from a file can't overflow. The edge is much
// too far away to reach with the arrow keys.
pub const sheet = Bounds {
  left: -1_000_000_000,
  top: -1_000_000_000,
  right: 1_000_000_000,
  bottom: 1_000_000_000,
}

// A way to turn or mirror a shape, given by what becomes of a step right and a step down.
pub data Orientation { right: Point = Point { x: 1, y: 0 }, down: Point = Point { x: 0, y: 1 } }

pub fn Orientation.apply(self, offset: Point) -> Point {
  Point(offset.x * @right.x + offset.y * @down.x, offset.x * @right.y + offset.y * @down.y)
}

pub fn Orientation.followed_by(self, next: Orientation) -> Orientation {
  Orientation { right: next.apply(@right), down: next.apply(@down) }
}

pub const quarter_turn = Orientation { right: Point(0, 1), down: Point(-1, 0) }
pub const mirror = Orientation { right: Point(-1, 0) }
