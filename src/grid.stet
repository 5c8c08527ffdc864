// Atoms sit on the points of a square grid, in which x grows to the right and y grows downward.

pub data Point { x: Int, y: Int }

pub Point is Ordered

pub fn Point.new(x: Int, y: Int) -> Point { Point { x, y } }

pub fn Point.plus(self, step: Point) -> Point { Point(@x + step.x, @y + step.y) }

pub fn Point.minus(self, other: Point) -> Point { Point(@x - other.x, @y - other.y) }
