import random
import ./app { App }
import ./drawings { Drawing, Order }
import ./elements { Element }
import ./grid { Bounds }
import ./labels { View }
import ./pad { paint, paint_alone }
import ./readings { cells_of }
import ./surveys { Survey }

const window = Bounds { left: 0, top: 0, right: 6, bottom: 5 }

// So many waters are drawn first, out of sight, that the next molecule gets this number.
fn numbered_from(first: Int) -> Drawing {
  var drawing = Drawing()
  for x in 1..first { drawing.place(Point(x, -9), :oxygen) }
  drawing
}

fn painted(drawing: Drawing, view: View, cursor: Point = Point(0, -9)) -> (Frame, Survey) {
  var state = App(drawing)
  state.editor.move_by(cursor.minus(state.editor.cursor))
  (state.corner, state.view) = (Point(window.left, window.top), view)
  (columns, rows) = pictures.cells_needed(window)
  (paint(state, columns, rows), state.editor.survey.value)
}

// Returns the cell that each number starts in, and leaves its cells blank.
fn take_numbers(edit cells: List<List<Char>>) -> Map<Int, Cell> {
  var numbers = Map<Int, Cell>()
  for row in 0..cells.size {
    while cells[row].find('#') is some(column) {
      var number = 0, at = column + 1
      cells[row][column] = ' '
      while cells[row].get(at) is some(char) and char.to_digit(10) is some(digit) {
        (number, cells[row][at]) = (10 * number + Int(digit), ' ')
        at += 1
      }

      expect not numbers.has(number)
      numbers[number] = (column, row)
    }
  }

  numbers
}

fn is_empty(char: Char) -> Bool { char is ' ' | '·' }

// Small molecules are strewn over the window and just past its edges, with bonds at any slope.
fn strewn(seed: u32, count: Int, first: Int) -> Drawing {
  var rng = random.new(seed), drawing = numbered_from(first)
  for _ in 0..count {
    from = Point(rng.below(9) - 1, rng.below(8) - 1)
    to = from.plus(Point(rng.below(5) - 2, rng.below(3) - 1))
    drawing.place(from, Element.all[rng.below(Element.all.size)])
    if from != to and rng.below(2) == 0 { drawing.join(from, to, Order.all[rng.below(3)]) }
  }

  drawing
}

type Count = Int where 0 <= it <= 40

test "numbers hide nothing, and each is whole, beside its molecule, and moved only if it has to be" (
  seed: u32,
  count: Count,
) {
  (drawing, view) = (strewn(seed, count, first: each(1, 98)), each(View.all))
  (frame, survey) = painted(drawing, view)
  var cells = cells_of(frame)
  numbers = take_numbers(edit cells)

  // A hint's picture has the same bonds and labels, with no numbers.
  bare = cells_of(paint_alone(drawing, window, view))
  for row, line in bare {
    for column, char in line {
      expect cells[row][column] == char or (is_empty(char) and cells[row][column] == ' ')
    }
  }

  picture = Picture(frame.columns, frame.rows, Point(window.left, window.top))
  expect numbers.all((number, _) => 1 <= number <= survey.molecules.size)
  for index, molecule in survey.molecules {
    (points, width) = (molecule.drawing.atoms.keys(), "#{index + 1}".size)
    if numbers.get(index + 1) is some((left, row)) {
      expect points.map(point => picture.cell_of(point)).any(((column, level)) => {
        (row - level).abs() <= 1 and column - 1 - width <= left <= column + 4
      })
    }

    top = points.min_by(point => (point.y, point.x)) else panic("it has an atom")
    (column, row) = picture.cell_of(top)
    if window.has(top) and bare[row - 1][column..column + width].all(is_empty) {
      expect numbers.get(index + 1) == (column, row - 1)
    }
  }
}

test "a number that's wider than a step isn't cut short by the next one, or by the pad's edge" {
  set_time_limit(120s)
  var drawing = numbered_from(10_000)
  for x in [0, 1, 6] { drawing.place(Point(x, 1), :oxygen) }
  var cells = cells_of(painted(drawing, :usual).0)
  expect take_numbers(edit cells).keys().sorted() == [10_000, 10_001, 10_002]
}

test "a number with no room above or below goes to one side, or else is left off" {
  var drawing = numbered_from(10)
  drawing.place(Point(2, 2), :oxygen)
  drawing.join(Point(2, 1), Point(3, 2), :triple)
  drawing.place(Point(2, 3), :oxygen)
  expect painted(drawing, :usual).0.text().contains("#10 H₂O")

  drawing.place(Point(1, 2), :oxygen)
  var cells = cells_of(painted(drawing, :usual).0)
  expect take_numbers(edit cells).keys().sorted() == [11, 12, 13]
}
