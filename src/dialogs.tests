// A Session runs the view and its dialogs with no terminal.
import ./drawings { Order }
import ./exercises { Exercise }
import ./grid { Point }
import ./samples { keystrokes, smiles }
import ./view

fn typed(edit state: App, script: Str, size: (Int, Int) = (80, 24)) -> Text {
  var session = ui.Session.new(size)
  session.send_keys(keystrokes(script), uses_alt: false)
  frame = session.render((edit provider) => with ui.View = edit provider {
    view.show(edit state)
    show(edit state, "sketch.json")
  })

  expect not session.has_quit()
  frame.text()
}

fn solving(targets: Drawing, drawn: Str = "") -> App {
  var state = App(smiles(drawn))
  state.start_exercise(Exercise("Homework", targets))
  state
}

test "a second w shows the teacher's drawing, but only straight after the first" {
  var state = solving(smiles("CC=O.N"))
  expect not typed(edit state, "w→w]w").contains("CH₃──CH═══O")

  screen = typed(edit state, "w")
  expect screen.contains("CH₃──CH═══O") and not screen.contains("NH₃")
  expect state.answers == [none, none] and state.editor.drawing() == Drawing()
}

test "any key closes the picture, and does nothing else" {
  var state = solving(smiles("CC=O"), drawn: "N.O")
  before = typed(edit state, "")
  expect typed(edit state, "ww").contains("CH₃──CH═══O")

  key = each("x", "c", "q", "w", "u", "?", " ", "→", "⇒", "⏎", "⎋", "\t", "\x1b[6~", "\x01", "é")
  expect typed(edit state, key) == before and state.editor.tool is :pointer
  expect state.editor.drawing() == smiles("N.O") and state.editor.cursor == Point(0, 0)
  expect not typed(edit state, "w").contains("CH₃──CH═══O")
}

fn chain(atoms: Int, step: Point) -> Drawing {
  var drawing = Drawing()
  for at in 1..atoms {
    drawing.join(
      Point((at - 1) * step.x, (at - 1) * step.y),
      Point(at * step.x, at * step.y),
      :single,
    )
  }

  drawing
}

test "a drawing is shown whole, or else said to be too large for the screen" {
  (most, step) = each((15, Point(1, 0)), (11, Point(0, 1)))
  var fitting = solving(chain(most, step)), larger = solving(chain(most + 1, step))
  screen = typed(edit fitting, "ww")
  expect screen.count("CH₂") == most - 2 and screen.count("CH₃") == 2

  refused = typed(edit larger, "ww")
  expect refused.contains("too large for the screen") and not refused.contains("CH₂")
  expect typed(edit larger, "", size: (100, 30)).count("CH₂") == most - 1
}

test "a drawing as large as the sheet is too large for the screen" {
  var state = solving(chain(2, Point(grid.sheet.right, grid.sheet.bottom)))
  expect typed(edit state, "ww").contains("too large for the screen")
  expect typed(edit state, "", size: (each(1, 5, 40), each(1, 3, 9))) succeeds
}

fn dots_in(screen: Str) -> List<Char> {
  screen.char_list().filter(char => char is '\u{2801}'..='\u{28ff}')
}

test "a teacher's curves aren't cut off at the picture's edge" {
  order = each(Order.all)
  for bicycle in samples.bicycles() {
    drawing = bicycle.drawing(order)
    roomy = pad.paint_alone(drawing, grid.Bounds { left: -3, top: -9, right: 9, bottom: 9 })
    tight = pad.paint_alone(drawing, pictures.window_around(drawing))
    expect dots_in(tight.text()).size == dots_in(roomy.text()).size
  }
}
