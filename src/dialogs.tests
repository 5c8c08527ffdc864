import extra/tui { Frame }
import ./drawings { Order }
import ./editors
import ./elements { Element }
import ./exercises { Exercise }
import ./grid { Point }
import ./hints
import ./readings { cells_of }
import ./samples { chain, points_at, points_in_line, smiles }
import ./sessions { answers_in, frame_after, typed }

fn solving(targets: Drawing, drawn: Str = "") -> App {
  var state = App(smiles(drawn))
  state.start_exercise(Exercise("Homework", targets))
  state
}

test "a second w shows the teacher's drawing, but only straight after the first" {
  var state = solving(smiles("CC=O.N"))
  expect not typed(edit state, "w→w]w").contains("CH₃──CH═══O")

  screen = typed(edit state, "w")
  expect screen.contains("CH₃──CH═══O") and not screen.contains("NH₃")
  expect answers_in(state) == [none, none] and state.editor.drawing() == Drawing()
}

test "any key closes the picture, and does nothing else" {
  var state = solving(smiles("CC=O"), drawn: "N.O")
  before = typed(edit state, "")
  expect typed(edit state, "ww").contains("CH₃──CH═══O")

  key = each("x", "c", "q", "w", "u", "?", " ", "→", "⇒", "⏎", "⎋", "\t", "\x1b[6~", "\x01", "é")
  expect typed(edit state, key) == before and state.editor.tool is :pointer
  expect state.editor.drawing() == smiles("N.O") and state.editor.cursor == Point(0, 0)
  expect not typed(edit state, "w").contains("CH₃──CH═══O")
}

test "a drawing is shown whole, or else said to be too large for the screen" {
  (most, step) = each((15, Point(1, 0)), (11, Point(0, 1)))
  var fitting = solving(chain(points_in_line(most, step)))
  var larger = solving(chain(points_in_line(most + 1, step)))
  screen = typed(edit fitting, "ww")
  expect screen.count("CH₂") == most - 2 and screen.count("CH₃") == 2

  refused = typed(edit larger, "ww")
  expect refused.contains("too large for the screen") and not refused.contains("CH₂")
  expect typed(edit larger, "", size: (100, 30)).count("CH₂") == most - 1
}

test "a drawing as large as the sheet is too large for the screen" {
  var state = solving(chain([Point(0, 0), Point(grid.sheet.right, grid.sheet.bottom)]))
  expect typed(edit state, "ww").contains("too large for the screen")
  expect typed(edit state, "", size: (each(1, 5, 40), each(1, 3, 9))) succeeds
}

test "a student hunts for the pentanes, and gets a hint for the last" {
  var state = App(Drawing())
  started = typed(edit state, "ac5h12⏎")
  expect ["Isomers of C₅H₁₂", "Found 0 of 3", "C₅H₁₂ ○ ○ ○"].all(text => started.contains(text))

  two = typed(edit state, " →→←↑↓↓ ↓← →→→→ ↓←←←← →↓→→ ")
  expect two.contains("Found 2 of 3") and two.contains("C₅H₁₂ ✓#2 ○ ✓#1")
  expect typed(edit state, "w")
    .contains("Missing: C₅H₁₂ with no ring, and a longest carbon chain of 4.")
  expect typed(edit state, "w").contains("CH₃──CH───CH₂──CH₃")
  expect typed(edit state, "x") == two

  expect typed(edit state, "↓←←← →↓↑→→ ").contains("You've found them all!")
  expect typed(edit state, "ww").contains("Nothing is missing.") and state.dialog is none
}

test "a refusal leaves the question open, and the earlier hunt as it was" {
  var state = App(smiles("CCCCC"))
  before = typed(edit state, "aC5H12⏎")
  (formula, reason) = each(
    (each("C5H0", "C(CH3)4", "SiH4", "5C"), "can't be read"),
    (each("C11H24", "C3F8"), "more than 10 atoms besides hydrogen"),
    (each("C5H11", "C5H14", "C2"), "fits no molecule"),
    (each("C9H18", "C10H8"), "more than 250 isomers"),
  )
  expect typed(edit state, "a{formula}⏎").contains(reason) and state.dialog is some(:ask_formula)
  expect typed(edit state, "⎋") == before and before.contains("Found 1 of 3")
}

test "a formula with subscripts can be typed or pasted" {
  var state = App(Drawing())
  formula = each("C₅H₁₂", "\x1b[200~C₅H₁₂\x1b[201~")
  expect typed(edit state, "a{formula}⏎").contains("Found 0 of 3")
  expect typed(edit state, "aC₂H₇⏎").contains("fits no molecule")
  expect typed(edit state, "⎋aC²H⁶⏎").contains("can't be read")
}

test "a formula can be corrected, and a new hunt takes the place of the last" {
  var state = App(Drawing())
  screen = typed(edit state, "aC5H12⏎aC4H11⏎\x7f0⏎")
  expect screen.contains("C₄H₁₀ ○ ○ ")
    and not screen.contains("C₅H₁₂")
    and not screen.contains("Can't")
}

test "with nothing typed, Enter takes the molecule at the cursor, or else ends the hunt" {
  drawn = smiles("C=CCCC.CC=CCC.C=C(C)CC.CC(C)=CC.CC(C)C=C.C1CCCC1")
  var state = App(drawn)
  expect typed(edit state, "aCH4⏎a⏎").contains("Found 6 of 10")
  expect typed(edit state, "w").contains("Missing: C₅H₁₀ with 1 ring of 4 atoms.")
  expect not typed(edit state, "↓a⏎").contains("Isomers of")
  expect typed(edit state, "w").contains("There are no targets")
  expect state.editor.drawing() == drawn and typed(edit state, "u").contains("nothing to undo")
}

test "the question's last line says what Enter will do" {
  var state = App(Drawing())
  expect typed(edit state, "ca").contains("Enter use this molecule's formula  Esc cancel")
  expect typed(edit state, "C").contains("Enter start  Esc cancel")
  expect typed(edit state, "\x7f⏎").contains("You've found them all!")
  expect typed(edit state, "→a").contains("Enter end the hunt  Esc cancel")
  expect typed(edit state, "⏎a").contains("Enter start  Esc cancel")
}

test "the molecule at the cursor may be refused too" {
  var state = App(smiles("CC(C)(C)(C)C"))
  expect typed(edit state, "a⏎").contains("fits no molecule")
}

test "a finishes the edit that's showing" {
  var state = App(Drawing())
  expect typed(edit state, "r3a⏎").contains("C₃H₆ ○ ✓#1")
}

test "a hunt can't be started in an exercise" {
  var state = solving(smiles("CCO"))
  expect typed(edit state, "a").contains("A hunt can't be started in an exercise.")
  expect typed(edit state, "⏎").contains("Found 0 of 1")
}

test "a long hunt scrolls to its last target, and the next hunt starts at its top" {
  var state = App(Drawing())
  expect typed(edit state, "aC7H12⏎").contains("C₇H₁₂ ○")

  last = (state.checklist else panic("it has started")).exercise.targets[221].drawing
  var found = App(last)
  expect not typed(edit found, "a⏎").contains("✓")
  expect typed(edit found, "]".repeat(20)).contains("✓#1")
  expect typed(edit found, "]".repeat(20) + "aC6H6⏎").contains("C₆H₆ ○")
}

test "a hint's picture is a skeleton in the skeletal view, and k only closes it" {
  var state = App(Drawing())
  expect typed(edit state, "kaC5H12⏎ww").contains("●────●────●────●────●")
  expect not typed(edit state, "k").contains("●") and state.view == :skeletal

  screen = typed(edit state, " →→→→")
  expect screen.contains("Found 1 of 3") and screen.contains("●────●────●────●────●")
}

test "a skeletal picture's diagonals reach their dots, as they do on the pad" {
  var state = solving(chain([Point(0, 0), Point(1, 1)]))
  screen = typed(edit state, "kww")
  expect screen.contains("●⣀") and screen.contains("⠉●")
}

test "a skeletal picture's bond touches no dot that it passes" {
  ring = chain(points_at([(1, 2), (0, 2), (0, 1), (1, 1), (1, 0), (0, 0), (1, 2)]))
  var state = solving(ring)
  screen = typed(edit state, "kww")
  (dots, specks) = (readings.dots_on(screen), readings.specks_on(screen))
  expect dots.size == 6 and readings.can_follow(specks, dots[0], dots[5], stride: 0.75)
  expect dots[1..5].all(dot => specks.all(speck => readings.distance(speck, dot) > 0.35))
}

test "a k that's typed into a question doesn't change the view" {
  var state = App(smiles("CC"))
  expect typed(edit state, each("ak⎋", "Pk⎋", "?k⎋")).contains("CH₃──CH₃")
}

test "the help shows every key at 80 by 24" {
  var state = App(Drawing())
  expect typed(edit state, "").contains("a hunt  w hint")
    and typed(edit state, "").contains("q quit")

  screen = typed(edit state, "?")
  expect keys.help.all(((_, meaning)) => screen.contains(meaning)) and screen.contains("Br 1")
  expect screen.contains("k                Switch between")
}

// Returns the cells of the picture in the box, from its first row and column of points.
fn picture_on(screen: Frame) -> List<List<Char>> {
  (text, cells) = (screen.text(), cells_of(screen))
  lines = text.lines()
  top = lines.find_where(line => line.contains("╭ Draw this")) else panic("there's no box: {text}")
  left = lines[top].cut_text("╭ Draw this").0.char_count()
  width = cells[top][left..].find('╮') else panic("the box is cut off")
  rows = cells[top + 2..]
  height = rows.find_where(row => row[left] == '╰') else panic("the box is cut off")
  inside = rows[..height].map(row => copy row[left + 1..left + width])
  margin = inside[0].find_where(char => char != ' ') else panic("the box is empty")
  inside.map(row => copy row[margin..])
}

fn text_at(picture: [List<Char>], column: Int, row: Int, count: Int) -> Text {
  List.filled_by(count, at => "{(picture.get(row) else []).get(column + at) else ' '}").join("")
}

// Reads the picture as a student would, and copies it so that it starts in row `top`. It can follow
// only the bonds between points that are side by side.
fn copy_picture(picture: [List<Char>], edit sheet: Drawing, top: Int) {
  for y in 0..=picture.size / 2 {
    for x in 0..15 {
      (column, row) = (5 * x, 2 * y)
      (across, down) = (text_at(picture, column + 4, row, 1), text_at(picture, column, row + 1, 2))
      slant = text_at(picture, column + 2, row + 1, 3)
      for (from, to, lines) in [
        ((0, 0), (1, 0), 1 + (["─", "═", "≡"].find(across) else -1)),
        ((0, 0), (0, 1), 1 + (["│ ", "║ ", "║│"].find(down) else -1)),
        ((0, 0), (1, 1), slant.count("\u{2572}") + slant.count("╳")),
        ((0, 1), (1, 0), slant.count("\u{2571}") + slant.count("╳")),
      ] {
        order = Order.all.first_where(order => order.lines == lines) else continue
        sheet.join(Point(x + from.0, top + y + from.1), Point(x + to.0, top + y + to.1), order)
      }

      label = text_at(picture, column, row, 4)
      named = Element.all.filter(element => element != :hydrogen and label.contains(element.symbol))
      if named.max_by(element => element.symbol.size) is some(element) {
        sheet.place(Point(x, top + y), element)
      }
    }
  }
}

test "copying each picture off the screen finds the target that was described, and no other" {
  set_time_limit(120s)
  (formula, count) = each(("C10H22", 75), ("C4H6", 9), ("C3H6O", 9), ("C3H6Cl2", 4), ("C4H11N", 8))
  var state = App(Drawing()), sheet = Drawing()
  _ = typed(edit state, "a{formula}⏎")
  for found in 1..=count {
    copy_picture(picture_on(frame_after(edit state, "ww")), edit sheet, top: 12 * found)
    hint: Text = state.notice
    state.editor = editors.Editor(sheet)
    _ = typed(edit state, "⎋→")
    expect hint == hints.description(state.editor.survey.molecules[found - 1])
    expect answers_in(state).count(answer => answer is not none) == found
    expect answers_in(state)[found - 1]?.index == found - 1
  }

  screen = typed(edit state, "")
  expect screen.contains("You've found them all!")
    and screen.contains("{count} drawn, {count} different")
}

test "at 80 by 24, decane is shown in one row" {
  var state = App(Drawing())
  expect typed(edit state, "aC10H22⏎ww").contains("CH₃──{"CH₂──".repeat(8)}CH₃")
}

const edits: List<Text> = [
  "→", "↓", "←", " ", "c", "o", "2", "r", "3", "g", "x", "u", "U", "⏎", "⎋",
]

const aids: List<Text> = ["w]", "ww]", "aC3H6⏎", "aC2H6O⏎", "a⏎⎋", "aC2⏎⎋"]

type Steps = List<(u8, u8?)> where it.size <= 16

// Enter finishes an edit or lifts the pen, just as a and w do.
test "hunts and hints leave the sketch and its undo steps as they'd be without them" (
  steps: Steps,
) {
  var aided = App(smiles("CCO")), unaided = App(smiles("CCO"))
  for (key, aid) in steps {
    _ = typed(edit aided, edits[key % edits.size] + (aid.map(at => aids[at % aids.size]) else ""))
    _ = typed(edit unaided, edits[key % edits.size] + if aid is none { "" } else { "⏎" })
    expect aided.editor == unaided.editor
  }
}
