import extra/tui { Frame }
import ./drawings { Drawing }
import ./exercises { Answer, Exercise }
import ./grid
import ./printouts
import ./readings { cells_of, distance, dots_on, figures_on, has_specks, specks_on }
import ./samples { keys_for_double, keys_for_meta, keys_for_single, smiles, to_empty_spot }
import ./sessions { answers_in, frame_after, typed }

fn screen_after(script: Str, start: Str = "") -> Text {
  var state = App(smiles(start))
  typed(edit state, script)
}

test "an empty pad says how to begin" {
  expect screen_after("").contains("Press Space") and screen_after("").contains("q quit")
}

test "a bent pentane is the same as a straight one, and a branched one is an isomer" {
  screen = screen_after(" →→→→ ↓←←←← →↓→→ ↓←←← →↓↑→→ ")
  expect screen.contains("CH₃──CH₂──CH₂──CH₂──CH₃")
  expect screen.contains("#2 C₅H₁₂ same as #1") and screen.contains("#3 C₅H₁₂ isomer of #1")
  expect screen.contains("3 drawn, 2 different")
}

test "a benzene ring that's alternated the other way is a resonance form" {
  script = [keys_for_single, keys_for_double, keys_for_double, keys_for_meta].join(to_empty_spot)
  var state = App(Drawing())
  screen = typed(edit state, script)
  page = printouts.page("Sheet", state.editor.survey.molecules, :usual)
  for index, note in ["", "resonance of #1", "same as #2", "isomer of #1"] {
    expect screen.contains("#{index + 1} C₈H₁₀ {note} ")
    expect page.contains("<b>#{index + 1} C₈H₁₀</b> {note}<")
  }

  expect screen.contains("4 drawn, 2 different")
}

test "a note that's too long for the list keeps its whole number" {
  forms = "{samples.ortho_single}(CCNCl).{samples.ortho_double}(CCNCl)"
  screen = screen_after("", start: "O.".repeat(11) + forms)
  expect screen.contains("#13 C₁₀H₁₄ClN resonance of") and screen.contains("│#12  ")
}

test "digits draw bonds, and letters place atoms" {
  expect screen_after("l1→2→1→3→n").contains("Cl───CH═══CH───C≡≡≡≡N")
  expect screen_after("0→⏎", start: "CO").contains("CH₄  H₂O")
  expect screen_after("2→⎋", start: "CO").contains("CH₃──OH")
}

test "Shift and an arrow draw one bond" { expect screen_after("\x1b[1;2C→").contains("#1 C₂H₆") }

const delete = "\x1b[3~"
const backspace = "\x7f"

test "Delete and Backspace erase an atom, X erases a molecule, and u brings them back" {
  var state = App(Drawing())
  expect typed(edit state, " →→o {delete}").contains("#1 C₂H₆ ")
  expect typed(edit state, "←{backspace}").contains("#1 CH₄ ")
  expect typed(edit state, "uu").contains("#1 C₂H₆O ")
  expect typed(edit state, "X").contains("0 drawn")
  expect typed(edit state, "U").contains("There's nothing to redo.")
}

test "a key that erases or undoes drops only the bond that's unfinished" {
  screen = screen_after(" → 2→" + each("x", "X", "u", backspace, delete))
  expect screen.contains("CH₃──CH₃") and screen.contains("#1 C₂H₆ ") and screen.contains("1 drawn")
}

test "Space, g or G finishes a bond, and does no more" {
  screen = screen_after("2→{each(" ", "g", "G")}→")
  expect screen.contains("CH₂══CH₂  +") and screen.contains("#1 C₂H₄ ")
}

test "r opens the palette, and a ring can be chosen, turned and stamped" {
  expect screen_after("r").contains("5 cyclopentane") and screen_after("r").contains("#1 C₆H₁₂")
  expect screen_after("r3⎋").contains("0 drawn")
  expect screen_after("r3⏎").contains("CH₂───────CH₂") and not screen_after("r3t⏎").contains("─CH₂")

  phenol = screen_after("o1→rb⏎")
  expect phenol.contains("#1 C₆H₆O") and not phenol.contains("Rings")
}

test "benzene stamped between two others makes anthracene, and one undo takes it back" {
  var state = App(Drawing())
  _ = typed(edit state, "rb⏎→→→→rb⏎")
  two_rings: Drawing = state.editor.drawing()
  expect typed(edit state, "←←rb").contains("#1 C₁₄H₁₀")

  previewed: Drawing = state.editor.shown.value
  expect typed(edit state, "⏎").contains("#1 C₁₄H₁₀") and state.editor.drawing() == previewed
  _ = typed(edit state, "u")
  expect state.editor.drawing() == two_rings
}

test "benzene stamped across two facing C=O groups makes quinone, but one leaves a CH₂" {
  expect screen_after("2↑o↓↓↓↓2↓o↑↑↑←rb⏎").contains("#1 C₆H₄O₂")
  expect screen_after("2↑o↓↓←rb⏎").contains("#1 C₆H₆O ")
}

test "the pad scrolls to show all of a ring at its edge" {
  expect screen_after("→↓".repeat(20) + "r8").count("CH₂") == 8
}

test "every element has a key" {
  var state = App(Drawing())
  _ = typed(edit state, "c→h→n→o→s→p→f→l→b→i")
  expect state.editor.drawing() == smiles("C.H.N.O.S.P.F.Cl.Br.I")
}

test "an overloaded atom is marked, and still reported when it's out of sight" {
  screen = screen_after("→f", start: "CCC")
  expect screen.contains("CH₃──F!───CH₃") and screen.contains("has 2 bonds, but can have only 1.")

  far_away = screen_after("→".repeat(30), start: "CFC")
  expect not far_away.contains("F!") and far_away.contains("Too many bonds on 1 atom")
  expect not screen_after("→fu", start: "CCC").contains("many bonds")
}

test "a molecule with too many bonds is flagged in the list and in its caption" {
  var state = App(Drawing())
  lines = typed(edit state, "3→⏎2→⏎").lines()
  expect lines[1].contains("#1 C₃H₃ ") and lines[2].contains("! too many bonds")

  page = printouts.page("Sheet", state.editor.survey.molecules, :usual)
  expect page.contains("(! too many bonds)</figcaption>")
}

test "m numbers the atoms that match, and keeps their marks" {
  expect screen_after("m", start: "CCO.OCC").contains("C1───C2───O3   O3───C2───C1")
  expect screen_after("m", start: "CFO.OFC").contains("C1───F!2──O3   O3───F!2──C1")
}

test "the atom at the cursor and its match are underlined" {
  var state = App(smiles("OCC.CCO"))
  runs = frame_after(edit state, "").runs().flat_map(row => row.filter(run => run.style.underline))
  expect runs.map(run => run.text) == ["HO", "OH"]
}

test "k shows a skeleton, with the same formula and status line, and then the usual view" {
  var state = App(Drawing())
  usual = typed(edit state, " →→o ←")
  expect usual.contains("CH₃──CH₂──OH")

  skeletal = typed(edit state, "k")
  expect skeletal.contains("●────●────OH") and skeletal.contains("#1 C₂H₆O")
  expect skeletal.contains("This carbon has 2 bonds and 2 implied hydrogens.")
  expect typed(edit state, "k") == usual
}

test "a carbon is a dot only while it has a bond, even to a drawn hydrogen" {
  expect screen_after(each("kc", "kc3→nx")).count("CH₄") == 2  // on the pad, and in the list
  expect screen_after("kc3→n").contains("●≡≡≡≡N")
  expect screen_after("k1→h").contains("●────H") and screen_after("k1→h").contains("#1 CH₄")
}

test "k lets an unfinished edit go on, and isn't a step to undo" {
  var state = App(Drawing())
  expect typed(edit state, "2→k→⏎").contains("●═════════●")
  expect typed(edit state, "u").contains("0 drawn")

  ring = typed(edit state, "rb")
  expect ring.count("●") == 6 and ring.contains("#1 C₆H₆") and state.editor.drawing() == Drawing()
}

test "k leaves the pen down" { expect screen_after(" →k→").contains("●────●────●") }

test "a carbon with too many bonds keeps its mark in a skeleton" {
  expect screen_after("k", start: "C#C=C").contains("●≡≡≡≡C!═══●")

  var state = App(Drawing())
  screen = frame_after(edit state, "k3→⏎2→⏎")
  marks = screen.runs().flat_map(row => row.filter(run => run.text == "C!"))
  expect screen.text().contains("●≡≡≡≡C!═══●") and marks.map(run => run.style.background) == [:red]
}

test "m numbers the same atoms in a skeleton, and leaves the other dots" {
  expect screen_after("km", start: "CCO.OCC.CC").contains("C1───C2───O3   O3───C2───C1   ●────●")
  expect screen_after("kmm", start: "CCO.OCC").contains("●────●────OH   HO───●────●")
}

test "a long number on the atom to its left doesn't hide a dot" {
  duplicate = "{"C".repeat(99)}=Cl"
  var drawing = smiles("{duplicate}.{duplicate}.CC")

  // The second chlorine is drawn again, so that it comes after the dot beside it.
  chlorine = grid.Point(199, 0)
  drawing.erase(chlorine)
  drawing.place(chlorine, :chlorine)
  drawing.join(grid.Point(198, 0), chlorine, :double)

  var state = App(drawing)
  expect typed(edit state, "km\t\t").contains("●────●")
}

test "the cursor and the underlining of matches show on a dot" {
  var state = App(smiles("CCO.OCC"))
  dots = frame_after(edit state, "k").runs().flat_map(row => row.filter(run => run.text == "●"))
  expect dots.map(run => run.style.reverse) == [true, false, false, false]
  expect dots.map(run => run.style.underline) == [true, false, false, true]
}

test "the list follows the cursor to a molecule that's far down it" {
  expect screen_after("c↓".repeat(40) + "o").contains("#41 H₂O")
}

test "Tab and Page Down take the cursor to another molecule" {
  expect screen_after(each("\t", "\x1b[6~"), start: "CC.O").contains("This oxygen")
}

test "a refusal is shown until the next key" {
  expect screen_after("x").contains("There's no atom here.")
  expect not screen_after("x→").contains("There's no atom here.")
}

fn exercise_after(script: Str, targets: Str) -> Text {
  var state = App(Drawing())
  state.start_exercise(Exercise("Homework", smiles(targets)))
  typed(edit state, script)
}

test "targets are ticked off as they're drawn, and no longer once they're changed" {
  expect exercise_after("", "CCO.COC").contains("C₂H₆O ○ ○")
  expect exercise_after(" →o→", "CCO.COC").contains("C₂H₆O ○ ✓#1")
  expect exercise_after(" →o→ ↓ →o→", "CCO.COC").contains("Found 1 of 2")
  expect exercise_after(" →o→ ↓ →→o", "CCO.COC").contains("You've found them all!")
  expect exercise_after(" →o→→", "CCO.COC").contains("Found 0 of 2")
}

test "a resonance form answers a target, until an exact drawing does" {
  near = exercise_after(keys_for_double, samples.ortho_single)
  expect near.contains("C₈H₁₀ ≈#1") and near.contains("You've found them all!")

  both = keys_for_double + to_empty_spot + keys_for_single
  expect exercise_after(both, samples.ortho_single).contains("C₈H₁₀ ✓#2")
}

test "a resonance form gets no ✓ while an unfinished bond hides its number" {
  screen = exercise_after(keys_for_double + to_empty_spot + "1→", samples.ortho_single)
  expect screen.contains("C₈H₁₀ ≈ ") and not screen.contains("✓")
}

test "a bond or a ring counts only once it's finished" {
  expect exercise_after("2→", "C=C").contains("Found 0 of 1")
  expect exercise_after("r3⎋", "C1CC1").contains("Found 0 of 1")
  expect exercise_after("r3⏎", "C1CC1").contains("You've found them all!")
}

test "a bond that's finished by opening the ring palette counts at once" {
  var state = App(smiles("C"))
  state.start_exercise(Exercise("Homework", smiles("C.C=C")))
  _ = typed(edit state, "2→r")
  expect answers_in(state) == [none, Answer { index: 0, strictness: :exact }]
}

test "a tick never names the wrong molecule while an unfinished bond renumbers them" {
  expect exercise_after("c→c→o→n←←←", "O").contains("H₂O ✓#3")

  joining = exercise_after("c→c→o→n←←←1→", "O")
  expect joining.contains("#3 H₃N") and joining.contains("H₂O ✓") and not joining.contains("✓#3")
}

test "a long list of targets scrolls" {
  targets = "C.N.O.S.P.F.Cl.Br.I.CC"
  expect not exercise_after("", targets).contains("C₂H₆")
  expect exercise_after(each("]]]", "c]]]"), targets).contains("C₂H₆ ○")
}

test "w describes the first missing target, until any form of it is drawn" {
  targets = "C1=CC=C2C=CC=CC2=C1.O"
  expect exercise_after("w", targets)
    .contains("Missing: C₁₀H₈ with 2 rings, the smallest of 6 atoms.")

  naphthalene = each("rb⏎→→rb⏎", "→→rb⏎←←rb⏎", "rb⏎→→rb")
  expect exercise_after("{naphthalene}w", targets).contains("Missing: H₂O with no ring.")
}

test "w goes by the panel's order, in which isomers share a row" {
  screen = exercise_after(" →→ow", "CCO.N.COC")
  expect screen.contains("C₂H₆O ✓#1 ○")
  expect screen.contains("Missing: C₂H₆O with no ring, and a longest carbon chain of 1.")
}

test "w finishes the edit that's showing, and says if there's nothing to hint at" {
  expect exercise_after("2→w", "C=C").contains("Nothing is missing.")

  screen = screen_after("rbw⎋w")
  expect screen.contains("There are no targets") and screen.contains("#1 C₆H₆")
}

test "a diagonal has specks where it has to reach a skeleton's dot, and strokes elsewhere" {
  expect screen_after("k1→↓⏎").contains("●⣀") and screen_after("k1→↓⏎").contains("⠉●")
  expect has_specks(screen_after(each("ko1→↓⏎", "k1→↓o")))

  labeled = screen_after(each("1→↓⏎", "ko1→↓o", "km1→↓⏎→1→↓⏎"))
  expect labeled.contains("\u{2572}") and not has_specks(labeled)
}

test "two rings that are closed on one chain curve to opposite sides" {
  screen = screen_after(" →→→→→ 1←←←←←⏎→1→→→⏎")
  lines = screen.lines()
  chain =
    lines.find_where(line => line.contains("CH₂──CH───CH₂──CH₂──CH───CH₂")) else panic("it's shown")
  expect screen.contains("#1 C₆H₁₀") and lines[chain - 1].contains(" #1 ")
  expect has_specks(lines[chain - 1]) and has_specks(lines[chain + 1])
}

// Each of these skeletons has one bond that isn't made of lines, from its first dot to its last.
const rings_closed_across_a_chain: List<(Text, Text, Size)> = [
  (" ↓↓←←↓↓ 1→→↑↑↑↑⏎k", "C₇H₁₄", 7),
  (" ←↑→↑← 1→↓↓⏎k", "C₆H₁₂", 6),
  (" ←↑→↑← 2→↓↓⏎k", "C₆H₁₀", 6),
]

test "on the pad, a bond that closes a ring across its chain touches no dot on the way" {
  (script, formula, carbons) = each(rings_closed_across_a_chain)
  screen = screen_after(script.replace("⏎", each("⏎", "")))
  (dots, specks) = (dots_on(screen), specks_on(screen))
  expect screen.contains("#1 {formula} ") and dots.size == carbons
  expect dots[1..carbons - 1].all(dot => specks.all(speck => distance(speck, dot) > 0.35))

  // It has a gap of one row where it crosses another bond.
  expect readings.can_follow(specks, dots[0], dots[carbons - 1], stride: 0.75)
}

test "on the page, a bond that closes a ring across its chain touches no dot on the way" {
  (script, _, carbons) = each(rings_closed_across_a_chain)
  var state = App(Drawing())
  _ = typed(edit state, script)
  figure = figures_on(printouts.page("Sheet", state.editor.survey.molecules, :skeletal))[0]
  expect figure.dots.size == carbons and figure.keeps_clear_of_dots()
}

// Returns the pad's rows, from the one above its second row of points.
fn pad_rows(screen: Frame) -> List<Text> {
  cells_of(screen)[3..19].map(row => "{row[1..49].map(char => "{char}").join("").trim_end()}")
}

test "a bond that winds past a dot takes a known path, on the pad and on the page" {
  var state = App(Drawing())
  expect pad_rows(frame_after(edit state, " ↓↓←←↓↓ 1→→↑↑↑↑⏎k"))[1..10] == [
    " ·    ·    ·   ⣀●    ·    ·    ·    ·    ·",
    "              ⡞⠁│",
    " ·    ·    ·  ⡇ ●    ·    ·    ·    ·    ·",
    "              ⡇ │",
    " ·    ●────●────●    ·    ·    ·    ·    ·",
    "      │     ⢀⡼",
    " ·    ●   ⢀⠔⠉   ·    ·    ·    ·    ·    ·",
    "      │⢀⡠⠊⠁",
    " ·    ●⠃   ·    ·    ·    ·    ·    ·    ·",
  ]

  path = "M 42.0 274.0 Q 78.3 237.7 114.6 201.4 Q 129.0 187.0 129.0 166.7 Q 129.0 129.0 129.0 91.3"
    + " Q 129.0 71.0 143.4 56.6 Q 150.7 49.3 158.0 42.0"
  expect printouts.page("Sheet", state.editor.survey.molecules, :skeletal).contains("'{path}'")
}

test "a molecule's number doesn't hide a line of its neighbor's triple bond" {
  var state = App(Drawing())
  before = pad_rows(frame_after(edit state, "3→↓n" + "→o".repeat(8) + "←".repeat(9)))
  after = pad_rows(frame_after(edit state, "o"))
  expect after[2].contains("\u{2572}".repeat(3)) and after[..3] == before[..3]
  expect after[3].starts_with(" ·    H₂O  N") and after[4] == "      #10"
}

test "a molecule's number of three digits doesn't hide its neighbor's single bond" {
  var state = App(Drawing())
  rows = pad_rows(
    frame_after(edit state, each("", "k") + "1→↓n" + "→o".repeat(98) + "←".repeat(99) + "o")
  )
  expect rows[2].contains("\u{2572}") or has_specks(rows[2])
  expect not rows[2].contains("#100") and rows[4] == "      #100"
}

test "g bends a molecule and G moves it" {
  expect screen_after("g←⏎", start: "CO").contains("CH₃───────OH")
  expect screen_after("GT⏎", start: "CO").contains("HO───CH₃")
}

const all_keys: List<Char> = "←→↑↓←→↑↓⏎⏎⎋\t chofs01235brtTgGxXuUmk".char_list()

fn script_of(choices: [u8]) -> Text {
  choices.map(choice => "{all_keys[choice % all_keys.size]}").join("")
}

type Choices = List<u8> where it.size <= 60

test "whatever is typed, each overloaded atom in sight is marked, and no other" (choices: Choices) {
  var state = App(smiles("CC(=O)C=N"))
  cells = cells_of(frame_after(edit state, each("", "k") + script_of(choices)))
  picture = pictures.Picture(80 - sidebar_width - 2, 19, state.corner)
  bonds = state.editor.shown.bonds()
  for point, atom in state.editor.shown.atoms {
    if not picture.window.has(point) { continue }
    count = bonds.sum(bond => if [bond.from, bond.to].has(point) { bond.order.lines } else { 0 })
    (column, row) = picture.cell_of(point)
    after_symbol = cells[1 + row][1 + column + atom.element.symbol.size]
    expect (after_symbol == '!') == (count > atom.element.max_bonds)
  }
}

test "whatever is typed, each carbon in sight is a dot or a C, and no other point is a dot" (
  choices: Choices,
) {
  var state = App(smiles("CCC=C=C"))
  screen = frame_after(edit state, "k" + script_of(choices))
  cells = cells_of(screen)
  picture = pictures.Picture(80 - sidebar_width - 2, 19, state.corner)
  var dots = 0
  for point, atom in state.editor.shown.atoms {
    if atom.element != :carbon or not picture.window.has(point) { continue }
    is_numbered = state.shows_match_numbers and state.editor.survey.roles.has(point)
    is_dot = state.view == :skeletal and 1 <= atom.bond_count() <= 4 and not is_numbered
    (column, row) = picture.cell_of(point)
    expect cells[1 + row][1 + column] == if is_dot { '●' } else { 'C' }
    if is_dot { dots += 1 }
  }

  expect screen.text().count("●") == dots
}

// Returns the list of molecules and the targets, which are to the right of the pad.
fn sidebar_of(screen: Frame) -> List<List<Char>> {
  cells_of(screen)[..20].map(row => copy row.last_items(sidebar_width))
}

test "whatever is typed, k changes no drawing, undo step, formula or tick" (
  before: Choices,
  after: Choices,
) {
  var switched = App(smiles("CCO"))
  switched.start_exercise(Exercise("Homework", smiles("CCO.CC.C")))
  var unswitched = copy switched
  one = frame_after(edit switched, script_of(before) + "k" + script_of(after) + "→")
  other = frame_after(edit unswitched, script_of(before) + script_of(after) + "→")
  expect switched.view != unswitched.view
  expect switched.editor == unswitched.editor and answers_in(switched) == answers_in(unswitched)
  expect sidebar_of(one) == sidebar_of(other)
}

test "whatever is typed, q quits with the drawing that was showing" (choices: Choices) {
  var state = App(smiles("CC(=O)C=N"))
  _ = typed(edit state, script_of(choices) + each("", "2↓", "0→", "rb", "g↓", "GT"))
  showing: Drawing = state.editor.shown.value

  (_, has_quit) = sessions.outcome_of(edit state, "q")
  expect has_quit and state.editor.drawing() == showing
}

test "whatever is typed can be undone and redone" (choices: Choices) {
  var state = App(smiles("CCO"))
  _ = typed(edit state, script_of(choices))
  drawn: Drawing = state.editor.drawing()

  var steps = 0
  loop {
    state.editor.undo() catch _ { break }
    steps += 1
  }

  expect state.editor.drawing() == smiles("CCO")
  for _ in 0..steps { state.editor.redo() }
  expect state.editor.drawing() == drawn
}

test "a screen of any size can be drawn" {
  var state = App(smiles("C1CFC1"))
  expect typed(edit state, "→r", (each(1, 2, 31, 38, 300), each(1, 4, 7, 90))) succeeds
}
