// The screen: the pad, the list of molecules beside it, a status line and reminders of the keys.
import extra/term_ui as ui
import extra/tui { Run, Style }
import ./app { App }
import ./checklists { Checklist }
import ./editors { Editor }
import ./keys
import ./pad
import ./pairings { Strictness }
import ./pictures { warning }
import ./rings { Ring }
import ./surveys { Molecule }

const sidebar_width = 30
const success = Style { color: :green, bold: true }
const accent = Style { color: :cyan }

pub fn show(edit state: App) {
  ui.intercept_keys(event => state.dialog is none and keys.handle(edit state, event))

  ui.row(height: :fill, () => {
    ui.panel("Molecule Sketch Pad", width: :fill, () => ui.canvas((edit frame) => {
      state.scroll_to_cursor(pictures.points_that_fit(frame.columns, frame.rows))
      frame = pad.paint(state, frame.columns, frame.rows)
    }))

    ui.column(width: :fixed(sidebar_width), () => {
      molecule_list(edit state)
      if state.editor.tool is :ring(chosen) {
        ring_palette(chosen)
      } else if state.checklist is some(checklist) {
        // Named by its title, a new hunt's list doesn't start where the last one was scrolled to.
        ui.component(checklist.exercise.title, () => {
          target_list(checklist, shows_numbers: not state.editor.shows_preview())
        })
      }

      overload_count(state.editor)
    })
  })

  if state.save_problem is some(problem) { ui.text("Not saved: {problem}", style: warning) }
  status_line(state)
  reminder_lines(state.editor)
}

// The list selects the molecule that the cursor was last on, and paging through it moves the
// cursor.
fn molecule_list(edit state: App) {
  survey = state.editor.survey
  count = survey.molecules.size
  ui.panel("{count} drawn, {survey.different_count()} different", height: :fill, () => {
    if count == 0 {
      return ui.text("Press Space and then the arrows to draw a chain of carbons.", style: Style {
        dim: true,
      })
    }

    current = survey.index_at(state.editor.cursor) else min(state.selected, count - 1)
    state.selected =
      ui.list("molecules", count, current, index => molecule_row(index, survey.molecules[index]))
    if state.selected != current { state.editor.go_to_molecule(state.selected) }
  })
}

fn molecule_row(index: Size, molecule: Molecule) {
  likeness_style = if molecule.is_new_compound() {
    Style { dim: true }
  } else {
    Style { color: :yellow, bold: true }
  }

  ui.styled_text([
    Run { text: surveys.number(index), style: accent },
    Run { text: " {molecule.formula.text()} ", style: Style { bold: true } },
    Run { text: molecule.likeness.text(), style: likeness_style },
  ])

  if molecule.is_overloaded() {
    ui.label("   ! too many bonds", style: Style { color: :red })
  }
}

table tick(strictness: Strictness) -> Str {
  :exact           => "✓"
  :up_to_resonance => "≈"
}

// The student sees only formulas. Isomers share a row, with a tick or a circle for each. A tick
// leaves out its molecule's number during a preview, since an unfinished bond may have changed it.
fn target_list(checklist: Checklist, shows_numbers: Bool) {
  exercise = checklist.exercise.value
  answers = checklist.answers
  var rows = Map<Text, List<Run>>()
  for index, target in exercise.targets {
    formula = target.formula.text()
    mark = match answers[index] {
      some(answer) if shows_numbers => Run {
        text: " {tick(answer.strictness)}{surveys.number(answer.index)}",
        style: success,
      }
      some(answer) => Run { text: " {tick(answer.strictness)}", style: success }
      none => Run { text: " ○" }
    }

    rows.get_or_insert(formula, [Run { text: formula, style: Style { bold: true } }]).push(mark)
  }

  found = answers.count(answer => answer is not none)
  ui.panel(exercise.title, height: :fill, () => {
    if found == answers.size {
      ui.label("You've found them all!", style: success)
    } else {
      ui.label("Found {found} of {answers.size}")
    }

    ui.scroll_list(
      "targets",
      rows.size,
      takes_focus: false,
      row => ui.styled_text(rows.value_at(row)),
    )
    if ui.is_pressed(:char('[')) { ui.scroll_by("targets", -1) }
    if ui.is_pressed(:char(']')) { ui.scroll_by("targets", 1) }
  })
}

fn ring_palette(chosen: Ring) {
  ui.panel(
    "Rings",
    () => for ring in Ring.all {
      ui.label("{ring.key} {ring.name}", style: Style { reverse: ring == chosen })
    },
  )
}

// This covers atoms that are scrolled out of sight.
fn overload_count(editor: Editor) {
  count = editor.shown.atoms.count((_, atom) => atom.is_overloaded())
  if count > 0 {
    ui.label(" Too many bonds on {count.with_noun("atom", "atoms")}", style: warning)
  }
}

fn status_line(state: App) {
  if state.notice.is_empty() {
    ui.label(describe_cursor(state.editor))
  } else {
    ui.text(state.notice, style: Style { color: :yellow, bold: true })
  }
}

fn describe_cursor(editor: Editor) -> Text {
  atom = editor.shown.atoms.get(editor.cursor) else return ""
  bonds = "This {atom.element.name} has {atom.bond_count().with_noun("bond", "bonds")}"
  if atom.is_overloaded() {
    return "{bonds}, but can have only {atom.element.max_bonds}."
  }

  hydrogens = atom.implied_hydrogens().with_noun("implied hydrogen", "implied hydrogens")
  matches = if editor.survey.roles.has(editor.cursor) { " Its matches are underlined." } else { "" }
  "{bonds} and {hydrogens}.{matches}"
}

// The reminders always get two rows, so that the pad keeps its size when the tool changes.
fn reminder_lines(editor: Editor) {
  ui.canvas(height: :fixed(2), (edit frame) => {
    var column = 0, row = 0
    for reminder in keys.reminders(editor.tool).split('|') {
      width = tui.display_width(reminder)
      if column + width > frame.columns { (column, row) = (0, row + 1) }
      frame.put(column, row, reminder, Style { dim: true })
      frame.put(column, row, reminder.cut(' ').0, accent)
      column += width + 2
    }
  })
}
