// The dialogs that open over the pad.
import io
import extra/term_ui as ui
import extra/tui { Style }
import ./app { App }
import ./drawings { Drawing }
import ./elements { Element }
import ./exports { Export }
import ./keys
import ./pad
import ./pictures

pub fn show(edit state: App, sketch_path: Path) {
  match state.dialog else return {
    :help => help(edit state)
    :ask_title(export) => ask_title(edit state, export, sketch_path)
    :ask_to_replace(export) => ask_to_replace(edit state, export, sketch_path)
    :ask_formula => ask_formula(edit state)
    :picture(target) => picture(edit state, copy target)
  }
}

fn help(edit state: App) {
  ui.dialog("help", "Keys (Esc closes this)", width: :fixed(80), height: :at_most(24), () => {
    ui.scroll("keys", () => {
      for (key, meaning) in keys.help {
        ui.row(() => {
          ui.label(key, style: Style { color: :cyan }, width: :fixed(17))
          ui.text(meaning, width: :fill)
        })
      }

      ui.text("An atom is marked with ! if it has more bonds than this:")
      ui.text(Element.all.map(element => "{element.symbol} {element.max_bonds}").join("   "))
    })

    for key in [tui.Key.escape, :enter, :char('?'), :char('q')] {
      if ui.is_pressed(key) { state.dialog = none }
    }
  })
}

fn ask_formula(edit state: App) {
  ui.dialog("formula", "Hunt for isomers", () => {
    if ui.text_input("formula", edit state.formula, placeholder: "A formula, such as C4H10O") {
      state.notice.clear()
      state.answer_formula() catch refusal { state.notice = "Can't start the hunt: {refusal}." }
    }

    ui.label("Enter {meaning_of_enter(state)}  Esc cancel", style: Style { dim: true })
    if ui.is_pressed(:escape) {
      state.dialog = none
      state.notice.clear()
    }
  })
}

fn meaning_of_enter(state: App) -> Str {
  if not state.formula.is_blank() { return "start" }
  if state.editor.shown.atoms.has(state.editor.cursor) { return "use this molecule's formula" }
  if state.checklist?.source == :hunt { "end the hunt" } else { "start" }
}

// A dialog's border and padding take this many columns and rows.
const border = (4, 2)
const narrowest_picture = 46

fn picture(edit state: App, target: Frozen<Drawing>) {
  ui.intercept_keys(event => {
    if event is not :key(_, _) or event is :key(:char('c' | 'z'), :ctrl) { return false }
    state.dialog = none
    state.notice.clear()
    true
  })

  window = pictures.window_around(target.value, state.view)
  (columns, rows) = pictures.cells_needed(window)
  ui.dialog(
    "picture",
    "Draw this (any key closes it)",
    width: :fixed(max(columns, narrowest_picture) + border.0),
    height: :fixed(rows + 1 + border.1),  // If there's room, a blank row matches the top margin.
    () => ui.with_size((room_across, room_down) => {
      if columns > room_across or rows > room_down {
        return ui.text("The picture is too large for the screen.")
      }

      ui.canvas((edit frame) => {
        frame.put_frame(
          (room_across - columns) / 2,
          0,
          pad.paint_alone(target.value, window, state.view),
        )
      })
    }),
  )
}

fn ask_title(edit state: App, export: Export, sketch_path: Path) {
  // Only the next dialog, which asks first, can replace a file.
  claim io.save never called

  ui.dialog("title", export.action, () => {
    if ui.text_input("title", edit state.title, placeholder: "Title") {
      save(edit state, export, sketch_path, may_replace: false)
    }

    ui.label("Enter save  Esc cancel", style: Style { dim: true })
    if ui.is_pressed(:escape) { state.dialog = none }
  })
}

fn ask_to_replace(edit state: App, export: Export, sketch_path: Path) {
  ui.dialog("replace", "Replace the file?", () => {
    ui.text("There's already a file named {export.file_name(state.title)}.")
    if ui.is_pressed(:char('y'), help: "replace it") {
      save(edit state, export, sketch_path, may_replace: true)
    }

    if ui.is_pressed(:char('n'), help: "change the title") { state.dialog = :ask_title(export) }
    if ui.is_pressed(:escape, help: "cancel") { state.dialog = none }
    ui.key_help()
  })
}

fn save(edit state: App, export: Export, sketch_path: Path, may_replace: Bool) {
  state.title = state.title.trim()
  state.notice.clear()
  export.save(state.title, state.editor.drawing(), state.view, sketch_path, may_replace) catch e {
    if e is io.Error { reason: :exists, .. } {
      state.dialog = :ask_to_replace(export)
    } else {
      state.dialog = :ask_title(export)
      state.notice = "Can't save that: {e}."
    }

    return
  }

  state.dialog = none
  state.notice = "Saved {export.file_name(state.title)}. {export.advice}"
}
