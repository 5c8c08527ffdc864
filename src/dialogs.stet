// The dialogs that open over the pad.
import io
import extra/term_ui as ui
import extra/tui { Style }
import ./app { App }
import ./elements { Element }
import ./exports { Export }
import ./keys

pub fn show(edit state: App, sketch_path: Path) {
  match state.dialog else return {
    :help => help(edit state)
    :ask_title(export) => ask_title(edit state, export, sketch_path)
    :ask_to_replace(export) => ask_to_replace(edit state, export, sketch_path)
  }
}

fn help(edit state: App) {
  ui.dialog("help", "Keys (Esc closes this)", width: :fixed(80), height: :at_most(24), () => {
    ui.scroll("keys", () => {
      for (key, meaning) in keys.help {
        ui.row(() => {
          ui.label(key, style: Style { color: :cyan }, width: :fixed(17))
          ui.text(meaning, width: :fill)
        })
      }

      ui.separator()
      ui.text("An atom is marked with ! if it has more bonds than this:")
      ui.text(Element.all.map(element => "{element.symbol} {element.max_bonds}").join("   "))
    })

    for key in [tui.Key.escape, :enter, :char('?'), :char('q')] {
      if ui.is_pressed(key) { state.dialog = none }
    }
  })
}

fn ask_title(edit state: App, export: Export, sketch_path: Path) {
  // Only the next dialog, which asks first, can replace a file.
  claim io.save never called

  ui.dialog("title", export.action, () => {
    if ui.text_input("title", edit state.title, placeholder: "Title") {
      save(edit state, export, sketch_path, may_replace: false)
    }

    ui.label("Enter save  Esc cancel", style: Style { dim: true })
    if ui.is_pressed(:escape) { state.dialog = none }
  })
}

fn ask_to_replace(edit state: App, export: Export, sketch_path: Path) {
  ui.dialog("replace", "Replace the file?", () => {
    ui.text("There's already a file named {export.file_name(state.title)}.")
    if ui.is_pressed(:char('y'), help: "replace it") {
      save(edit state, export, sketch_path, may_replace: true)
    }

    if ui.is_pressed(:char('n'), help: "change the title") { state.dialog = :ask_title(export) }
    if ui.is_pressed(:escape, help: "cancel") { state.dialog = none }
    ui.key_help()
  })
}

fn save(edit state: App, export: Export, sketch_path: Path, may_replace: Bool) {
  state.title = state.title.trim()
  state.notice.clear()
  export.save(state.title, state.editor.drawing(), sketch_path, may_replace) catch e {
    if e is io.Error { reason: :exists, .. } {
      state.dialog = :ask_to_replace(export)
    } else {
      state.dialog = :ask_title(export)
      state.notice = "Can't save that: {e}."
    }

    return
  }

  state.dialog = none
  state.notice = "Saved {export.file_name(state.title)}. {export.advice}"
}
