// Ways for tests to type into the pad. A Session runs it and its dialogs with no terminal.
import extra/term_ui as ui
import extra/tui { Frame }
import ./app { App }
import ./dialogs
import ./exercises { Answer }
import ./samples { keystrokes }
import ./main_screen

// Returns the screen after the keys, and whether they quit the program.
pub fn outcome_of(edit state: App, script: Str, size: (Int, Int) = (80, 24)) -> (Frame, Bool) {
  var session = ui.Session.new(size)
  session.send_keys(keystrokes(script), uses_alt: false)
  frame = session.render((edit provider) => with ui.View = edit provider {
    main_screen.show(edit state)
    dialogs.show(edit state, "sketch.json")
  })

  (frame, session.has_quit())
}

pub fn frame_after(edit state: App, script: Str, size: (Int, Int) = (80, 24)) -> Frame {
  (frame, has_quit) = outcome_of(edit state, script, size)
  expect not has_quit
  frame
}

// Returns the screen's text.
pub fn typed(edit state: App, script: Str, size: (Int, Int) = (80, 24)) -> Text {
  frame_after(edit state, script, size).text()
}

pub fn answers_in(state: App) -> List<Answer?> {
  (state.checklist else panic("there's an exercise or a hunt")).answers
}
