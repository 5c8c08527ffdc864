// What each key does, and the reminders that say so.
import extra/term_ui as ui
import extra/tui { Event, Key }
import ./app { App }
import ./editors { Editor, Tool }
import ./elements { Element }
import ./grid { Point }
import ./rings { Ring }

table element_for(key: Key) -> Element? {
  :char('c') => :carbon
  :char('h') => :hydrogen
  :char('n') => :nitrogen
  :char('o') => :oxygen
  :char('s') => :sulfur
  :char('p') => :phosphorus
  :char('f') => :fluorine
  :char('l') => :chlorine
  :char('b') => :bromine
  :char('i') => :iodine
  else       => none
}

table step_for(key: Key) -> Point? {
  :left  => Point(-1, 0)
  :right => Point(1, 0)
  :up    => Point(0, -1)
  :down  => Point(0, 1)
  else   => none
}

// Each reminder is a key, a space and what the key does.
pub table reminders(tool: Tool) -> Str {
  :pointer          => "arrows move|c,n,o… atom|Space pen|1,2,3 bond|r ring|g,G move atom, molecule|x erase|u undo|m match|a hunt|w hint|E exercise|P print|? help|q quit"
  :pen              => "arrows draw a chain|c,n,o… change this atom|Space lift the pen"
  :bond(_, some(_)) => "arrows stretch the bond|Enter finish|c,n,o… end at that atom|1,2,3 finish and start another|Esc cancel"
  :bond(_, none)    => "arrows go to the bond's other end|Enter remove it|Esc cancel"
  :ring(_)          => "3-8,b choose a ring|arrows move|t turn|T mirror|Enter stamp|Esc cancel"
  :carry(_, _)      => "arrows move|t turn|T mirror|Enter put down|Esc cancel"
}

pub const help: List<(Text, Text)> = [
  ("arrows", "Move the cursor. With Shift, draw a bond as you go"),
  ("Space", "Put the pen down or lift it. The pen draws carbon chains"),
  ("c h n o s p f i", "Place that element, or change an atom to it"),
  ("l b", "The same for chlorine and bromine"),
  ("1 2 3", "Start a single, double or triple bond. Enter ends it"),
  ("0", "Remove a bond: press it at one end, and Enter at the other"),
  ("r", "Stamp a ring. It shares the atoms that it lands on"),
  ("g G", "Grab the atom or its whole molecule, to move it"),
  ("t T", "Turn or mirror a ring or a grabbed molecule"),
  ("x X", "Erase the atom or its whole molecule"),
  ("u U", "Undo or redo"),
  ("Tab", "Go to the next molecule"),
  ("m", "Number the atoms that match in duplicates"),
  ("k", "Switch between the usual view and skeletons"),
  ("E", "Save these molecules as an exercise"),
  ("a", "Hunt for every isomer of a formula"),
  ("w", "Describe a missing target. Press it again for a picture"),
  ("[ ]", "Scroll the targets of an exercise or a hunt"),
  ("P", "Print the drawings"),
  ("q", "Quit. Your sketch is saved as you draw"),
]

// Returns false for an event that isn't ours, such as Ctrl-C.
pub fn handle(edit state: App, event: Event) -> Bool {
  // No key leaves the ticks out of date.
  claim if (old state).has_right_answers() { state.has_right_answers() }

  :key(key, mods) = event else return false
  if mods is not :plain | :shift { return false }

  state.notice.clear()
  follows_hint = replace(edit state.has_hinted, false)
  is_ours = press(edit state, key, mods.has_shift, follows_hint) catch refusal {
    state.notice = refusal.message
    true
  }

  state.mark_answers()
  is_ours
}

fn press(edit state: App, key: Key, has_shift: Bool, follows_hint: Bool) -> Bool {
  // Switching the view isn't an edit, whichever tool is in use.
  claim if key is :char('k') {
    succeeds and state.view != (old state).view and identical(state.editor, (old state).editor)
  }

  edit editor = state.editor
  if step_for(key) is some(step) {
    if has_shift and not editor.has_unfinished_edit() {
      editor.draw_by(step)
    } else {
      editor.move_by(step)
    }

    return true
  }

  if editor.has_unfinished_edit() and steer_tool(edit editor, key) { return true }

  match key {
    :char(' ') => editor.toggle_pen()
    :char('1') => editor.start_bond(:single)
    :char('2') => editor.start_bond(:double)
    :char('3') => editor.start_bond(:triple)
    :char('0') => editor.start_bond(none)
    :char('r') => editor.choose_ring(:cyclohexane)
    :char('g') => editor.grab_atom()
    :char('G') => editor.grab_molecule()
    :char('x') | :delete | :backspace => editor.erase_atom()
    :char('X') => editor.erase_molecule()
    :char('u') => editor.undo()
    :char('U') => editor.redo()
    :enter | :escape => editor.cancel()
    :tab => editor.go_to_next_molecule()
    :char('m') => toggle_match_numbers(edit state)
    :char('k') => state.view = if state.view == :usual { :skeletal } else { :usual }
    :char('a') => state.ask_for_formula()
    :char('w') => state.give_hint(with_picture: follows_hint)
    :char('E') => state.open_export(:exercise)
    :char('P') => state.open_export(:printout)
    :char('?') => state.dialog = :help
    :char('q') => quit(edit editor)
    else => editor.place(element_for(key) else return false)
  }

  true
}

// Handles the keys that have another meaning during an unfinished edit.
fn steer_tool(edit editor: Editor, key: Key) -> Bool {
  claim if key is :char('k') { succeeds and not result and identical(editor, old editor) }

  match key {
    :enter | :char(' ') | :char('g') | :char('G') => editor.finish()
    :escape | :backspace | :delete | :char('x') | :char('X') | :char('u') => editor.cancel()
    :char('t') => editor.reorient(grid.quarter_turn)
    :char('T') => editor.reorient(grid.mirror)
    :char(char) if editor.tool is :ring(_) => {
      editor.choose_ring(Ring.all.first_where(ring => ring.key == char) else return false)
    }
    else => return false
  }

  true
}

// What's on the screen is what the user expects to keep, but nothing stops her from leaving.
fn quit(edit editor: Editor) {
  editor.finish() catch _ { editor.cancel() }
  ui.quit()
}

fn toggle_match_numbers(edit state: App) {
  state.shows_match_numbers = not state.shows_match_numbers
  if state.shows_match_numbers {
    state.notice = "In duplicates, atoms that match have the same number. Press m to hide them."
  }
}
