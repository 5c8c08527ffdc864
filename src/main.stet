// molsketch [FILE] [--exercise EXERCISE | --isomers FORMULA] [--print] [--skeletal]
//
// A sketch pad for molecules. The drawing is saved in FILE as it changes.
import cli
import io
import screen_io { ScreenIo }
import terminal
import extra/term_ui as ui
import ./app { App }
import ./dialogs
import ./documents
import ./drawings { Drawing }
import ./exercises { Exercise }
import ./exports
import ./hunts
import ./labels { View }
import ./links
import ./printouts
import ./sketch_files { SketchFile }
import ./surveys { Survey }
import ./main_screen

// Draws molecules, fills in their hydrogens and finds duplicates.
data Options {
  file: cli.File?,      // where the sketch is kept (default: sketch.json)
  exercise: cli.File?,  // look for the target molecules in this exercise
  isomers: Text?,       // hunt for every isomer of this formula
  print: Bool,          // write an HTML page of the sketch, or of the targets
  skeletal: Bool,       // show carbons as dots, on the pad or on the page
}

Options is cli.Cli {
  file as "FILE", exercise as "-e --exercise EXERCISE", isomers as "--isomers FORMULA"
}

fn Options.view(self) -> View {
  if @skeletal { :skeletal } else { :usual }
}

// These are the only ways in which it changes a file.
claim never uses files except [
  files.read,
  SketchFile.save,
  sketch_files.rescue,
  exports.Export.save,
]

// How long the program has to finish after a signal such as SIGTERM.
const time_to_stop = 5s
const save_interval = 500ms

type Failure { message: LogLine }
type State { app: App, file: SketchFile }

fn autosave(edit state: State) {
  drawing = state.app.editor.drawing()
  if not state.file.holds(drawing) and ui.every("save", save_interval) {
    state.app.save_problem = none
    state.file.save(drawing) catch e { state.app.save_problem = "{e}" }
  }
}

fn save_at_exit(edit state: State) {
  drawing = state.app.editor.drawing()
  if not state.file.lacks_work_in(drawing) { return }

  state.file.save(drawing) catch e {
    rescued = sketch_files.rescue(drawing) catch _ {
      Console.print(documents.encode_sketch(drawing))
      fail Failure { message: "can't save the sketch, so it's printed above: {e}" }
    }

    fail Failure { message: "can't save the sketch, so it's in {rescued.display()} instead: {e}" }
  }
}

fn run_on_screen(edit state: State) -> ui.Ending {
  screen_options = ui.Options { uses_mouse: false, uses_alt: false }
  (ending, received) = terminal.full_screen(time_to_stop, screen => with ScreenIo = screen.io() {
    ui.run(edit state, screen_options, (edit draft, edit provider) => with ui.View = edit provider {
      main_screen.show(edit draft.app)
      dialogs.show(edit draft.app, draft.file.path)
      autosave(edit draft)
    })
  })

  // If a signal stopped the program, it exits by that signal once main has returned.
  if received is some(signal) { Signals.exit_with_signal(signal) }
  ending
}

fn open_exercise(file: cli.File) -> Exercise {
  documents.decode_exercise(links.read(file.path())) catch e {
    fail Failure { message: "can't open the exercise: {e}" }
  }
}

fn hunt_in(options: Options) -> Exercise? {
  formula = try options.isomers
  if options.exercise is not none {
    fail Failure { message: "a hunt can't be started together with an exercise" }
  }

  hunts.hunt_for(hunts.read_formula(formula)) catch e {
    fail Failure { message: "can't start the hunt: {e}" }
  }
}

fn open_sketch(options: Options) -> (SketchFile, Drawing) {
  path: Path = if options.file is some(named) { named.path() } else { "sketch.json" }
  sketch_files.open(path) catch e { fail Failure { message: "can't open the sketch: {e}" } }
}

// Returns the hunt or the exercise whose targets are to be printed, or none if it's the sketch.
fn key_to_print(options: Options) -> Exercise? {
  if hunt_in(options) is some(hunt) {
    if options.file is not none {
      fail Failure { message: "--print takes a sketch, or a formula for its isomers, but not both" }
    }

    return hunt
  }

  named = try options.exercise
  if options.file is not none {
    fail Failure { message: "--print takes a sketch, or an exercise for its answers, but not both" }
  }

  open_exercise(named)
}

fn sketch_to_print(options: Options) -> Survey {
  (file, drawing) = open_sketch(options)
  if drawing.atoms.is_empty() {
    fail Failure { message: "nothing has been drawn in {file.path.display()}" }
  }

  Survey(drawing)
}

fn print_page(options: Options) -> u8 {
  // Nothing is printed in place of a file that was named.
  claim before Console.print(_) { options.file is none or open_sketch returned _ }
  claim before Console.print(_) { options.exercise is none or open_exercise returned _ }

  page = match key_to_print(options) {
    some(key) => printouts.page(key.title, key.targets, options.view())
    none => printouts.page("Molecules", sketch_to_print(options).molecules, options.view())
  }

  Console.print(page)
  0
}

fn sketch(options: Options) -> u8 {
  hunt = hunt_in(options)
  (file, drawing) = open_sketch(options)
  var state = State { app: App(drawing), file }
  state.app.view = options.view()
  if hunt is some(isomers) { state.app.start_hunt(isomers) }
  if options.exercise is some(named) { state.app.start_exercise(open_exercise(named)) }

  ending = run_on_screen(edit state) catch e {
    save_at_exit(edit state)
    fail Failure { message: "can't use the terminal: {e}" }
  }

  save_at_exit(edit state)
  match ending {
    :quit => 0
    :interrupted => 130  // as a shell reports Ctrl-C
  }
}

fn main() -> u8 {
  options = cli.read<Options>("molsketch") catch e { return cli.report(e) }
  (if options.print { print_page(options) } else { sketch(options) }) catch failure {
    io.report(1, "molsketch: {failure.message}")
  }
}
