// Files that the user makes from a sketch. They go in the working folder, and are named after their
// titles.
import io
import ./documents
import ./drawings { Drawing }
import ./exercises { Exercise }
import ./labels { View }
import ./printouts
import ./surveys { Survey }

pub table Export | action: Str                           | extension: Str  | advice: Str {
  exercise       | "Save these molecules as an exercise" | "exercise.json" | "Students open it with --exercise."
  printout       | "Print the drawings"                  | "html"          | "Open it in a browser to print it."
}

pub table BadTitle | message: LogLine {
  not_a_name       | "a title can't be blank, or have a slash in it"
  own_file         | "that's the file that this sketch is kept in"
}

pub BadTitle is Shown {
  fn text(self) -> LogLine { @message }
}

pub fn Export.file_name(self, title: Str) -> Text { "{title}.{@extension}" }

fn Export.contents(self, title: Str, drawing: Drawing, view: View) -> Text {
  match self {
    :exercise => documents.encode_exercise(Exercise(title, drawing))
    :printout => printouts.page(title, Survey(drawing).molecules, view)
  }
}

pub fn Export.save(
  self,
  title: Str,
  drawing: Drawing,
  view: View,
  sketch_path: Path,
  may_replace: Bool,
) {
  claim if not may_replace { io.save never called }
  claim never uses files except [files.read, io.save, io.save_new]

  path: Path = "./{@file_name(title)}"
  if title.is_blank() or not path.is_valid() { fail BadTitle.not_a_name }

  // The sketch's file may not exist yet, and `is_within` compares the paths even then.
  if io.is_same_file(path, sketch_path) or io.is_within(path, sketch_path) {
    fail BadTitle.own_file
  }

  contents = @contents(title, drawing, view)
  if may_replace { io.save(path, contents) } else { io.save_new(path, contents) }
}
