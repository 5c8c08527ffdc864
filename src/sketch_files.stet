// The file that the user's sketch is kept in.
import io
import ./documents
import ./drawings { Drawing }
import ./links

// `known` has all that the file may hold without anyone else having changed it: what was last read
// or saved, and what was sent by each save since then, because one that fails may still have
// worked.
pub type SketchFile {
  pub readonly path: Path,
  saved: Frozen<Drawing>?,
  known: List<List<u8>>,
  has_been_saved: Bool = false,
}

pub type ChangedElsewhere {}

pub ChangedElsewhere is Shown {
  fn text(self) -> LogLine { "another program has changed the file" }
}

// A missing file is an empty sketch, and isn't created until something is drawn.
pub fn open(path: Path) -> (SketchFile, Drawing) {
  contents = links.read(path) catch io.Error { reason: :missing, .. } {
    return (SketchFile { path, saved: Frozen.of(Drawing()), known: [] }, Drawing())
  }

  drawing = documents.decode_sketch(contents)
  (SketchFile { path, saved: Frozen.of(drawing), known: [contents] }, drawing)
}

// This goes by what was last read or saved, and doesn't look at the file. The order of the atoms
// numbers the molecules, and `==` ignores it.
pub fn SketchFile.holds(self, drawing: Drawing) -> Bool {
  @saved is some(saved) and saved.value == drawing and saved.atoms.keys() == drawing.atoms.keys()
}

// This does look, since another program may have replaced or removed what was saved. A sketch that
// was only viewed has no work in it to lose.
pub fn SketchFile.lacks_work_in(self, drawing: Drawing) -> Bool {
  if not @holds(drawing) { return true }
  if not @has_been_saved { return false }

  // If it can't be read, the save that follows says why.
  contents = io.read(@path) catch _ { return true }
  not @known.has(contents)
}

pub fn SketchFile.save(edit self, drawing: Drawing) {
  contents = documents.encode_sketch(drawing).into_bytes()
  @saved = none
  io.update(@path, found => {
    if found is some(bytes) and not @known.any(version => version == bytes) {
      fail ChangedElsewhere {}
    }

    @known.push_unique(contents)
    contents
  })

  @known = [contents]
  @saved = Frozen.of(drawing)
  @has_been_saved = true
}

// Saves a drawing under a new name in the working folder, for when its own file can't be used.
pub fn rescue(drawing: Drawing) -> Path {
  claim never uses files except [io.save_new]

  var number = 1
  loop {
    path: Path = "./rescued-{number}.json"
    io.save_new(path, documents.encode_sketch(drawing)) catch io.Error { reason: :exists, .. } {
      number += 1
      continue
    }

    return path
  }
}
