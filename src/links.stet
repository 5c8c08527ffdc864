// The program's limits don't let a link in the working folder lead out of it. They refuse it with
// "access is denied", just as for a file that the user may not read, so this tells the two apart.
import file_details
import io
import system

pub type LeadsOut { path: Text }

pub LeadsOut is Shown {
  fn text(self) -> LogLine {
    "{@path}: a link leads out of the working folder, so give the file's real path instead"
  }
}

// Reads a file that the user named.
pub fn read(path: Path) -> List<u8> {
  io.read(path) catch io.Error(error) {
    if error.reason is :denied and leads_out(path) { fail LeadsOut { path: path.display() } }
    fail error
  }
}

// Returns false if it can't tell, so that the refusal keeps its own message.
fn leads_out(path: Path) -> Bool {
  {
    home = names_in(io.real_path("."))
    var walk = Walk { home, place: home }
    walk.follow(path.display())
    walk.has_left
  } catch _ {
    false
  }
}

fn names_in(path: Str) -> List<Text> {
  path.split('/').filter(name => name != "" and name != ".").map(name => "{name}")
}

// Follows a path name by name, and looks at nothing outside the working folder, `home`. Both that
// and `place` are the names on the way from the root.
type Walk { home: List<Text>, place: List<Text>, has_left: Bool = false, links_followed: Int = 0 }

const most_links = 40  // The system follows no more than this either.

fn Walk.is_home(self) -> Bool { @place.first_items(@home.size) == @home[..] }

fn Walk.follow(edit self, path: Str) {
  if path.starts_with("/") { @place.clear() }
  for name in names_in(path) {
    if name == ".." {
      _ = @place.pop()
      continue
    }

    @place.push(name)
    target = @link_here() else continue
    @links_followed += 1
    if @links_followed > most_links { return }

    _ = @place.pop()
    @follow(target)
    if not @is_home() { @has_left = true }
    if @has_left { return }
  }
}

fn Walk.link_here(self) -> Text? {
  if not @is_home() { return none }
  folder: Path = "."
  path = try folder.inside(@place[@home.size..].join("/"))
  if io.stat_no_follow(path)?.kind != :link { return none }
  system.decode_file_name(file_details.link_target(path))
}
