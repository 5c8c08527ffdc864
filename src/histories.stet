// A drawing, with its earlier and undone versions.
import ./drawings { Drawing }

pub type History {
  pub readonly current: Frozen<Drawing>,
  past: List<Frozen<Drawing>> = [],
  undone: List<Frozen<Drawing>> = [],
}

pub fn History.new(take drawing: Drawing) -> History { History { current: Frozen.of(drawing) } }

// An edit that changes nothing isn't a step to undo.
pub fn History.record(edit self, take next: Drawing) {
  if next == @current.value { return }
  @past.push(replace(edit @current, Frozen.of(next)))
  @undone.clear()
}

// Returns false if there's nothing to undo.
pub fn History.undo(edit self) -> Bool {
  earlier = @past.pop() else return false
  @undone.push(replace(edit @current, earlier))
  true
}

// Returns false if there's nothing to redo.
pub fn History.redo(edit self) -> Bool {
  later = @undone.pop() else return false
  @past.push(replace(edit @current, later))
  true
}
