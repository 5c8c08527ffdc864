// A drawing, with its earlier and undone versions.
import ./drawings { Drawing }

pub type History {
  pub readonly current: Frozen<Drawing>,
  past: List<Frozen<Drawing>> = [],
  undone: List<Frozen<Drawing>> = [],
}
  // Whatever is done, the drawing that it started with can still be reached, and so can the last
  // one.
  claim every method { identical(@versions()[0], (old self).versions()[0]) }
  claim every method {
    any version in @versions() { identical(version, old @current) }
  }

// Oldest first, with any that can be redone at the end.
pub spec fn History.versions(self) -> [Frozen<Drawing>] {
  claim result.size > @position() and identical(result[@position()], @current)

  @past + [@current] + @undone.reversed()
}

pub spec fn History.position(self) -> Int { @past.size }

// It has moved this many steps through the same versions.
pub spec fn History.has_stepped(self, before: History, steps: Int) -> Bool {
  identical(@versions(), before.versions()) and @position() == before.position() + steps
}

// Either nothing has changed, or there's one new version, and one undo goes back to the last.
pub spec fn History.follows(self, before: History) -> Bool {
  if @current.value == before.current.value { return identical(self, before) }
  identical(@versions(), before.versions()[..=before.position()] + [@current])
    and @position() == before.position() + 1
}

pub fn History.new(take drawing: Drawing) -> History {
  claim result.versions().size == 1 and identical(result.current.value, old drawing)

  History { current: Frozen.of(drawing) }
}

// An edit that changes nothing isn't a step to undo.
pub fn History.record(edit self, take next: Drawing) {
  claim @current.value == old next and @follows(old self)

  if next == @current.value { return }
  @past.push(replace(edit @current, Frozen.of(next)))
  @undone.clear()
}

// Returns false if there's nothing to undo.
pub fn History.undo(edit self) -> Bool {
  claim result == ((old self).position() > 0)
  claim if result { @has_stepped(old self, -1) } else { identical(self, old self) }

  earlier = @past.pop() else return false
  @undone.push(replace(edit @current, earlier))
  true
}

// Returns false if there's nothing to redo.
pub fn History.redo(edit self) -> Bool {
  claim result == ((old self).position() + 1 < (old self).versions().size)
  claim if result { @has_stepped(old self, 1) } else { identical(self, old self) }

  later = @undone.pop() else return false
  @past.push(replace(edit @current, later))
  true
}
