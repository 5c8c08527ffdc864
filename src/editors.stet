// The cursor, the tools and what they do to a drawing. This module knows nothing about keys or the
// screen.
import ./drawings { Drawing, Order }
import ./elements { Element }
import ./grid { Orientation, Point }
import ./histories { History }
import ./rings { Ring }
import ./surveys { Survey }

pub type Tool =
  | pointer
  | pen  // Each move draws a bond.
  | bond(Point, Order?)  // A bond stretches from this point to the cursor. With none, it's removed.
  | ring(Ring)  // A ring follows the cursor.
  | carry(Point, Set<Point>)  // These atoms follow the cursor, which grabbed them at this point.

pub table Refusal | message: Str {
  no_atom         | "There's no atom here."
  no_room         | "There's no room to turn it here."
  off_the_sheet   | "That's past the edge of the sheet."
  nothing_to_undo | "There's nothing to undo."
  nothing_to_redo | "There's nothing to redo."
}

// `shown` is the drawing as it will be once the tool is finished, and `survey` describes that, so
// the user sees what an edit does to the hydrogens and the formula before making it.
pub type Editor {
  pub readonly cursor: Point,
  pub readonly tool: Tool = :pointer,
  pub readonly shown: Frozen<Drawing>,
  pub readonly survey: Frozen<Survey>,
  pub readonly finished_survey: Frozen<Survey>,  // The same, without any unfinished edit.
  history: History,
  orientation: Orientation = Orientation {},  // How the ring or the carried atoms are turned.
}
  // What's shown and its survey are never out of date.
  claim if @tool is :pointer | :pen {
    @shown.value == @history.current.value
  } else {
    preview(@history.current.value, @tool, @cursor, @orientation) is some(expected)
      and expected == @shown.value
  }
  claim @survey.is_of(@shown.value) and @finished_survey.is_of(@history.current.value)

  // Whichever tool made it, an edit is one step to undo, and loses none of the steps before it.
  claim every pub method except [undo, redo] { @history.follows(old @history) }

pub fn Editor.new(take drawing: Drawing) -> Editor {
  cursor = if drawing.atoms.is_empty() { Point(0, 0) } else { drawing.atoms.key_at(0) }
  survey = Frozen.of(Survey(drawing))
  history = History(drawing)
  Editor { cursor, shown: history.current, survey, finished_survey: survey, history }
}

// Returns the drawing without any edit that's still unfinished.
pub fn Editor.drawing(self) -> read Drawing { @history.current.value }

pub fn Editor.has_unfinished_edit(self) -> Bool { @tool is not :pointer | :pen }

pub fn Editor.shows_preview(self) -> Bool {
  claim if result { @has_unfinished_edit() }

  @shown.value != @drawing()
}

// Carrying, turning and mirroring atoms changes where they are, and nothing else.
pub proof fn carrying_changes_no_molecule(editor: Editor) {
  require editor.tool is :carry(_, _)
  claim any moved: Drawing {
    moved == editor.shown.value and moved.is_rearrangement_of(editor.drawing())
  }
}

pub fn Editor.move_by(edit self, step: Point) {
  if @tool is :pen { return @draw_by(step) }

  // Atoms that are being carried hop over any that are in their way.
  var cursor = @cursor.plus(step)
  while not @steer(@tool, cursor, @orientation) { cursor = cursor.plus(step) }
}

// Moves and leaves a single bond behind. A bond that's already there is kept as it is, so that the
// user can go back along a chain to start a branch.
pub fn Editor.draw_by(edit self, step: Point) {
  (from, to) = (@cursor, @cursor.plus(step))
  @change((edit drawing) => {
    if drawing.order_between(from, to) is none { drawing.join(from, to, :single) }
  })

  @cursor = to
}

pub fn Editor.go_to_next_molecule(edit self) {
  count = @survey.molecules.size
  if count == 0 { return }
  next = if @survey.index_at(@cursor) is some(index) { (index + 1) % count } else { 0 }
  @go_to_molecule(next)
}

pub fn Editor.go_to_molecule(edit self, index: Size) {
  if @tool is :carry(_, _) { return }
  cursor = @survey.molecules[index].drawing.atoms.key_at(0)
  if not @steer(@tool, cursor, @orientation) { panic("only carried atoms need room") }
}

pub fn Editor.toggle_pen(edit self) {
  @pick(if @tool is :pen { :pointer } else { :pen })
}

// If a bond is being stretched, it's finished first, so that a chain takes one key for each bond.
pub fn Editor.start_bond(edit self, order: Order?) {
  @finish()
  @pick(:bond(@cursor, order))
}

pub fn Editor.choose_ring(edit self, ring: Ring) {
  if @tool is not :ring(_) { @finish() }
  @pick(:ring(ring))
}

pub fn Editor.grab_atom(edit self) {
  point = @atom_at_cursor()
  @finish()
  @pick(:carry(point, Set.of([point])))
}

pub fn Editor.grab_molecule(edit self) {
  point = @atom_at_cursor()
  @finish()
  @pick(:carry(point, Set.of(@shown.molecule_at(point).atoms.keys())))
}

pub fn Editor.reorient(edit self, turn: Orientation) {
  if not @steer(@tool, @cursor, @orientation.followed_by(turn)) { fail Refusal.no_room }
}

// If a bond is being stretched, it ends at this atom.
pub fn Editor.place(edit self, element: Element) {
  point = @cursor
  @change((edit drawing) => drawing.place(point, element))
}

pub fn Editor.erase_atom(edit self) {
  point = @atom_at_cursor()
  @change((edit drawing) => drawing.erase(point))
}

pub fn Editor.erase_molecule(edit self) {
  points = @shown.molecule_at(@atom_at_cursor()).atoms.keys()
  @change((edit drawing) => for point in points { drawing.erase(point) })
}

pub fn Editor.finish(edit self) {
  claim if succeeds { @drawing() == (old @shown).value and @tool is :pointer }

  @change((edit _drawing) => {})
  @pick(:pointer)
}

pub fn Editor.cancel(edit self) { @pick(:pointer) }

pub fn Editor.undo(edit self) {
  claim fails == ((old @history).position() == 0)
  claim @history.has_stepped(old @history, if fails { 0 } else { -1 })

  if not @history.undo() { fail Refusal.nothing_to_undo }
  @tool = :pointer
  show(edit @shown, edit @survey, @history.current.value)
  @finished_survey = @survey
}

pub fn Editor.redo(edit self) {
  claim fails == ((old @history).position() + 1 == (old @history).versions().size)
  claim @history.has_stepped(old @history, if fails { 0 } else { 1 })

  if not @history.redo() { fail Refusal.nothing_to_redo }
  @tool = :pointer
  show(edit @shown, edit @survey, @history.current.value)
  @finished_survey = @survey
}

fn Editor.atom_at_cursor(self) -> Point {
  if not @shown.atoms.has(@cursor) { fail Refusal.no_atom }
  @cursor
}

fn Editor.pick(edit self, take tool: Tool) {
  if not @steer(tool, @cursor, Orientation {}) { panic("atoms are grabbed where they are") }
}

// Returns false, and changes nothing, if carried atoms would land on others.
fn Editor.steer(edit self, take tool: Tool, cursor: Point, orientation: Orientation) -> Bool {
  next = preview(@drawing(), tool, cursor, orientation) else return false
  (@tool, @cursor, @orientation) = (tool, cursor, orientation)
  show(edit @shown, edit @survey, next)
  true
}

// Every edit goes through here. It includes any that's unfinished, and both are undone together.
fn Editor.change(edit self, apply: fn(edit Drawing)) {
  var next = @shown.value
  apply(edit next)
  if not next.atoms.all((point, _) => grid.sheet.has(point)) { fail Refusal.off_the_sheet }

  @history.record(next)
  if @tool is not :pen { @tool = :pointer }
  show(edit @shown, edit @survey, @history.current.value)
  @finished_survey = @survey
}

fn show(edit shown: Frozen<Drawing>, edit survey: Frozen<Survey>, take next: Drawing) {
  proved require survey.is_of(shown.value)
  claim shown.value == old next and survey.is_of(shown.value) and survey.is_of(old next)

  if next == shown.value { return }
  survey = Frozen.of(Survey(next))
  shown = Frozen.of(next)
}

// Returns none if carried atoms would land on others.
fn preview(finished: Drawing, tool: Tool, cursor: Point, orientation: Orientation) -> Drawing? {
  claim if tool is :pointer | :pen { identical(result, some(finished)) }
  claim if tool is :carry(_, _) and result is some(moved) { moved.is_rearrangement_of(finished) }

  var drawing = finished
  match tool {
    :pointer | :pen => {}
    :bond(from, some(order)) => if from != cursor { drawing.join(from, cursor, order) }
    :bond(from, none) => {
      if drawing.order_between(from, cursor) is not none { drawing.set_bond(from, cursor, none) }
    }
    :ring(ring) => ring.stamp(edit drawing, cursor, orientation)
    :carry(grabbed, points) => return drawing.rearranged(point => {
      if points.has(point) { cursor.plus(orientation.apply(point.minus(grabbed))) } else { point }
    })
  }

  drawing
}
