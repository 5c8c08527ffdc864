// The state of the interface.
import ./checklists { Checklist }
import ./drawings { Drawing }
import ./editors { Editor }
import ./exercises { Exercise }
import ./exports { Export }
import ./grid { Bounds, Point }
import ./hints
import ./hunts
import ./labels { View }
import ./surveys { Molecule }

pub type Dialog =
  | help
  | ask_title(Export)
  | ask_to_replace(Export)
  | ask_formula
  | picture(Frozen<Drawing>)

pub data App {
  editor: Editor,
  dialog: Dialog? = none,
  checklist: Checklist? = none,
  corner: Point,                      // The point at the top left of the pad.
  selected: Size = 0,                 // The molecule that's selected in the list.
  save_problem: Text? = none,         // This is shown until a save works.
  title: Text = "",                   // What was last typed as an export's title.
  formula: Text = "",                 // What has been typed as a hunt's formula.
  notice: Text = "",                  // This is shown until the next key.
  has_hinted: Bool = false,           // Whether the last key described a target.
  shows_match_numbers: Bool = false,  // Whether `m` is on.
  view: View = :usual,
}

pub fn App.new(take drawing: Drawing) -> App {
  editor = Editor(drawing)
  App { corner: editor.cursor.minus(Point(1, 1)), editor }
}

// An edit that isn't finished, such as a ring that's still being chosen, doesn't count as drawn.
pub spec fn App.has_right_answers(self) -> Bool {
  if @checklist is some(checklist) {
    checklist.is_right_for(@editor.finished_survey.value)
  } else {
    true
  }
}

pub fn App.start_exercise(edit self, take exercise: Exercise) {
  claim @has_right_answers() and identical(@editor, old @editor)

  @checklist = Checklist(:teacher, exercise, @editor.finished_survey.value)
}

pub fn App.start_hunt(edit self, take hunt: Exercise) {
  claim @has_right_answers() and identical(@editor, old @editor)

  @checklist = Checklist(:hunt, hunt, @editor.finished_survey.value)
}

pub fn App.ask_for_formula(edit self) {
  claim if succeeds { @editor.drawing() == (old @editor).shown.value }

  @editor.finish()
  if @checklist?.source == :teacher {
    @notice = "A hunt can't be started in an exercise."
  } else {
    @formula.clear()
    @dialog = :ask_formula
  }
}

// Hunts for the formula that was typed, or else for that of the molecule at the cursor. With
// neither, it ends the hunt.
pub fn App.answer_formula(edit self) {
  // A refusal changes nothing at all, and a hunt ticks only what has been drawn.
  claim if fails { identical(self, old self) } else { @has_right_answers() }
  claim identical(@editor, old @editor)

  if not @formula.is_blank() {
    @start_hunt(hunts.hunt_for(hunts.read_formula(@formula)))
  } else if @editor.survey.index_at(@editor.cursor) is some(index) {
    @start_hunt(hunts.hunt_for(@editor.survey.molecules[index].formula))
  } else {
    @checklist = none
  }

  @dialog = none
}

pub fn App.mark_answers(edit self) {
  claim @has_right_answers()

  if edit @checklist is some(checklist) { checklist.mark(@editor.finished_survey.value) }
}

// What's on the screen is what the user expects to export, so an unfinished edit is kept.
pub fn App.open_export(edit self, export: Export) {
  @editor.finish()
  @dialog = :ask_title(export)
}

spec fn App.has_drawn(self, target: Molecule) -> Bool {
  any molecule in @editor.finished_survey.molecules {
    target.is_form_of(molecule) or target.is_same_as(molecule)
  }
}

// An unfinished edit is kept, so that the hint isn't about the molecule that she has just drawn.
pub fn App.give_hint(edit self, with_picture: Bool) {
  claim if succeeds {
    @editor.drawing() == (old @editor).shown.value and @has_right_answers()
  }

  // Unless every target has been drawn, it describes one that hasn't, and shows no other.
  claim if succeeds and @checklist is some(checklist) {
    targets = checklist.exercise.targets
    (every target in targets { @has_drawn(target) }) or any target in targets {
      not @has_drawn(target)
        and @notice == hints.description(target)
        and if with_picture {
          @dialog is some(:picture(shown)) and identical(shown.value, target.drawing)
        } else {
          identical(@dialog, old @dialog)
        }
    }
  }

  @editor.finish()
  @mark_answers()
  checklist = @checklist else {
    @notice = "There are no targets. Press a to hunt for isomers."
    return
  }

  index = hints.first_missing(checklist.exercise.value, checklist.answers) else {
    @notice = "Nothing is missing."
    return
  }

  target = checklist.exercise.targets[index]
  @notice = hints.description(target)
  if with_picture { @dialog = :picture(Frozen.of(target.drawing)) } else { @has_hinted = true }
}

// Scrolls as little as possible to show the cursor. If there's room, it shows the molecule there
// and the points around the cursor too.
pub fn App.scroll_to_cursor(edit self, visible: Point) {
  cursor = @editor.cursor
  if @editor.survey.index_at(cursor) is some(index) {
    @scroll_to(Bounds.around(@editor.survey.molecules[index].drawing.atoms.keys()), visible)
  }

  @scroll_to(Bounds.around([cursor.minus(Point(1, 1)), cursor.plus(Point(1, 1))]), visible)
  @scroll_to(Bounds.around([cursor]), visible)
}

fn App.scroll_to(edit self, wanted: Bounds, visible: Point) {
  @corner.x = scrolled(@corner.x, visible.x, wanted.left, wanted.right)
  @corner.y = scrolled(@corner.y, visible.y, wanted.top, wanted.bottom)
}

fn scrolled(first: Int, count: Int, low: Int, high: Int) -> Int {
  if high - low < count { first.clamp(high - (count - 1), low) } else { first }
}
