// Which target a hint is about, and what it says.
import ./exercises { Answer, Exercise }
import ./outlines { outline_of }
import ./surveys { Molecule }

// Returns the position of the target that has the panel's first ○. The panel has a row for each
// formula, so an earlier target may be missing too, in a later row.
pub fn first_missing(exercise: Exercise, answers: [Answer?]) -> Size? {
  require answers.size == exercise.targets.size
  claim if result is some(index) {
    index < answers.size and answers[index] is none
  } else {
    every answer in answers { answer is not none }
  }

  var rows = Map<Text, Size>(), missing = List<(Size, Size)>()
  for index, target in exercise.targets {
    row = rows.get_or_insert(target.formula.text(), index)
    if answers[index] is none { missing.push((row, index)) }
  }

  (_, first) = try missing.min()
  first
}

pub fn description(target: Molecule) -> Text {
  "Missing: {target.formula.text()} with {outline_of(target.drawing).text()}."
}
