// An exercise is a set of target molecules for a student to draw.
import ./drawings { Drawing }
import ./pairings
import ./surveys { Molecule, Survey }

// No two targets are the same molecule. `drawing` is the teacher's, and may have duplicates.
pub type Exercise {
  pub readonly title: Text,
  pub readonly drawing: Drawing,
  pub readonly targets: List<Molecule>,
}

pub table Unsuitable | message: LogLine {
  empty              | "an exercise needs at least one molecule"
  overloaded         | "a target has an atom with too many bonds"
}

pub Unsuitable is Shown {
  fn text(self) -> LogLine { @message }
}

pub fn Exercise.new(title: Str, drawing: Drawing) -> Exercise {
  targets = Survey(drawing).molecules.filter(molecule => not molecule.is_duplicate())
  if targets.is_empty() { fail Unsuitable.empty }
  if targets.any(target => target.is_overloaded()) { fail Unsuitable.overloaded }
  Exercise { title, drawing, targets }
}

// Returns, for each target, the first of the survey's molecules that is the same.
pub fn Exercise.answers_in(self, survey: Survey) -> List<Size?> {
  @targets.map(target => answer_to(target, survey.molecules))
}

fn answer_to(target: Molecule, drawn: [Molecule]) -> Size? {
  claim if result is some(index) {
    index < drawn.size and any pairing: pairings.Pairing {
      pairings.pairs_up(pairing, drawn[index].shape.skeleton, target.shape.skeleton)
    }
  }

  for index, molecule in drawn {
    if molecule.formula != target.formula { continue }
    if molecule.shape.pairing_with(target.shape) is not none { return index }
  }

  none
}
