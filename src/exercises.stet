// An exercise is a set of target molecules for a student to draw.
import ./drawings { Drawing }
import ./formulas
import ./pairings
import ./surveys { Molecule, Survey }

// `drawing` is the teacher's, and may have duplicates.
pub type Exercise {
  pub readonly title: Text,
  pub readonly drawing: Drawing,
  pub readonly targets: List<Molecule>,
}
  claim not @targets.is_empty() and every target in @targets { not target.is_overloaded() }
  claim are_all_different(@targets) and surveys.are_described_truly(@targets)

spec fn are_all_different(molecules: [Molecule]) -> Bool {
  every later in 0..molecules.size {
    every earlier in 0..later { not molecules[later].is_same_as(molecules[earlier]) }
  }
}

// Each kind of molecule that was drawn is there, and nothing else is.
spec fn are_the_kinds_in(kinds: [Molecule], drawn: [Molecule]) -> Bool {
  (every kind in kinds {
    any molecule in drawn {
      identical(kind.drawing, molecule.drawing) and identical(kind.shape, molecule.shape)
    }
  })
    and every molecule in drawn {
      any kind in kinds { molecule.is_same_as(kind) }
    }
}

pub table Unsuitable | message: LogLine {
  empty              | "an exercise needs at least one molecule"
  overloaded         | "a target has an atom with too many bonds"
}

pub Unsuitable is Shown {
  fn text(self) -> LogLine { @message }
}

pub fn Exercise.new(title: Str, drawing: Drawing) -> Exercise {
  claim if succeeds {
    any survey: Survey {
      survey.is_of(drawing) and are_the_kinds_in(result.targets, survey.molecules)
    }
  }

  survey = Survey(drawing)
  targets = without_duplicates(survey)
  if targets.is_empty() { fail Unsuitable.empty }
  if targets.any(target => target.is_overloaded()) { fail Unsuitable.overloaded }
  Exercise { title, drawing, targets }
}

fn without_duplicates(survey: Survey) -> List<Molecule> {
  claim are_all_different(result) and are_the_kinds_in(result, survey.molecules)
  claim surveys.are_described_truly(result)

  drawn = survey.molecules
  var kinds = List<Molecule>()
  for at, molecule in drawn {
    invariant are_all_different(kinds) and are_the_kinds_in(kinds, drawn[..at])
    invariant surveys.are_described_truly(kinds)

    proof pairings.alike_if_rearranged(molecule.shape.skeleton, molecule.shape.skeleton)
    proof if molecule.likeness is :same_as(original, pairing) {
      pairings.alike_if_paired(
        pairing,
        molecule.shape.skeleton,
        drawn[original].shape.skeleton,
        :exact,
      )
      prove every kind in kinds {
        if drawn[original].is_same_as(kind) { molecule.is_same_as(kind) }
      } by {
        pairings.alike_through(
          molecule.shape.skeleton,
          drawn[original].shape.skeleton,
          kind.shape.skeleton,
          :exact,
        )
      }
    }

    if not molecule.is_duplicate() { kinds.push(molecule.listed_after(kinds)) }
  }

  kinds
}

// A target has an answer exactly when it's been drawn, and the answer is a drawing of it.
pub spec fn Exercise.is_marked_by(self, answers: [Size?], survey: Survey) -> Bool {
  answers.size == @targets.size
    and every at, target in @targets { is_answer(answers[at], target, survey.molecules) }
}

spec fn is_answer(answer: Size?, target: Molecule, drawn: [Molecule]) -> Bool {
  if answer is some(index) {
    index < drawn.size and drawn[index].is_same_as(target)
  } else {
    every molecule in drawn { not molecule.is_same_as(target) }
  }
}

// Returns, for each target, the first of the survey's molecules that is the same.
pub fn Exercise.answers_in(self, survey: Survey) -> List<Size?> {
  claim @is_marked_by(result, survey)

  // One molecule never ticks off two targets, even if it's drawn twice.
  claim every later in 0..result.size {
    every earlier in 0..later {
      if result[later] is some(one) and result[earlier] is some(other) {
        one != other and not survey.molecules[one].is_same_as(survey.molecules[other])
      }
    }
  }

  answers = @targets.map(target => answer_to(target, survey.molecules))
  prove every later in 0..answers.size {
    every earlier in 0..later {
      if answers[later] is some(one) and answers[earlier] is some(other) {
        one != other and not survey.molecules[one].is_same_as(survey.molecules[other])
      }
    }
  } by {
    answers_differ(
      survey.molecules[answers[later] else 0],
      @targets[later],
      survey.molecules[answers[earlier] else 0],
      @targets[earlier],
    )
  }

  answers
}

proof fn answers_differ(one: Molecule, target: Molecule, other: Molecule, other_target: Molecule) {
  require one.is_same_as(target),
    other.is_same_as(other_target),
    not target.is_same_as(other_target)
  claim not identical(one, other) and not one.is_same_as(other)

  pairings.alike_both_ways(one.shape.skeleton, target.shape.skeleton, :exact)
  pairings.alike_if_rearranged(one.shape.skeleton, one.shape.skeleton)
  if one.is_same_as(other) {
    pairings.alike_through(
      target.shape.skeleton, other.shape.skeleton, other_target.shape.skeleton, :exact,
    )
  }
}

fn answer_to(target: Molecule, drawn: [Molecule]) -> Size? {
  claim is_answer(result, target, drawn)

  for index, molecule in drawn {
    proof formulas.alike_have_same_formula(
      molecule.shape.skeleton, molecule.formula, target.shape.skeleton, target.formula,
    )
    if molecule.formula != target.formula { continue }
    if molecule.shape.pairing_with(target.shape, :exact) is not none { return index }
  }

  none
}
