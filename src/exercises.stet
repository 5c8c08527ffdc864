// An exercise is a set of target molecules for a student to draw.
import ./drawings { Drawing }
import ./pairings { Strictness }
import ./surveys { Molecule, Survey, first_match, is_first_match }

// `drawing` is the teacher's, and may have duplicates and resonance forms.
pub type Exercise {
  pub readonly title: Text,
  pub readonly drawing: Drawing,
  pub readonly targets: List<Molecule>,
}
  claim not @targets.is_empty() and every target in @targets { not target.is_overloaded() }
  claim are_all_different(@targets) and surveys.are_described_truly(@targets)

spec fn are_all_different(molecules: [Molecule]) -> Bool {
  every later in 0..molecules.size {
    every earlier in 0..later { not molecules[later].is_form_of(molecules[earlier]) }
  }
}

// The first drawing of each compound is there, and nothing else is.
spec fn are_the_kinds_in(kinds: [Molecule], drawn: [Molecule]) -> Bool {
  (every kind in kinds {
    any index, molecule in drawn {
      identical(kind.drawing, molecule.drawing)
        and identical(kind.shape, molecule.shape)
        and every earlier in drawn[..index] { not molecule.is_form_of(earlier) }
    }
  })
    and every molecule in drawn {
      any kind in kinds { molecule.is_form_of(kind) }
    }
}

pub table Unsuitable | message: LogLine {
  empty              | "an exercise needs at least one molecule"
  overloaded         | "a target has an atom with too many bonds"
}

pub Unsuitable is Shown {
  fn text(self) -> LogLine { @message }
}

pub fn Exercise.new(title: Str, drawing: Drawing) -> Exercise {
  claim if succeeds {
    any survey: Survey {
      survey.is_of(drawing) and are_the_kinds_in(result.targets, survey.molecules)
    }
  }

  survey = Survey(drawing)
  targets = compounds_in(survey)
  if targets.is_empty() { fail Unsuitable.empty }
  if targets.any(target => target.is_overloaded()) { fail Unsuitable.overloaded }
  Exercise { title, drawing, targets }
}

fn compounds_in(survey: Survey) -> List<Molecule> {
  claim are_all_different(result) and are_the_kinds_in(result, survey.molecules)
  claim surveys.are_described_truly(result)

  drawn = survey.molecules
  var kinds = List<Molecule>()
  for at, molecule in drawn {
    invariant are_all_different(kinds) and are_the_kinds_in(kinds, drawn[..at])
    invariant surveys.are_described_truly(kinds)

    proof repeat_has_a_kind(kinds, drawn, at)
    if molecule.is_new_compound() { kinds.push(molecule.listed_after(kinds)) }
  }

  kinds
}

// A molecule that isn't a new compound is a form of an earlier one, and so of that one's kind.
proof fn repeat_has_a_kind(kinds: [Molecule], drawn: [Molecule], at: Int) {
  require 0 <= at < drawn.size,
    surveys.are_described_truly(drawn),
    are_the_kinds_in(kinds, drawn[..at])
  claim drawn[at].is_form_of(drawn[at])
  claim drawn[at].is_new_compound() or any kind in kinds { drawn[at].is_form_of(kind) }

  trimmed = drawn[at].shape.trimmed
  pairings.alike_if_rearranged(trimmed, trimmed)
  pairings.exact_is_stricter(trimmed, trimmed)
  if drawn[at].likeness is :same_as(original, pairing) {
    pairings.alike_if_paired(pairing, trimmed, drawn[original].shape.trimmed, :exact)
  }

  if drawn[at].likeness is :same_as(earlier, _) | :resonance_of(earlier) {
    prove drawn[at].is_form_of(drawn[..at][earlier])
    prove every kind in kinds {
      if drawn[earlier].is_form_of(kind) { drawn[at].is_form_of(kind) }
    } by {
      pairings.alike_through(
        trimmed,
        drawn[earlier].shape.trimmed,
        kind.shape.trimmed,
        :up_to_resonance,
      )
    }
  }
}

// The position of the molecule that answers a target, and how well it does.
pub data Answer { index: Size, strictness: Strictness }

// A target has an answer exactly when it or a resonance form of it has been drawn.
pub spec fn Exercise.is_marked_by(self, answers: [Answer?], survey: Survey) -> Bool {
  answers.size == @targets.size
    and every at, target in @targets { is_answer(answers[at], target, survey.molecules) }
}

// The first exact drawing wins, even over a resonance form that was drawn before it.
spec fn is_answer(answer: Answer?, target: Molecule, drawn: [Molecule]) -> Bool {
  found = answer else return every molecule in drawn {
    not target.is_form_of(molecule) and not target.is_same_as(molecule)
  }

  is_first_match(found.index, target.shape, drawn, found.strictness)
    and (found.strictness is :exact or every molecule in drawn { not target.is_same_as(molecule) })
}

// Returns an answer for each target.
pub fn Exercise.answers_in(self, survey: Survey) -> List<Answer?> {
  claim @is_marked_by(result, survey)

  // One molecule never answers two targets, even if it's drawn twice or in two forms.
  claim every later in 0..result.size {
    every earlier in 0..later {
      if result[later] is some(one) and result[earlier] is some(other) {
        one.index != other.index
          and not survey.molecules[one.index].is_form_of(survey.molecules[other.index])
      }
    }
  }

  answers = @targets.map(target => answer_to(target, survey.molecules))
  prove every later in 0..answers.size {
    every earlier in 0..later {
      if answers[later] is some(one) and answers[earlier] is some(other) {
        one.index != other.index
          and not survey.molecules[one.index].is_form_of(survey.molecules[other.index])
      }
    }
  } by {
    answers_differ(
      survey.molecules[answers[later]?.index else 0],
      @targets[later],
      survey.molecules[answers[earlier]?.index else 0],
      @targets[earlier],
    )
  }

  answers
}

proof fn answers_differ(one: Molecule, target: Molecule, other: Molecule, other_target: Molecule) {
  require target.is_form_of(one),
    other_target.is_form_of(other),
    not target.is_form_of(other_target)
  claim not identical(one, other) and not one.is_form_of(other)

  pairings.alike_both_ways(other_target.shape.trimmed, other.shape.trimmed, :up_to_resonance)
  if one.is_form_of(other) {
    pairings.alike_through(
      target.shape.trimmed, one.shape.trimmed, other.shape.trimmed, :up_to_resonance,
    )
  }

  if target.is_form_of(other) {
    pairings.alike_through(
      target.shape.trimmed, other.shape.trimmed, other_target.shape.trimmed, :up_to_resonance,
    )
  }
}

fn answer_to(target: Molecule, drawn: [Molecule]) -> Answer? {
  proved require surveys.are_described_truly(drawn)
  claim is_answer(result, target, drawn)
  claim if result is some(answer) { target.is_form_of(drawn[answer.index]) }

  if first_match(target.shape, target.formula, drawn, :exact) is some((index, _)) {
    proof pairings.exact_is_stricter(target.shape.trimmed, drawn[index].shape.trimmed)
    return Answer { index, strictness: :exact }
  }

  (index, _) = try first_match(target.shape, target.formula, drawn, :up_to_resonance)
  Answer { index, strictness: :up_to_resonance }
}
