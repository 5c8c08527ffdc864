// A checklist is the exercise or hunt that the user is working on, with a tick for each target that
// she has found.
import ./exercises { Answer, Exercise }
import ./surveys { Survey }

pub type Source = teacher | hunt

pub type Checklist {
  pub readonly source: Source,
  pub readonly exercise: Frozen<Exercise>,
  pub readonly answers: List<Answer?>,  // For each target, the molecule that answers it.
}
  claim @answers.size == @exercise.targets.size

pub spec fn Checklist.is_right_for(self, drawn: Survey) -> Bool {
  @exercise.is_marked_by(@answers, drawn)
}

pub fn Checklist.new(source: Source, take exercise: Exercise, drawn: Survey) -> Checklist {
  claim result.is_right_for(drawn)

  answers = exercise.answers_in(drawn)
  Checklist { source, exercise: Frozen.of(exercise), answers }
}

pub fn Checklist.mark(edit self, drawn: Survey) {
  claim @is_right_for(drawn)

  @answers = @exercise.answers_in(drawn)
}
