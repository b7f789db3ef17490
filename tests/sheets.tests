// Makes worksheets, and sums them up in ways that their order doesn't change.
import ../agreement { Exercise, GrammarBuilder, Machine, Topic }

pub fn sheet(
  take builder: GrammarBuilder,
  topic: Topic,
  seed: u64 = 1,
  count: Size = 10,
) -> List<Exercise> {
  var machine = Machine(seed)
  machine.worksheet(builder.compile(), "S", count, topic)
}

pub fn prompts(exercises: [Exercise]) -> List<Text> {
  exercises.map(exercise => exercise.prompt()).sorted()
}

pub fn keys(exercises: [Exercise]) -> List<Text> {
  lines = exercises.map(exercise => {
    wrong = exercise.wrong_choices.map(choice => choice.word).sorted()
    "{exercise.prompt()}: {exercise.answer()}, not {wrong.join(" or ")}"
  })

  lines.sorted()
}

// The different clashes that a word is offered with.
pub fn clashes_of(word: Str, exercises: [Exercise]) -> List<Text> {
  choices =
    exercises.flat_map(exercise => exercise.wrong_choices.filter(choice => choice.word == word))
  Set.of(choices.map(choice => choice.clash.text())).keys()
}
