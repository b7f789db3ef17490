// Prints what a call returns or how it fails, so that two machines' answers can be compared.
import ../../agreement { Grammar, Machine, Topic }

// Prints a call's failure, or returns none if it succeeds.
pub fn refusal<E: Shown>(call: fn() fails E) -> Text? {
  call() catch error { return "{error}" }
  none
}

// Prints all of a short worksheet, or else its failure.
pub fn print_worksheet(edit machine: Machine, grammar: Grammar, topic: Topic) -> List<Text> {
  exercises = machine.worksheet(grammar, "s", 5, topic, 5) catch error { return ["{error}"] }
  exercises.map(exercise => "{exercise.prompt()} {exercise.options} {exercise.wrong_choices}")
}
