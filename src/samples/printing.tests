// Prints what a call returns or how it fails, so that two machines' answers can be compared.
import ../../agreement { Exercise, Grammar, Machine, Topic }

// Prints just what a learner is asked.
pub fn print_question(exercise: Exercise) -> Text { "{exercise.prompt()} {exercise.options}" }

// Prints the question and its explanations.
pub fn print_exercise(exercise: Exercise) -> Text {
  "{print_question(exercise)} {exercise.wrong_choices}"
}

// Asks a drawn grammar for a short worksheet, and prints its exercises or else its failure.
pub fn try_worksheet(edit machine: Machine, grammar: Grammar, topic: Topic) -> List<Text> {
  machine.worksheet(grammar, "s", 5, topic, 5).map(print_exercise) catch error { ["{error}"] }
}

pub fn text_or_failure<E: Shown>(call: fn() -> Text fails E) -> Text {
  call() catch error { "{error}" }
}

// Prints a call's failure, or returns none if it succeeds.
pub fn refusal<E: Shown>(call: fn() fails E) -> Text? {
  call() catch error { return "{error}" }
  none
}
