// Times a day's practice material for a full course. With --print, it also prints all of it, so
// that two builds can be compared.
import agreement { Machine }
import ./language

const sentences = 200_000
const exercises = 100_000

fn main() {
  does_print = Env.args() is ["--print"]
  var start = Clock.monotonic()
  grammar = language.grammar()
  lap("built", edit start)

  var machine = Machine(seed: 1), letters = 0
  for _ in 0..sentences {
    text = machine.generate(grammar, "sentence").text()
    letters += text.size
    if does_print { Console.print(text) }
  }

  lap("{sentences} sentences", edit start)

  var wrong = 0
  for _ in 0..exercises {
    exercise = machine.exercise(grammar, "sentence", max_words: 12, max_choices: 3)
    parsed = machine.parse(grammar, "sentence", exercise.sentence.text())
      else panic("a sentence can be parsed")

    if does_print {
      Console.print(exercise.prompt())
      for choice in exercise.wrong_choices { Console.print("  {choice.clash}") }
    }

    for option in exercise.options {
      verdict = machine.judge(parsed, exercise.position, option)
      if verdict is not :fits { wrong += 1 }
      if does_print { Console.print("  {option}: {verdict}") }
    }
  }

  lap("{exercises} exercises", edit start)
  Console.print("{letters} letters, and {wrong} wrong choices")
}

fn lap(what: Str, edit start: MonotonicTime) {
  now = Clock.monotonic()
  Log.line("{what} in {(now - start).ms()} ms")
  start = now
}
