// Prints a worksheet in Velari, with its answers. Give it a number to get a different one.
import agreement { Machine }
import ./velari

fn main() -> u8 {
  seed = read_seed() else {
    Log.line("usage: demo [NUMBER]")
    return 2
  }

  grammar = velari.grammar()
  var machine = Machine(seed)
  for number in 1..=5 {
    exercise = machine.exercise(grammar, "sentence", max_words: 8)
    Console.print("{number}. {exercise.prompt()}  ({exercise.options.join(" / ")})")
    Console.print("   The answer is \"{exercise.answer()}\".")
    for choice in exercise.wrong_choices { Console.print("   {choice.clash}.") }
  }

  0
}

fn read_seed() -> Int? {
  match Env.args() {
    [] => 1
    [number] => number.to_int()
    else => none
  }
}
