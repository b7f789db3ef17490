// Prints some exercises in Velari, and then a worksheet on one topic, with their answers. Give it a
// number to get different ones.
import agreement { Exercise, Machine, Topic, has }
import ./velari

fn main() -> u8 {
  seed = read_seed() else {
    Log.line("usage: demo [NUMBER]")
    return 2
  }

  grammar = velari.grammar()
  var machine = Machine(seed)
  Console.print("Mixed practice")
  for number in 1..=5 {
    show(number, machine.exercise(grammar, "sentence", max_words: 8))
  }

  Console.print("\nThe case of dative articles, in the words of lesson one")
  topic = Topic {
    category: "article",
    values: [has("agreement.case", "dative")],
    practised: "agreement.case",
    lesson: ["l", "dorn", "mir", "zor", "hul", "su"],
  }

  for at, exercise in machine.worksheet(grammar, "sentence", 5, topic, max_words: 8) {
    show(at + 1, exercise)
  }

  0
}

fn show(number: Int, exercise: Exercise) {
  Console.print("{number}. {exercise.prompt()}  ({exercise.options.join(" / ")})")
  Console.print("   The answer is \"{exercise.answer()}\".")
  for choice in exercise.wrong_choices { Console.print("   {choice.clash}.") }
}

fn read_seed() -> Int? {
  match Env.args() {
    [] => 1
    [number] => number.to_int()
    else => none
  }
}
