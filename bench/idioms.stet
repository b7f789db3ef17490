// Times the course with ten idioms, and with one. It fails if that crawls, or an idiom isn't used.
import agreement { Machine }
import ./language

fn main() -> u8 {
  if [10, 1].all(count => is_quick_with(count)) { 0 } else { 1 }
}

fn is_quick_with(count: Size) -> Bool {
  grammar = language.with_idioms(count)
  var machine = Machine(seed: 1)
  start = Clock.monotonic()
  texts = List.filled_by(30_000, _ => machine.generate(grammar, "sentence").text())
  middle = Clock.monotonic()
  for _ in 0..1_000 { _ = machine.exercise(grammar, "sentence") }
  (sentences, exercises) = (middle - start, Clock.monotonic() - middle)

  used =
    language.idioms[..count].count(((verb, noun)) => texts.any(text => has_idiom(text, verb, noun)))
  Console.print("{used} of {count} idioms used")
  Console.print("  30,000 sentences in {sentences.ms()} ms, 1,000 exercises in {exercises.ms()} ms")
  used == count and sentences < 3s and exercises < 1s
}

// No other rule puts a noun right after a verb.
fn has_idiom(text: Str, verb: Str, noun: Str) -> Bool {
  ["on", "am"].any(ending => "{text} ".contains(" {verb}at {noun}{ending} "))
}
