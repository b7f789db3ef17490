// What to ask of a drawn grammar, and how to tune the machine that's asked.
import random { Rng }
import ../../agreement { Machine, Topic, has }
import ../model { Model }
import ../workspace { Tuning }
import ./drawn { any_value, pick, spellings }

pub fn categories_of(model: Model) -> List<Text> {
  Set.of(model.entries.map(entry => entry.category)).keys()
}

// It may have a name or a value that the grammar lacks, or contradict itself.
pub fn random_topic(model: Model, edit rng: Rng) -> Topic {
  words = model.entries.filter(entry => entry.parts.is_empty())
  paths = ["a", "a.n", "a.n", "a.g", "a.c", "a.a", "b", "b.n", "n", "g"]
  var topic = Topic { category: words[rng.below(words.size)].category }
  for _ in 0..[0, 1, 1, 1, 2][rng.below(5)] {
    stated = words[rng.below(words.size)].features.filter(feature => feature.value is not :tag(_))
    if stated.is_empty() or rng.chance(0.3) {
      topic.values.push(has(pick(edit rng, paths), any_value(edit rng)))
    } else {
      topic.values.push(stated[rng.below(stated.size)])
    }
  }

  if rng.chance(0.5) { topic.practised = pick(edit rng, paths) }
  topic
}

pub fn lemmas(model: Model) -> List<Text> {
  words = model.entries.filter(entry => entry.parts.is_empty())
  Set.of(words.map(word => word.lemma else word.name)).keys()
}

pub fn random_lesson(model: Model, edit rng: Rng) -> List<Text> {
  lemmas(model).filter(_ => rng.chance(0.75))
}

pub fn random_row(edit rng: Rng, size: Size) -> List<Text> {
  List.filled_by(size, _ => spellings[rng.below(spellings.size)])
}

// Lists every row of up to `max_words` of these words.
pub fn all_rows(max_words: Int, words: [Text] = spellings) -> List<List<Text>> {
  if max_words == 0 { return [[]] }
  var rows: List<List<Text>> = [[]]
  for row in all_rows(max_words - 1, words) {
    for word in words { rows.push(row + [word]) }
  }

  rows
}

// A machine with this tuning turns to its memo at once, or nearly. If the memo is small, it keeps
// forgetting, even in the middle of a search.
pub fn tuning(seed: u64) -> Tuning {
  Tuning { capacity: [1, 15, 200, 100_000, 100_000][seed % 5], warm_up: Int(seed % 3) }
}

pub fn tuned_machine(seed: u64, max_steps: Size) -> Machine {
  Machine.tuned(seed, max_steps, tuning(seed))
}
