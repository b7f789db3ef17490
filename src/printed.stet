// Keeps the sentences and prompts that a worksheet has, and spells frames so that none repeats.
import random { Rng }
import ./answers { Answers }
import ./budget { Budget, GaveUp }
import ./dictionary { SpellingId }
import ./frames { Frame }
import ./grammar { Grammar }
import ./odometer { Odometer }
import ./sentence { Sentence, default_gap }
import ./shuffle { Shuffle }
import ./syntax { ProductionId }
import ./vocabulary { Vocabulary, WordSetId }

// All that decides how a frame can be spelled. Frames of different trees may have the same key.
data FrameKey { position: Int, answer: ProductionId, sets: List<WordSetId> }

internal type Printed {
  internal readonly sentences: Set<Text> = Set(),
  internal readonly prompts: Set<Text> = Set(),
  // The frames that have nothing new left. It can take a step for each exercise to find that out.
  used_up: Set<FrameKey> = Set(),
}

internal fn Printed.new() -> Printed { Printed {} }

internal fn Printed.add(edit self, sentence: Sentence, position: Int) {
  @sentences.add(sentence.text())
  @prompts.add(sentence.prompt(position, default_gap))
}

internal spec fn Printed.lacks(self, sentence: Text, prompt: Text) -> Bool {
  not @sentences.has(sentence) and not @prompts.has(prompt)
}

// Spells a frame with one of the answers in its blank, and a word from each of its sets around it.
// Returns none if every way to do that repeats a sentence or a prompt.
internal fn Printed.spell_anew(
  edit self,
  grammar: Grammar,
  vocabulary: Vocabulary,
  frame: Frame,
  answers: Answers,
  edit budget: Budget,
  edit rng: Rng,
) -> Sentence? fails GaveUp {
  claim @sentences == old @sentences and @prompts == old @prompts
  claim if succeeds and result is some(made) {
    @lacks(made.text(), made.prompt(frame.outline.position, default_gap))
  }

  position = frame.outline.position
  key = FrameKey { position, answer: answers.production, sets: frame.sets(vocabulary) }
  if @used_up.has(key) { return none }

  (sets, word_sets) = (key.sets[..], vocabulary.word_sets)
  var sentence =
    Sentence(grammar, frame.outline.tree.derivation, List.filled(sets.size + 1, SpellingId(0)))
  var words = Odometer(sets.map(set => Shuffle(u32(word_sets.row(set).size), edit rng)))
  while words.turn() {
    for at, number in words.numbers {
      sentence.respell(at + Int(at >= position), word_sets.row(sets[at])[number])
    }

    for at in Shuffle(u32(answers.spellings.size), edit rng) {
      budget.spend()
      sentence.respell(position, answers.spellings[at])
      if @prompts.has(sentence.prompt(position, default_gap)) { break }
      if not @sentences.has(sentence.text()) { return sentence }
    }
  }

  @used_up.add(key)
  none
}
