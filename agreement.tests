fn two_words() -> Grammar {
  var builder = GrammarBuilder()
  builder.add_word("mira", "noun", [group("agreement", [has("number", "singular")])])
  builder.add_word("zorat", "verb", [has("subject.number", "singular")])
  builder.add_word("zorunt", "verb", [has("subject.number", "plural")], lemma: "zorat")
  builder.add_rule(
    "clause",
    "sentence",
    [],
    [part("noun", [shares("agreement", "doer")]), part("verb", [shares("subject", "doer")])],
  )

  builder.compile()
}

test "a clash names each feature as its own word does" {
  var machine = Machine(seed: 1)
  exercise = machine.exercise(two_words(), "sentence")
  clash = Clash {
    first: Side { source: :word(1, "zorunt"), path: "subject.number", value: "plural" },
    second: Side { source: :word(0, "mira"), path: "agreement.number", value: "singular" },
  }

  expect exercise.prompt() == "mira ___" and exercise.answer() == "zorat"
  expect exercise.wrong_choices == [WrongChoice { word: "zorunt", clash }]
  expect machine.judge(exercise.sentence, exercise.position, "zorunt") == :clashes([clash])
}

test "a failure that comes from a limit names it" {
  expect "{GaveUp { max_steps: 5 }}" == "gave up after 5 steps, which is max_steps"
  expect "{NoSentence { max_words: 2 }}" == "no sentence agrees within 2 words, which is max_words"
  expect "{NoWrongChoice { max_sentences: 9 }}"
    == "no word had a wrong choice in 9 sentences, which is max_sentences"
}
