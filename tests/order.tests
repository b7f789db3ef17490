// It mustn't matter where in a rule the word stands that decides the others.
import ../agreement { Machine, Topic }
import ./giving as language { Giving, nominative_articles }

// This is a hundredth of the default, so no call can be slow either.
const max_steps = 100_000

test "sentences, exercises and worksheets are found wherever the verb stands" {
  grammar = Giving(verb_position: each(0..4)).builder.compile()
  var machine = Machine(1, max_steps)
  for _ in 0..1_000 { expect machine.generate(grammar, "S") succeeds }
  for _ in 0..100 { expect machine.exercise(grammar, "S") succeeds }
  for _ in 0..10 {
    expect machine.worksheet(grammar, "S", 20, nominative_articles).size == 20
  }
}

test "so they are if the verb has more forms than the words that it decides, or a lesson has few" {
  var giving = Giving(verb_position: 3), machine = Machine(1, max_steps)
  topic = Topic { ..nominative_articles, lesson: each(none, giving.lemmas) }
  for giver in 0..20 {
    for taker in 0..20 { giving.add_verbs("hand", giver, taker) }
  }

  grammar = giving.builder.compile()
  for _ in 0..10 { expect machine.worksheet(grammar, "S", 20, topic).size == 20 }
}
