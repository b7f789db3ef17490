// Slips that an author, a teacher or a learner can make. Some are refused, and some raise no error.
import ../agreement { GrammarBuilder, Machine, Topic, has, part }
import ../src/samples/languages { dogs }
import ../src/samples/printing { refusal }
import ./sheets { keys, sheet }

test "a word whose feature's name is misspelled agrees with anything" {
  grammar = dogs(plural_noun_path: "agr.nmu").compile()
  var machine = Machine(1)
  expect machine.parse(grammar, "S", "dogs runs") is not none
  sentence = machine.parse(grammar, "S", "dog runs") else panic("both are singular")
  expect machine.judge(sentence, 0, "dogs") == :fits
}

fn plural_verbs(value_path: Str, practised: Str) -> List<Text> {
  topic = Topic { category: "V", values: [has(value_path, "pl")], practised }
  keys(sheet(dogs(), topic, count: 5))
}

test "a topic that has a known name at the wrong path gives an empty worksheet" {
  expect plural_verbs("agr.num", practised: "agr.num") == ["dogs ___: run, not runs"]
  expect plural_verbs("num", practised: "agr.num").is_empty()
  expect plural_verbs("agr.num", practised: "num").is_empty()
}

test "a spelling has to match byte for byte, in its spaces and its accents" {
  var builder = dogs(), machine = Machine(1)
  for word in ["hot\u{a0}dog", "caf\u{e9}"] { builder.add_word(word, "N", [has("agr.num", "sg")]) }
  grammar = builder.compile()
  expect machine.parse(grammar, "S", "hot dog runs") is none
  sentence = machine.parse(grammar, "S", "hot\u{a0}dog runs") else panic("it has two words")
  expect machine.judge(sentence, 0, "caf\u{e9}") == :fits
  expect machine.judge(sentence, 0, "cafe\u{301}") == :unknown_word
}

test "a slip that's refused is named in plain words" {
  var builder = dogs(), machine = Machine(1)
  expect refusal(() => { _ = machine.generate(dogs().compile(), "poem") })
    == `the grammar has no category "poem"`
  expect refusal(() => builder.add_word("hot dog", "N", []))
    == `the spelling "hot dog" is empty or has a space in it`
  expect refusal(() => builder.add_rule("silence", "S", [], []))
    == `the rule "silence" has no parts`

  builder.add_rule("order", "S", [], [part("vreb")])
  expect refusal(() => { _ = builder.compile() }) == `no words can make up the category "vreb"`
}
