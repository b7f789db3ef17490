import random
import sim
import ../agreement { GaveUp, Grammar, GrammarBuilder, Machine, has, part, shares }
import ./samples/drawn
import ./samples/languages
import ./samples/not_idle { add_comparing_rule, add_tying_rule }
import ./samples/requests

fn is_english(text: Str) -> Bool {
  var machine = Machine(1)
  machine.parse(languages.english(), "sentence", text) is not none
}

test is_english {
  "the sheep run"           => true
  "the sheep runs"          => true
  "  she sees\tthese dogs " => true
  "this sheep run"          => false
  "she sees I"              => false
  "the dog"                 => false
  "the dog runs runs"       => false
  "the wolf runs"           => false
  ""                        => false
}

// Any two neighbors can be joined, so n words have over 2^n trees.
fn any_bracketing() -> GrammarBuilder {
  var builder = GrammarBuilder()
  builder.add_word("a", "s", [has("n", "one")])
  builder.add_word("b", "s", [has("n", "many")])
  same = shares("n", "n")
  builder.add_rule("join", "s", [same], [part("s", [same]), part("s", [same])])
  builder
}

test "many trees over the same words don't make a parse slow" {
  grammar = any_bracketing().compile()
  var machine = Machine(1, max_steps: 20_000), hasty = Machine(1, max_steps: 100)
  expect machine.parse(grammar, "s", "a ".repeat(40)) is not none
  expect machine.parse(grammar, "s", "a ".repeat(40) + "b") is none
  expect hasty.parse(grammar, "s", "a ".repeat(40)) fails GaveUp { max_steps: 100 }
}

test "the features that a parse keeps count against its limit" {
  var builder = GrammarBuilder()
  builder.add_word("a", "word", List.filled_by(100, n => has("all.f{n}", "x")))
  builder.add_rule("lift", "s", [shares("all", "all")], [part("word", [shares("all", "all")])])
  add_comparing_rule(edit builder, "s", "all")
  var frugal = Machine(1, max_steps: 100), ample = Machine(1, max_steps: 102)
  expect frugal.parse(builder.compile(), "s", "a") fails GaveUp { max_steps: 100 }
  expect ample.parse(builder.compile(), "s", "a") is not none
}

test "what a machine has parsed before doesn't change when it gives up" (seed: u64) {
  var rng = random.new(seed)
  (_, grammar) = drawn.tangled_grammar(edit rng)
  max_steps = rng.below(40)
  var used = Machine(1, max_steps), words = requests.random_row(edit rng, 4)
  for _ in 0..20 {
    var fresh = Machine(1, max_steps)
    words[rng.below(4)] = drawn.spellings[rng.below(4)]
    expect outcome(edit used, grammar, words) == outcome(edit fresh, grammar, words)
  }
}

fn outcome(edit machine: Machine, grammar: Grammar, words: [Text]) -> Text {
  "{machine.parse(grammar, "s", words.join(" ")) is none}" catch error { "{error}" }
}

test "features can grow far past the size of any rule" {
  var builder = GrammarBuilder()
  builder.add_word("zero", "count", [has("n", "zero")])
  builder.add_word("more", "more", [])
  builder.add_rule(
    "more",
    "count",
    [shares("n.after", "n")],
    [part("count", [shares("n", "n")]), part("more")],
  )

  builder.add_rule("equal", "s", [], List.filled(2, part("count", [shares("n", "n")])))
  grammar = builder.compile()
  var machine = Machine(1)
  count = "zero " + "more ".repeat(60)
  expect machine.parse(grammar, "s", count + count) is not none
  expect machine.parse(grammar, "s", count + count + "more") is none
}

test "words are parsed just when the model accepts them" (seed: u64) {
  var rng = random.new(seed), machine = Machine(seed)
  (model, grammar) = drawn.tangled_grammar(edit rng)
  long_rows = List.filled_by(10, _ => requests.random_row(edit rng, rng.between(4, 5)))
  for words in requests.all_rows(3) + long_rows {
    parsed = machine.parse(grammar, "s", words.join(" "))
    expect (parsed is not none) == model.accepts("s", words)
    if parsed is some(sentence) { expect sentence.words() == words }
  }
}

// Two of this word make a phrase in `readings` squared ways, each with different features.
fn add_ambiguous_pair(edit builder: GrammarBuilder, word: Str, category: Str, readings: Int) {
  add_tying_rule(edit builder, category, "n")
  for n in 0..readings { builder.add_word(word, word, [has("n", "{n}")]) }
  builder.add_rule(
    category,
    category,
    [shares("n.left", "left"), shares("n.right", "right")],
    [part(word, [shares("n", "left")]), part(word, [shares("n", "right")])],
  )
}

test "two very ambiguous phrases side by side don't stall a parse" {
  var builder = GrammarBuilder(), machine = Machine(1)
  add_ambiguous_pair(edit builder, "a", "first", 400)
  add_ambiguous_pair(edit builder, "b", "second", 400)
  add_tying_rule(edit builder, "s", "n")
  builder.add_word("c", "c", [])
  builder.add_rule("rest", "rest", [], [part("second"), part("c")])
  builder.add_rule(
    "all",
    "s",
    [shares("n", "n")],
    [part("first", [shares("n", "n")]), part("rest")],
  )
  expect machine.parse(builder.compile(), "s", "a a b b c") is not none
}

// Why an item that ends where a phrase starts has no use for it.
type Obstacle = other_category | other_next_word | too_few_words

test "a parse of few steps is quick, whatever keeps its many items from its many phrases" {
  var builder = GrammarBuilder(), machine = Machine(1)
  add_ambiguous_pair(edit builder, "a", "first", 400)

  // The phrases that start after the first one differ in their features, or in where they end.
  is_long = each(false, true)
  add_ambiguous_pair(edit builder, "b", "second", if is_long { 1 } else { 400 })
  builder.add_rule("longer", "second", [], [part("second"), part("more")])
  for word in ["more", "end", "other"] { builder.add_word(word, word, []) }
  builder.add_rule("rest", "rest", [], [part("second"), part("end")])
  builder.add_rule("good", "s", [], [part("first"), part("rest")])

  // The other rules keep the first phrase's features, so their items take turns, with one each for
  // every way to read it.
  needs: List<Text> = match each(Obstacle.all) {
    :other_category => ["other", "end"]
    :other_next_word => ["second", "other"]
    :too_few_words => ["second", "end", "end"]
  }

  kept = [shares("n", "n")]
  add_tying_rule(edit builder, "s", "n")
  builder.add_rule(
    "crowd",
    "s",
    kept,
    [part("first", kept)] + needs.map(category => part(category)),
  )
  builder.add_rule("crowd", "s", kept, [part("first", kept), part("rest"), part("end")])
  text = "a a b b " + "more ".repeat(if is_long { 100_000 } else { 0 }) + "end"
  expect machine.parse(builder.compile(), "s", text) is not none
}

// A chart and its memo, without the machine, which allocates to read a text and to return a
// sentence.
type Parser { grammar: Grammar, category: CategoryId, memo: Memo, chart: Chart = Chart() }

fn Parser.new(grammar: Grammar, category: Str) -> Parser {
  number = grammar.syntax.category_names.find(category) else panic("the grammar has it")
  Parser { grammar, category: CategoryId(number), memo: Memo(grammar.syntax, 100_000) }
}

// Returns whether the words were parsed, and how many bytes that allocated.
fn Parser.measure(edit self, text: Str) -> (Bool, Int) {
  spellings = @grammar.lexicon.spellings.find_words(text) else panic("the grammar has them")
  words = spellings.map(spelling => @grammar.lexicon.kinds[spelling])
  @memo.make_room(@grammar.syntax)
  var is_parsed = false
  bytes = sim.bytes_allocated(() => {
    is_parsed = @chart.parse(@grammar.syntax, @category, words, edit @memo, 1_000_000) is not none
  })

  (is_parsed, bytes)
}

// The chart has only parsed the good text, so it has room for what succeeds, and has seen no
// failure.
fn expect_free_refusal(grammar: Grammar, good: Str, bad: Str) {
  var parser = Parser(grammar, "S")
  _ = parser.measure(bad)
  parser.chart = Chart()
  expect parser.measure(good) is (true, bytes) and bytes > 0
  for _ in 0..3 { expect parser.measure(bad) == (false, 0) }
}

test "an attempt that fails at a rule's later part allocates nothing" {
  var machine = Machine(1)
  expect machine.parse(languages.sheep(), "S", "these dog runs") is none
  expect_free_refusal(languages.sheep(), good: "this dog runs", bad: "these dog runs")
}

// Each of its rules asks for two good words, and the first of those leaves an item for each rule.
fn pairs(rule_count: Int) -> Grammar {
  var builder = GrammarBuilder()
  for word in ["good", "bad"] { builder.add_word(word, "word", [has("is", word)]) }
  for _ in 0..rule_count {
    builder.add_rule("pair", "S", [], List.filled(2, part("word", [has("is", "good")])))
  }

  builder.compile()
}

test "an attempt that fails at a rule's first part allocates nothing" {
  expect_free_refusal(pairs(1), good: "good good", bad: "bad good")
}

test "attempts that fail against a crowded column allocate nothing" {
  expect_free_refusal(
    pairs(each(few_edges, few_edges + 1, 300)),
    good: "good good",
    bad: "good bad",
  )
}

// The second parse tries the last word again, and what succeeds there already has its room.
test "no failed attempt allocates, among those that succeed in a random grammar" (seed: u64) {
  var rng = random.new(seed)
  (model, grammar) = drawn.tangled_or_course_grammar(edit rng)
  var parser = Parser(grammar, "s")
  spellings = model.spellings()
  for _ in 0..30 {
    text = List.filled_by(rng.between(1, 4), _ => spellings[rng.below(spellings.size)]).join(" ")
    (is_parsed, _) = parser.measure(text)
    expect parser.measure(text) == (is_parsed, 0)
  }
}
