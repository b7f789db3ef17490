// Times the work that a machine's memory helps least with: tiny jobs, awkward grammars and
// worksheets.
import agreement { Feature, Grammar, GrammarBuilder, Machine, Topic, has, part, shares }
import ../demo/velari
import ./language
import ./timing { time }

fn main() {
  small = velari.grammar()
  time("compiling two words and making one sentence", 20_000, seed => {
    var machine = Machine(seed)
    machine.generate(two_words(), "sentence").word_count()
  })

  time("a new machine for each Velari sentence", 20_000, seed => {
    var machine = Machine(seed)
    machine.generate(small, "sentence").word_count()
  })

  time("a new machine for each Velari exercise", 20_000, seed => {
    var machine = Machine(seed)
    machine.exercise(small, "sentence").options.size
  })

  var machine = Machine(1)
  dialects = List.filled_by(5, number => dialect(number))
  time("an exercise, in five grammars by turns", 20_000, turn => {
    machine.exercise(dialects[turn % dialects.size], "sentence").options.size
  })

  glossed = glosses_in_sight()
  time("a sentence, if a rule compares glosses", 20_000, _ => {
    machine.generate(glossed, "sentence").word_count()
  })

  time("an exercise, if a rule compares glosses", 5_000, _ => {
    machine.exercise(glossed, "sentence").options.size
  })

  dative: List<Feature> = [has("agreement.case", "dative")]
  articles = Topic { category: "article", values: dative, practised: "agreement.case" }
  one_noun = Topic {
    category: "noun",
    values: [has("gloss", "bab")],
    practised: "agreement.number",
  }

  lesson = Topic { ..articles, lesson: language.lesson() }
  topics = [articles, one_noun]
  grammars = [
    ("the course", language.grammar()),
    ("idioms", language.with_idioms()),
    ("compared glosses", glossed),
  ]
  for (name, grammar) in grammars {
    for topic in topics {
      time("a worksheet of 1,000 on the {topic.category}, with {name}", 1, _ => {
        machine.worksheet(grammar, "sentence", 1_000, topic).size
      })
    }

    time("a worksheet of 1,000 on a lesson of fifty, with {name}", 1, _ => {
      machine.worksheet(grammar, "sentence", 1_000, lesson).size
    })
  }

  plain = brackets([], [], [])
  time("parsing 200 words that can be bracketed in any way", 3, _ => {
    Int(machine.parse(plain, "s", "a ".repeat(200)) is none)
  })

  recording = brackets(
    [shares("tree.left", "left"), shares("tree.right", "right")],
    [shares("tree", "left")],
    [shares("tree", "right")],
  )

  time("giving up on 20 words, if features record the brackets", 1, _ => {
    Int(machine.parse(recording, "s", "a ".repeat(20)) is none) catch _ { 0 }
  })

  time("a sentence of up to 200 of those", 2_000, _ => {
    machine.generate(recording, "s", max_words: 200).word_count()
  })
}

fn two_words() -> Grammar {
  var builder = GrammarBuilder()
  builder.add_word("mira", "noun", [has("number", "singular")])
  builder.add_word("zorat", "verb", [has("number", "singular")])
  agrees = shares("number", "number")
  builder.add_rule("clause", "sentence", [], [part("noun", [agrees]), part("verb", [agrees])])
  builder.compile()
}

fn dialect(number: Int) -> Grammar {
  var builder = GrammarBuilder()
  velari.add_rules(edit builder)
  velari.add_words(edit builder)
  builder.add_word("hey", "greeting", [has("dialect", "{number}")])
  builder.compile()
}

// Three sentences in eight start by saying a stem twice, so no two stems are alike to the rules.
fn glosses_in_sight() -> Grammar {
  var builder = GrammarBuilder()
  language.add_words(edit builder, language.Stems {})
  language.add_rules(edit builder)
  for category in ["noun", "adjective", "verb"] {
    twice = part(category, [shares("gloss", "gloss")])
    builder.add_rule("same stem twice", "sentence", [], [twice, twice, part("clause")])
  }

  builder.compile()
}

fn brackets(whole: [Feature], left: [Feature], right: [Feature]) -> Grammar {
  var builder = GrammarBuilder()
  builder.add_word("a", "s", [has("tree", "leaf")])
  builder.add_rule("join", "s", whole, [part("s", left), part("s", right)])

  // No sentence uses this rule, but without it `tree` would be idle, and a parse wouldn't keep it.
  builder.add_rule("compare", "unused", [], List.filled(2, part("s", [shares("tree", "tree")])))
  builder.compile()
}
