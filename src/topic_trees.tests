import random
import ../agreement { GrammarBuilder, has, part }
import ./samples/convert
import ./samples/languages
import ./topic as topics { Topic }

// Spells each tree by its productions' first words, with the blank in brackets.
fn all_trees(take builder: GrammarBuilder, topic: Topic, max_words: Size = 12) -> List<Text> {
  grammar = builder.compile()
  Grammar { syntax, lexicon } = grammar
  root = CategoryId(syntax.category_names.find("S") else panic("the sample has it"))
  var trees = TopicTrees(grammar, root, convert.checked(topic, grammar), max_words)
  var patience = Patience(), budget = Budget { max_steps: 10_000 }, rng = random.new(1)
  var found = List<Text>()
  trees.restart(syntax, edit rng)
  loop {
    match trees.find_next(syntax, edit patience, edit budget, edit rng) {
      :found(TreeWithBlank { tree, position }) => {
        var words = tree.derivation.filter_map(node => {
          Text(lexicon.spellings.text(try lexicon.words.row(u32(node.production)).first()))
        })

        words[position] = "[{words[position]}]"
        found.push(words.join(" "))
      }
      :exhausted => return found.sorted()
      :out_of_patience => patience = Patience()
    }
  }
}

test "each tree that gives the blank its values comes up once, and merely not clashing won't do" {
  topic = Topic { category: "noun", values: [has("case", "dat")] }
  expect all_trees(languages.german(), topic) == [
    "der Hund hilft dem [Hund]",
    "der Hund hilft der [Katze]",
    "die Katze hilft dem [Hund]",
    "die Katze hilft der [Katze]",
  ]

  var builder = languages.german(does_noun_share_case: false)
  builder.add_rule("dedication", "S", [], [part("noun", [has("case", "dat")])])
  expect all_trees(builder, topic) == ["[Hund]", "[Katze]"]
}

test "a tree has room for the words that lead to its blank, and no more than max_words" {
  var builder = GrammarBuilder()
  for word in ["go", "and", "far"] { builder.add_word(word, word, []) }
  builder.add_word("stop", "S", [])
  builder.add_rule("order", "order", [], [part("go"), part("far")])
  builder.add_rule("more", "S", [], [part("order"), part("and"), part("S")])
  expect all_trees(builder, Topic { category: "far" }, 3).is_empty()
  expect all_trees(builder, Topic { category: "far" }, each(4..7)) == ["go [far] and stop"]
  expect all_trees(builder, Topic { category: "far" }, 7).size == 3
  expect all_trees(builder, Topic { category: "S" }, 4) == ["[stop]", "go far and [stop]"]
  expect all_trees(builder, Topic { category: "S" }, 0).is_empty()
}

test "no tree holds a category that the sentence's rules never reach" {
  var builder = languages.german()
  builder.add_word("ach", "cry", [])
  expect all_trees(builder, Topic { category: "cry" }).is_empty()
}
