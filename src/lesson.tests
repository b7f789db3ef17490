import ../agreement { GrammarBuilder, has }
import ./samples/convert
import ./samples/languages
import ./syntax { CategoryId }

// Spells each of a lesson's word sets that has a reading of this category.
fn sets_in(category: Str, take builder: GrammarBuilder, lemmas: [Text]) -> List<Text> {
  grammar = builder.compile()
  Grammar { syntax, lexicon } = grammar
  vocabulary = convert.vocabulary(grammar, lemmas)
  id = CategoryId(syntax.category_names.find(category) else panic("the sample has it"))
  vocabulary.sets_in(id).map(set => lexicon.spellings.join(vocabulary.word_sets.row(set)))
}

test "a lesson has every form of its lemmas, in an order that its own doesn't change" {
  lemmas: List<Text> = each(["der", "Hund", "Mann", "Hund"], ["Mann", "der", "Hund", "der"])
  expect sets_in("article", languages.primer(), lemmas) == ["der", "den", "dem", "die"]
  expect sets_in("noun", languages.primer(), lemmas) == ["Hund Mann"]
  expect sets_in("verb", languages.primer(), lemmas).is_empty()
}

test "a spelling doesn't bring in its readings that have another lemma" {
  var builder = languages.primer()
  builder.add_word("Hund", "verb", [has("obj", "dat")], lemma: "hunden")
  expect sets_in("verb", builder, ["Hund"]).is_empty()
  expect sets_in("verb", builder, ["hunden"]) == ["Hund"]
  expect sets_in("noun", builder, ["hunden"]).is_empty()
}

test "words aren't alike if they differ in the lesson's readings, or in those outside it" {
  var builder = languages.primer()
  for noun in ["See", "Kiefer"] {
    builder.add_word(noun, "noun", [has("gen", "m")], lemma: "der {noun}")
    builder.add_word(noun, "noun", [has("gen", "f")], lemma: "die {noun}")
  }

  expect sets_in("noun", builder, ["Hund", "der See", "der Kiefer"]) == ["Hund", "See Kiefer"]
  expect sets_in("noun", builder, ["der See", "die Kiefer"]) == ["See", "Kiefer"]
}
