// Scraps of real languages, for tests that name their words, and some topics for the German ones.
import ../../agreement { Grammar, GrammarBuilder, Topic, has, part, shares }

// A scrap of English, in which "sheep" and "the" are both singular and plural.
pub fn english() -> Grammar {
  singular = has("agreement.number", "singular")
  plural = has("agreement.number", "plural")
  first = has("agreement.person", "first")
  third = has("agreement.person", "third")

  var builder = GrammarBuilder()
  builder.add_word("the", "article", [])
  builder.add_word("this", "article", [singular])
  builder.add_word("these", "article", [plural])
  for (one, many) in [("dog", "dogs"), ("cat", "cats"), ("sheep", "sheep")] {
    builder.add_word(one, "noun", [singular, third])
    builder.add_word(many, "noun", [plural, third], lemma: one)
  }

  for (subject, object, person) in [("I", "me", first), ("she", "her", third)] {
    builder.add_word(subject, "phrase", [singular, person, has("case", "subject")])
    builder.add_word(object, "phrase", [singular, person, has("case", "object")])
  }

  for (verb, category) in [("run", "verb"), ("walk", "verb"), ("see", "transitive")] {
    builder.add_word(verb, category, [plural])
    builder.add_word(verb, category, [singular, first])
    builder.add_word("{verb}s", category, [singular, third], lemma: verb)
  }

  agrees = shares("agreement", "agreement")
  subject = part("phrase", [agrees, has("case", "subject")])
  object = part("phrase", [has("case", "object")])
  builder.add_rule(
    "phrase",
    "phrase",
    [agrees],
    [part("article", [agrees]), part("noun", [agrees])],
  )
  builder.add_rule("clause", "sentence", [], [subject, part("verb", [agrees])])
  builder.add_rule(
    "transitive clause",
    "sentence",
    [],
    [subject, part("transitive", [agrees]), object],
  )
  builder.compile()
}

// A smaller scrap, whose only feature is a number.
pub fn sheep() -> Grammar {
  var builder = GrammarBuilder()
  builder.add_word("dog", "noun", [has("num", "sg")])
  for (category, one, many) in [
    ("article", "this", "these"),
    ("noun", "sheep", "sheep"),
    ("verb", "runs", "run"),
  ] {
    builder.add_word(one, category, [has("num", "sg")])
    builder.add_word(many, category, [has("num", "pl")])
  }

  parts = ["article", "noun", "verb"].map(category => part(category, [shares("num", "num")]))
  builder.add_rule("clause", "S", [], parts)
  builder.compile()
}

// The smallest scrap, whose only sentences are "dog runs" and "dogs run".
pub fn dogs(plural_noun_path: Str = "agr.num") -> GrammarBuilder {
  var builder = GrammarBuilder()
  builder.add_word("dog", "N", [has("agr.num", "sg")])
  builder.add_word("dogs", "N", [has(plural_noun_path, "pl")])
  builder.add_word("runs", "V", [has("agr.num", "sg")])
  builder.add_word("run", "V", [has("agr.num", "pl")])
  agrees = shares("agr.num", "num")
  builder.add_rule("clause", "S", [], [part("N", [agrees]), part("V", [agrees])])
  builder
}

// A scrap of German, whose nouns have a gloss and state no case.
pub fn german(does_noun_share_case: Bool = true, article_lemma: Str? = none) -> GrammarBuilder {
  var builder = GrammarBuilder()
  for (word, its_case, gender) in [
    ("der", "dat", "f"),
    ("der", "nom", "m"),
    ("den", "acc", "m"),
    ("dem", "dat", "m"),
    ("die", "nom", "f"),
    ("die", "acc", "f"),
  ] {
    builder.add_word(word, "article", [has("case", its_case), has("gen", gender)], article_lemma)
  }

  builder.add_word("Hund", "noun", [has("gen", "m"), has("gloss", "dog")])
  builder.add_word("Katze", "noun", [has("gen", "f"), has("gloss", "cat")])
  builder.add_word("sieht", "verb", [has("obj", "acc")])
  builder.add_word("hilft", "verb", [has("obj", "dat")])

  (case, gen) = (shares("case", "case"), shares("gen", "gen"))
  noun = part("noun", if does_noun_share_case { [case, gen] } else { [gen] })
  builder.add_rule("phrase", "NP", [case], [part("article", [case, gen]), noun])
  parts = [
    part("NP", [has("case", "nom")]),
    part("verb", [shares("obj", "case")]),
    part("NP", [case]),
  ]
  builder.add_rule("clause", "S", [], parts)
  builder
}

// The same with a few more words, so that there are lessons to pick. Its articles have two lemmas.
pub fn primer() -> GrammarBuilder {
  var builder = german(article_lemma: "der")
  for (word, its_case, gender) in [
    ("ein", "nom", "m"),
    ("einen", "acc", "m"),
    ("einem", "dat", "m"),
    ("eine", "nom", "f"),
    ("eine", "acc", "f"),
    ("einer", "dat", "f"),
  ] {
    builder.add_word(word, "article", [has("case", its_case), has("gen", gender)], lemma: "ein")
  }

  builder.add_word("Mann", "noun", [has("gen", "m"), has("gloss", "man")])
  builder
}

// Adds 20,000 masculine nouns to a scrap of German. Each has its number as its gloss.
pub fn with_many_nouns(take builder: GrammarBuilder) -> GrammarBuilder {
  for n in 0..20_000 {
    builder.add_word("noun{n}", "noun", [has("gen", "m"), has("gloss", "{n}")])
  }

  builder
}

pub fn dative(category: Str, take practised: Text? = none) -> Topic {
  Topic { category, values: [has("case", "dat")], practised }
}

// Practises the case of dative articles.
pub fn dative_articles(take lesson: List<Text>? = none) -> Topic {
  Topic { ..dative("article", practised: "case"), lesson }
}

pub fn glossed(gloss: Str, take lesson: List<Text>? = none) -> Topic {
  Topic { category: "noun", values: [has("gloss", gloss)], lesson }
}
