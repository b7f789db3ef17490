// Velari, an invented language with two numbers, two genders and three cases. An article and its
// adjectives agree with their noun in all three, and a verb agrees with its subject in number and
// gender. The verb comes last.
import agreement { Feature, Grammar, GrammarBuilder, group, has, part, shares }

data Ending { number: Str, gender: Str, case: Str, letters: Str }

// A moon word is the same in the nominative and accusative plural, so it has two readings there.
const endings = [
  Ending { number: "singular", gender: "sun", case: "nominative", letters: "o" },
  Ending { number: "singular", gender: "sun", case: "accusative", letters: "on" },
  Ending { number: "singular", gender: "sun", case: "dative", letters: "ul" },
  Ending { number: "plural", gender: "sun", case: "nominative", letters: "i" },
  Ending { number: "plural", gender: "sun", case: "accusative", letters: "in" },
  Ending { number: "plural", gender: "sun", case: "dative", letters: "ith" },
  Ending { number: "singular", gender: "moon", case: "nominative", letters: "a" },
  Ending { number: "singular", gender: "moon", case: "accusative", letters: "am" },
  Ending { number: "singular", gender: "moon", case: "dative", letters: "ai" },
  Ending { number: "plural", gender: "moon", case: "nominative", letters: "es" },
  Ending { number: "plural", gender: "moon", case: "accusative", letters: "es" },
  Ending { number: "plural", gender: "moon", case: "dative", letters: "eth" },
]

pub fn grammar() -> Grammar {
  var builder = GrammarBuilder()
  add_rules(edit builder)
  add_words(edit builder)
  builder.compile()
}

pub fn add_words(edit builder: GrammarBuilder) {
  decline(edit builder, "l", "article")
  for stem in ["bram", "sil", "tiv"] { decline(edit builder, stem, "adjective") }
  for stem in ["dorn", "kest", "fal"] { decline(edit builder, stem, "noun", "sun") }
  for stem in ["mir", "nuv", "yel"] { decline(edit builder, stem, "noun", "moon") }
  for stem in ["zor", "pel"] { conjugate(edit builder, stem, "verb") }
  for stem in ["vek", "tam"] {
    conjugate(edit builder, stem, "transitive verb", "accusative")
  }

  conjugate(edit builder, "hul", "transitive verb", "dative")
  builder.add_word("su", "preposition", [has("object.case", "dative")])
  builder.add_word("ek", "preposition", [has("object.case", "accusative")])
}

// Adds a form for each ending, or just those of one gender.
pub fn decline(
  edit builder: GrammarBuilder,
  stem: Str,
  category: Str,
  gender: Str? = none,
  extra: [Feature] = [],
) {
  for ending in endings {
    if gender is some(only) and only != ending.gender { continue }
    agreement = group("agreement", [
      has("number", ending.number),
      has("gender", ending.gender),
      has("case", ending.case),
    ])

    builder.add_word(stem + ending.letters, category, [agreement] + extra, lemma: stem)
  }
}

// A plural verb says nothing about gender, so it goes with either.
fn conjugate(edit builder: GrammarBuilder, stem: Str, category: Str, object_case: Str? = none) {
  singular = has("subject.number", "singular")
  forms: List<(Str, List<Feature>)> = [
    ("ot", [singular, has("subject.gender", "sun")]),
    ("at", [singular, has("subject.gender", "moon")]),
    ("unt", [has("subject.number", "plural")]),
  ]

  for (letters, subject) in forms {
    var features = copy subject
    if object_case is some(case) { features.push(has("object.case", case)) }
    builder.add_word(stem + letters, category, features, lemma: stem)
  }
}

pub fn add_rules(edit builder: GrammarBuilder) {
  agrees = shares("agreement", "agreement")
  article = part("article", [agrees])
  noun = part("noun", [agrees])
  adjective = part("adjective", [agrees])
  builder.add_rule("plain phrase", "noun phrase", [agrees], [article, noun])
  builder.add_rule("described phrase", "noun phrase", [agrees], [article, noun, adjective])

  object = part("noun phrase", [shares("agreement", "object")])
  builder.add_rule(
    "placed phrase",
    "noun phrase",
    [agrees],
    [article, noun, part("preposition", [shares("object", "object")]), object],
  )

  subject =
    part("noun phrase", [shares("agreement", "subject"), has("agreement.case", "nominative")])
  builder.add_rule(
    "clause",
    "sentence",
    [],
    [subject, part("verb", [shares("subject", "subject")])],
  )
  builder.add_rule(
    "transitive clause",
    "sentence",
    [],
    [
      subject,
      object,
      part("transitive verb", [shares("subject", "subject"), shares("object", "object")]),
    ],
  )
}
