// An invented language the size of a full course: 20,000 stems, about 130,000 readings and 30
// rules. It has Velari's numbers, genders and cases, and each stem has a gloss.
import agreement { Feature, Grammar, GrammarBuilder, Part, group, has, part, shares }

pub data Stems {
  nouns: Int = 12_000,
  adjectives: Int = 4_000,
  verbs: Int = 3_500,
  adverbs: Int = 500,
}

const numbers = ["singular", "plural"]
const genders = ["sun", "moon"]
const cases = ["nominative", "accusative", "dative"]

// The endings by gender, then number, then case. Where one comes twice, a spelling has two
// readings.
const noun_endings = ["o", "on", "ul", "i", "i", "ith", "a", "am", "ai", "es", "es", "eth"]
const adjective_endings = ["o", "on", "ul", "i", "i", "ith", "a", "a", "ai", "es", "es", "ith"]

const consonants = "bdfgklmnprstvz"
const vowels = "aeiou"

pub fn grammar(stems: Stems = Stems {}) -> Grammar {
  var builder = GrammarBuilder()
  add_words(edit builder, stems)
  add_rules(edit builder)
  builder.compile()
}

// Spells a number in syllables, so that each number has a stem of its own.
fn stem_of(number: Int) -> Text {
  var stem = "", rest = number
  loop {
    stem.push_char(Char(consonants[rest % consonants.size]))
    rest /= consonants.size
    if rest == 0 and stem.size > 1 { return stem }
    stem.push_char(Char(vowels[rest % vowels.size]))
    rest /= vowels.size
  }
}

// Returns the lemmas of a first lesson, which has fifty words and no adverbs or conjunctions.
pub fn lesson() -> List<Text> {
  List.filled_by(30, n => stem_of(4 * n))
    + List.filled_by(8, n => stem_of(4 * n + 1))
    + List.filled_by(9, n => "{stem_of(4 * n + 6)}ar")
    + ["l", "su", "ek"]
}

pub fn add_words(edit builder: GrammarBuilder, stems: Stems) {
  for n in 0..stems.nouns {
    decline(edit builder, stem_of(4 * n), "noun", noun_endings, n % 2)
  }

  for n in 0..stems.adjectives {
    decline(edit builder, stem_of(4 * n + 1), "adjective", adjective_endings)
  }

  // One verb in twenty is spelled like a noun.
  for n in 0..stems.verbs {
    stem = stem_of(if n % 20 == 0 { 4 * n } else { 4 * n + 2 })
    endings = if n % 20 == 0 { ["on", "i"] } else { ["at", "unt"] }
    for at, number in numbers {
      builder.add_word(
        stem + endings[at],
        "verb",
        [
          has("subject.number", number),
          has("object", ["none", "accusative", "dative"][n % 3]),
          has("gloss", "to {stem}"),
        ],
        lemma: "{stem}ar",
      )
    }
  }

  for n in 0..stems.adverbs {
    stem = stem_of(4 * n + 3)
    builder.add_word("{stem}el", "adverb", [has("gloss", "{stem}ly")])
  }

  for stem in ["l", "un"] { decline(edit builder, stem, "article", adjective_endings) }
  for at, word in ["su", "ek", "pri", "do", "tra", "ob"] {
    builder.add_word(word, "preposition", [has("object.case", cases[1 + at % 2])])
  }

  for word in ["e", "u", "ma"] { builder.add_word(word, "conjunction", []) }
}

fn decline(
  edit builder: GrammarBuilder,
  stem: Str,
  category: Str,
  endings: [Str],
  only_gender: Int? = none,
) {
  for at, ending in endings {
    if only_gender is some(gender) and gender != at / 6 { continue }
    agreement = group("agreement", [
      has("number", numbers[at / 3 % 2]),
      has("gender", genders[at / 6]),
      has("case", cases[at % 3]),
    ])

    builder.add_word(stem + ending, category, [agreement, has("gloss", stem)], lemma: stem)
  }
}

pub fn add_rules(edit builder: GrammarBuilder) {
  add_noun_rules(edit builder)
  add_verb_rules(edit builder)

  subject = part("noun phrase", [shares("agreement", "doer"), has("agreement.case", "nominative")])
  predicate = part("verb phrase", [shares("subject", "doer")])
  (adverb, place, clause) = (part("adverb"), part("place"), part("clause"))
  builder.add_rule("clause", "clause", [], [subject, predicate])
  builder.add_rule("clause with manner", "clause", [], [subject, adverb, predicate])
  builder.add_rule("placed clause", "clause", [], [place, subject, predicate])
  builder.add_rule("statement", "sentence", [], [subject, predicate])
  builder.add_rule("statement with manner", "sentence", [], [adverb, subject, predicate])
  builder.add_rule("placed statement", "sentence", [], [place, subject, predicate])
  builder.add_rule("two clauses", "sentence", [], [clause, part("conjunction"), clause])
  builder.add_rule("more clauses", "sentence", [], [clause, part("conjunction"), part("sentence")])
}

fn add_noun_rules(edit builder: GrammarBuilder) {
  agrees = shares("agreement", "agreement")
  (article, noun) = (part("article", [agrees]), part("noun", [agrees]))
  (adjective, quality) = (part("adjective", [agrees]), part("quality", [agrees]))
  nominal = part("nominal", [agrees])
  (adverb, place, conjunction) = (part("adverb"), part("place"), part("conjunction"))

  builder.add_rule("graded quality", "quality", [agrees], [adverb, adjective])
  builder.add_rule("two qualities", "quality", [agrees], [adjective, conjunction, adjective])
  builder.add_rule("described noun", "nominal", [agrees], [adjective, noun])
  builder.add_rule("qualified noun", "nominal", [agrees], [quality, noun])
  builder.add_rule("more description", "nominal", [agrees], [adjective, nominal])
  builder.add_rule("placed noun", "nominal", [agrees], [noun, place])
  builder.add_rule("plain phrase", "noun phrase", [agrees], [article, noun])
  builder.add_rule("described phrase", "noun phrase", [agrees], [article, adjective, noun])
  builder.add_rule("long phrase", "noun phrase", [agrees], [article, nominal])
  builder.add_rule("phrase with an afterthought", "noun phrase", [agrees], [article, noun, quality])

  same_case = shares("agreement.case", "case")
  builder.add_rule(
    "two phrases",
    "noun phrase",
    [has("agreement.number", "plural"), same_case],
    [part("noun phrase", [same_case]), conjunction, part("noun phrase", [same_case])],
  )

  object = shares("agreement", "object")
  preposition = part("preposition", [shares("object", "object")])
  builder.add_rule("place", "place", [], [preposition, part("noun phrase", [object])])
  builder.add_rule("bare place", "place", [], [preposition, part("noun", [object])])
}

fn add_verb_rules(edit builder: GrammarBuilder) {
  doer = shares("subject", "doer")
  lone = part("verb", [doer, has("object", "none")])
  verb = part("verb", [doer, shares("object", "case")])
  giving = part("verb", [doer, has("object", "dative")])
  object = part("noun phrase", [shares("agreement.case", "case")])
  receiver = part("noun phrase", [has("agreement.case", "dative")])
  gift = part("noun phrase", [has("agreement.case", "accusative")])
  predicate = part("verb phrase", [doer])
  (adverb, place) = (part("adverb"), part("place"))

  rules: List<(Str, List<Part>)> = [
    ("verb with manner", [lone, adverb]),
    ("placed verb", [lone, place]),
    ("verb with a quality", [lone, part("adjective", [shares("agreement", "doer")])]),
    ("verb with an object", [verb, object]),
    ("object with manner", [verb, object, adverb]),
    ("verb of giving", [giving, receiver, gift]),
    ("placed giving", [giving, adverb, receiver, gift, place]),
    ("placed predicate", [predicate, place]),
    ("two predicates", [predicate, part("conjunction"), predicate]),
  ]

  head = [doer]
  for (name, parts) in rules { builder.add_rule(name, "verb phrase", head, parts) }
}

// The stems of each idiom's verb and noun.
pub const idioms: List<(Text, Text)> = [
  ("mab", "bab"),
  ("fed", "kab"),
  ("vef", "pab"),
  ("pig", "vab"),
  ("kok", "feb"),
  ("bul", "meb"),
  ("sum", "seb"),
  ("map", "bib"),
  ("fer", "kib"),
  ("ves", "pib"),
]

// Its rules then name glosses, so no two nouns are alike to them, and no two verbs.
pub fn with_idioms(count: Size = idioms.size, stems: Stems = Stems {}) -> Grammar {
  var builder = GrammarBuilder()
  add_words(edit builder, stems)
  add_rules(edit builder)
  for (verb, noun) in idioms[..count] {
    doer = shares("subject", "doer")
    builder.add_rule(
      "idiom",
      "verb phrase",
      [doer],
      [
        part("verb", [doer, has("gloss", "to {verb}")]),
        part("noun", [has("agreement.case", "accusative"), has("gloss", noun)]),
      ],
    )
  }

  builder.compile()
}
