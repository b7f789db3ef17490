// A language whose verb decides the case and the kind of each of its three noun phrases.
import ../agreement { Feature, GrammarBuilder, Part, Topic, has, part, shares }

pub const nominative_articles = Topic {
  category: "article",
  values: [has("agr.case", "nom")],
  practised: "agr.case",
}

// Each word is its own lemma.
pub data Giving { builder: GrammarBuilder = GrammarBuilder(), lemmas: List<Text> = [] }

// With nouns of every kind, it has 510 words, which make 648 sentences.
pub fn Giving.new(verb_position: Int, missing_kinds: [Int] = []) -> Giving {
  var giving = Giving {}
  for its_case in ["nom", "dat", "acc", "gen"] {
    for gender in ["m", "f", "n"] {
      for number in ["sg", "pl"] { giving.add_forms(its_case, gender, number, missing_kinds) }
    }
  }

  giving.add_verbs("give", giver: 0, taker: 0)
  (agr, kind) = (shares("agr", "agr"), shares("kind", "kind"))
  giving.builder.add_rule(
    "phrase",
    "NP",
    [agr, kind],
    [part("article", [agr]), part("noun", [agr, kind])],
  )

  var parts: List<Part> = [
    part("NP", [has("agr.case", "nom"), shares("agr.num", "num"), shares("kind", "giver")]),
    part("NP", [shares("agr.case", "c1"), shares("kind", "taker")]),
    part("NP", [shares("agr.case", "c2"), shares("kind", "gift")]),
  ]

  decided = ["num", "c1", "c2", "giver", "taker", "gift"].map(name => shares(name, name))
  parts.insert(verb_position, part("verb", decided))
  giving.builder.add_rule("clause", "S", [], parts)
  giving
}

fn Giving.add_forms(edit self, its_case: Str, gender: Str, number: Str, missing_kinds: [Int]) {
  agr: List<Feature> = [has("agr.case", its_case), has("agr.gen", gender), has("agr.num", number)]
  ending = "{its_case}-{gender}-{number}"
  @add_word("the-{ending}", "article", agr)
  for kind in 0..20 {
    if missing_kinds.has(kind) { continue }
    @add_word("k{kind}-{ending}", "noun", agr + [has("kind", "k{kind}")])
  }
}

pub fn Giving.add_verbs(edit self, stem: Str, giver: Int, taker: Int) {
  for gift in 1..=3 {
    for number in ["sg", "pl"] {
      @add_word("{stem}-{giver}-{taker}-{gift}-{number}", "verb", [
        has("num", number),
        has("c1", "dat"),
        has("c2", "acc"),
        has("giver", "k{giver}"),
        has("taker", "k{taker}"),
        has("gift", "k{gift}"),
      ])
    }
  }
}

fn Giving.add_word(edit self, spelling: Str, category: Str, features: [Feature]) {
  @builder.add_word(spelling, category, features)
  @lemmas.push(spelling)
}
