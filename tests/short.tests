// Asking for more exercises than there are has to give all that there are.
import random
import ../agreement { Feature, Grammar, GrammarBuilder, Machine, Topic, has, part, shares }
import ./giving as language { Giving, nominative_articles }

const number_of_articles = Topic { category: "article", practised: "num" }

// Each number of each class has one article, and this many nouns.
fn phrases_in_a_row(phrases: Size, classes: Int, nouns: Int = 1) -> GrammarBuilder {
  var builder = GrammarBuilder()
  for number in ["sg", "pl"] {
    for class in 0..classes {
      features = [has("num", number), has("class", "{class}")]
      builder.add_word("the-{number}{class}", "article", features)
      for n in 0..nouns {
        builder.add_word("noun{n}-{number}{class}", "noun", features)
      }
    }
  }

  agrees = [shares("num", "num"), shares("class", "class")]
  builder.add_rule("phrase", "NP", [], [part("article", agrees), part("noun", agrees)])
  builder.add_rule("row", "S", [], List.filled(phrases, part("NP")))
  builder
}

test "asking for one exercise too many gives all the others" {
  set_time_limit(120s)
  var machine = Machine(1)
  grammar = phrases_in_a_row(4, classes: 6).compile()
  expect machine.worksheet(grammar, "S", 20_737, number_of_articles).size == 20_736
}

test "a worksheet is short wherever its verb stands" {
  var machine = Machine(1)
  grammar = Giving(verb_position: each(0..4)).builder.compile()
  expect machine.worksheet(grammar, "S", 1_000, nominative_articles).size == 648
}

// The limit is plenty for one exercise, but often too low to go through them all.
test "a worksheet is short however many exercises it has, of trees, word sets or spellings" (
  seed: u64,
) {
  var rng = random.new(seed), machine = Machine(seed, max_steps: 3_000)
  phrases = rng.between(1, 4)
  choices = rng.between(1, [20, 12, 4, 2][phrases - 1])
  (classes, nouns) = if rng.chance(0.5) { (choices, 1) } else { (1, choices) }
  var builder = phrases_in_a_row(phrases, classes, nouns)
  for n in 0..rng.between(0, nouns) { builder.add_word("noun{n}-sg0", "other {n}", []) }

  count = (2 * choices).pow(phrases)
  asked = count + rng.between(1, 1_000)
  expect machine.worksheet(builder.compile(), "S", asked, number_of_articles).size == count
}
