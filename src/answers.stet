// What the dictionary alone says about a topic. It lets a search start from the few words that
// could meet one, and saves it from trying every sentence when none could.
import ./bytecode { Instruction, Operand, Program }
import ./cells { Symbol }
import ./dictionary { SpellingId, unpack }
import ./grammar { Grammar }
import ./syntax { ProductionId, Syntax }
import ./topic { CheckedTopic, Wanted }
import ./visible { Mentions }
import ./wires { ties_paths_of_one_root }

// The spellings of one production that meet a topic, in a sentence that gives them `unstated`.
internal data Answers {
  production: ProductionId,
  spellings: List<SpellingId> = [],
  unstated: List<Wanted>,
}

internal type AnswerTable {
  internal readonly all: List<Answers>,
  // Where each production's answers are among those, if it has any.
  places: List<u32?>,
}

internal fn AnswerTable.of(self, word: ProductionId) -> read Answers {
  @all[@places[Int(word)] else panic("a blank's word is picked from among the answers")]
}

// What a topic asks of the entries that have one shape.
data Demand {
  // Each is a position among an entry's values, and the value that has to be there.
  stated: List<(Int, Symbol)> = [],
  unstated: List<Wanted> = [],
}

internal fn find_answers(grammar: Grammar, topic: CheckedTopic) -> AnswerTable {
  lexicon = grammar.lexicon
  written = lexicon.written
  demands = List.filled_by(written.shapes.count(), shape => {
    if written.shapes.label(shape) != u32(topic.category) { return none }
    demand_of(written.shapes.row(shape), topic, lexicon.mentions)
  })

  var found = List<Answers>(), values = List<u32>()
  var places = List<u32?>.filled(grammar.syntax.productions.size, none)
  for spelling in 0..u32(written.by_spelling.count()) {
    for reading, entry in written.by_spelling.row(spelling) {
      demand = demands[written.entries.label(entry)] else continue
      if not topic.vocabulary.has_lemma(written.lemmas.row(spelling)[reading]) { continue }
      unpack(written.entries.row(entry), edit values)
      if demand.stated.any(((at, value)) => values[at] != u32(value)) { continue }

      // What's left unstated isn't idle, so it's the same for all of a production's entries.
      production = written.productions[entry]
      place = places[Int(production)] else u32(found.size)
      places[Int(production)] = place
      if place == found.size {
        found.push(Answers { production, unstated: demand.unstated })
      }

      if found[place].spellings.last() != spelling { found[place].spellings.push(spelling) }
    }
  }

  AnswerTable { all: found, places }
}

// Returns none if the shape leaves out a value that no sentence could give it.
fn demand_of(shape: [Instruction], topic: CheckedTopic, mentions: Mentions) -> Demand? {
  var paths = List<List<Symbol>>(), demand = Demand {}
  for at, step in shape {
    if step.operand is :symbol(_) { paths.push(Program { roots: 1, code: shape }.path(1 + at)) }
  }

  for wanted in topic.values {
    if paths.find(wanted.path) is some(at) {
      demand.stated.push((at, wanted.value))
    } else if mentions.is_idle(topic.category, shape, wanted.path) {
      return none
    } else {
      demand.unstated.push(wanted)
    }
  }

  demand
}

// Returns false if no word could break an agreement at the practised path, in any sentence.
internal fn may_have_wrong_choices(
  syntax: Syntax,
  mentions: Mentions,
  topic: CheckedTopic,
) -> Bool {
  words = syntax.categories[topic.category].words.filter(id => not id.code.is_empty())
  may_differ = if topic.vocabulary.lesson is none {
    words.any(word => not features_under(word.program(), topic.practised).is_empty())
  } else {
    has_contrast(syntax, topic)
  }

  if may_differ { return true }

  // A word that says no more there than the answer does can only clash by another of its paths
  // that's tied to it.
  words.any(word => not mentions.is_idle(topic.category, word.code, topic.practised))
    and syntax.productions.any(production => ties_paths_of_one_root(production.program()))
}

// A lesson's words often all say the same at the practised path, as when its nouns have one gender.
fn has_contrast(syntax: Syntax, topic: CheckedTopic) -> Bool {
  words = syntax.categories[topic.category].words.filter(
    id => not topic.vocabulary.sets_of(id).is_empty()
  )
  first = words.first() else return false
  usual = features_under(first.program(), topic.practised)
  words.any(word => features_under(word.program(), topic.practised) != usual)
}

fn features_under(word: Program, path: [Symbol]) -> Set<(List<Symbol>, Operand)> {
  var features = Set<(List<Symbol>, Operand)>()
  for at, step in word.code {
    own = word.path(1 + at)
    if own.starts_with(path) { features.add((own, step.operand)) }
  }

  features
}
