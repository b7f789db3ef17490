// Puts what a test says into the machine's own terms, and a sentence into the model's.
import ../../agreement { Grammar, GrammarBuilder, Sentence }
import ../bytecode { Instruction, Program }
import ../copier { merged }
import ../features { Assembler, Symbols }
import ../lesson as lessons { Lesson }
import ../model { Entry, Model, Tree }
import ../sentence as sentences { Node }
import ../syntax { CategoryId }
import ../topic { CheckedTopic, Topic }
import ../vocabulary as vocabularies { Vocabulary }

pub fn compile(model: Model) -> Grammar {
  var builder = GrammarBuilder()
  for Entry { name, category, features, parts, lemma } in model.entries {
    if parts.is_empty() {
      builder.add_word(name, category, features, lemma)
    } else {
      builder.add_rule(name, category, features, parts)
    }
  }

  builder.compile()
}

pub fn category_s(grammar: Grammar) -> CategoryId {
  CategoryId(grammar.syntax.category_names.find("s") else panic("each sample has it"))
}

pub fn checked(topic: Topic, grammar: Grammar) -> CheckedTopic {
  category = grammar.syntax.category_names.find(topic.category) else panic("the sample has it")
  topic.check(grammar, CategoryId(category))
}

pub fn vocabulary(grammar: Grammar, lesson: [Text]) -> Vocabulary {
  known =
    lesson.map(lemma => grammar.lexicon.lemma_names.find(lemma) else panic("the sample has it"))
  Lesson(grammar, Set.of(known)).into_vocabulary(grammar)
}

// Restates a sentence's derivation in the model's terms.
pub fn tree_of(sentence: Sentence, model: Model) -> Tree {
  var tree = Tree(), nodes: List<Text> = ["top"], position = 0
  for each_node in sentence.derivation {
    production = sentence.grammar.syntax.productions[each_node.production]
    number = model.entries.find_where(entry => is_entry_of(entry, each_node, sentence))
    node = nodes.pop() else panic("a derivation is one tree")
    tree.push((node, number else panic("a derivation has only the grammar's words and rules")))
    for at in reverse 0..production.parts.size { nodes.push("{node}/{at}") }
    if production.parts.is_empty() { position += 1 }
  }

  expect nodes.is_empty() and position == sentence.word_count()
  tree
}

// The same, once for each of a word's readings that differ from its own only in idle features.
pub fn trees_of(sentence: Sentence, position: Int, model: Model) -> List<Tree> {
  leaf = sentence.derivation.count(node => node.position <= position) - 1
  var tree = tree_of(sentence, model), trees = List<Tree>()
  for number, entry in model.entries {
    tree[leaf].1 = number
    if is_entry_of(entry, sentence.derivation[leaf], sentence) { trees.push(tree) }
  }

  trees
}

fn is_entry_of(entry: Entry, node: Node, sentence: Sentence) -> Bool {
  Grammar { syntax, lexicon } = sentence.grammar
  production = syntax.productions[node.production]
  if not production.parts.is_empty() { return entry.name == production.name }
  entry.name == sentence.word(node.position)
    and entry.category == syntax.categories[production.category].name
    and lexicon.mentions.visible(production.category, code_of(entry, syntax.symbols))
      == production.code
}

fn code_of(entry: Entry, symbols: Symbols) -> List<Instruction> {
  var assembler = Assembler(symbols)
  assembler.assemble([entry.features[..]])
  merged(Program { roots: 1, code: assembler.code })
}
