// Decides whether a word is to blame for a clash, or could have been read in a way that avoids it.
import ./bytecode { Instruction, Program, has_tags }
import ./cells { Symbol }
import ./copier { merged }
import ./dictionary { SpellingId }
import ./grammar { Grammar }
import ./syntax { ProductionId }

// Whether no reading of a word can have this value at this path, among those of the category that
// it was read in. The reading that was `taken` has to state another value there.
internal fn insists(
  grammar: Grammar,
  word: SpellingId,
  taken: ProductionId,
  path: [Symbol],
  value: Symbol,
) -> Bool {
  Grammar { syntax, lexicon } = grammar
  category = syntax.productions[taken].category

  // A tag can bring a feature into an agreement, though it's idle in the word's other readings.
  // They still count, and only have it as they were written.
  written = lexicon.written
  if written.unevenly_tagged.has((word, category)) {
    return written.by_spelling.row(word).all(entry => {
      id = written.productions[entry]
      reading = syntax.productions[id]
      id == taken or reading.category != category or rules_out(written.code_of(entry), path, value)
    })
  }

  syntax.kinds.row(lexicon.kinds[word]).all(id => {
    reading = syntax.productions[id]
    id == taken or reading.category != category or rules_out(reading.code, path, value)
  })
}

fn rules_out(code: [Instruction], path: [Symbol], value: Symbol) -> Bool {
  if has_tags(code) {
    return clashes_at(merged(Program { roots: 1, code }), path, value)
  }

  clashes_at(code, path, value)
}

// The code has to be merged, if it has tags.
fn clashes_at(code: [Instruction], path: [Symbol], value: Symbol) -> Bool {
  var register = 0
  for depth, name in path {
    at = code.find_last_where(step => step.group == register and step.name == name)
      else return false
    register = if code[at].operand is :same_as(other) { other } else { 1 + at }
    if code[register - 1].operand is :symbol(own) { return own != value or depth < path.size - 1 }
  }

  code.any(step => step.group == register)
}
