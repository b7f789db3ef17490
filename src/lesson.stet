// Narrows a dictionary to the readings that have some lemmas. It only looks at those lemmas' forms.
import ./dictionary { LemmaId, SpellingId }
import ./grammar { Grammar }
import ./interner { Interner }
import ./lexicon { Lexicon }
import ./rows { Rows }
import ./syntax { ProductionId }
import ./vocabulary { Vocabulary }

internal type Lesson {
  internal readonly lemmas: Set<LemmaId>,
  // Each form of those lemmas, in the dictionary's order, and its readings that have one of them.
  internal readonly readings: Map<SpellingId, List<ProductionId>>,
}

internal fn Lesson.new(grammar: Grammar, take lemmas: Set<LemmaId>) -> Lesson {
  claim every word: SpellingId {
    if result.readings.has(word) { is_form_of(grammar, lemmas, word) }
  }

  Lexicon { forms, written, .. } = grammar.lexicon
  var spellings = List<SpellingId>(), readings = Map<SpellingId, List<ProductionId>>()
  for lemma in lemmas {
    invariant every word in spellings { is_form_of(grammar, lemmas, word) }

    spellings.extend(forms.row(lemma))
  }

  spellings.sort()
  spellings.dedup()
  for spelling in spellings {
    var own = List<ProductionId>()
    for at, entry in written.by_spelling.row(spelling) {
      if lemmas.has(written.lemmas.row(spelling)[at]) {
        own.push_unique(written.productions[entry])
      }
    }

    readings[spelling] = own
  }

  Lesson { lemmas, readings }
}

spec fn is_form_of(grammar: Grammar, lemmas: Set<LemmaId>, word: SpellingId) -> Bool {
  any lemma: LemmaId {
    lemmas.has(lemma) and grammar.lexicon.forms.holds(lemma, word)
  }
}

// A reading from outside the lesson can still make a word fit, so those have to be the same too for
// two spellings to share a set.
internal fn Lesson.into_vocabulary(take self, grammar: Grammar) -> Vocabulary {
  claim result.lesson is some(lesson) and identical(lesson, self)

  Grammar { syntax, lexicon } = grammar
  var wholes = Interner<ProductionId>(), sets = Interner<ProductionId>()
  members = @readings.map((spelling, own) => {
    whole = wholes.intern(0, in_order(syntax.kinds.row(lexicon.kinds[spelling])))
    (sets.intern(whole, in_order(own)), spelling)
  })

  word_sets = Rows.gather(
    sets.count(),
    lexicon.spellings.count(),
    members.size,
    at => members[at].0,
    at => members[at].1,
  )

  Vocabulary(syntax, sets, word_sets, self)
}

fn in_order(readings: [ProductionId]) -> List<ProductionId> {
  readings.sorted_by(reading => Int(reading))
}
