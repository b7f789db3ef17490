// The words that worksheets and wrong choices are drawn from, in sets that behave alike. They're
// a whole dictionary's, or a lesson's.
import random { Rng }
import ./dictionary { LemmaId, SpellingId }
import ./grammar { Grammar }
import ./interner { Interner }
import ./lesson { Lesson }
import ./menu { Menu, list_menus }
import ./rows { Rows }
import ./shuffle { Shuffle }
import ./syntax { CategoryId, ProductionId, Syntax }

// Spellings are in one set if their readings are the same productions, in any order.
internal type WordSetId = u32

internal type Vocabulary {
  // The spellings of each word set.
  internal readonly word_sets: Rows,
  // The word sets that have a reading of each production, and of each category.
  production_sets: Rows,
  category_sets: List<List<WordSetId>>,
  internal readonly menus: List<Menu>,
  // It's none for a whole dictionary.
  internal readonly lesson: Lesson?,
}

// `sets` has the readings that each word set may be drawn for.
internal fn Vocabulary.new(
  syntax: Syntax,
  sets: Interner<ProductionId>,
  take word_sets: Rows,
  take lesson: Lesson?,
) -> Vocabulary {
  var pairs = List<(u32, WordSetId)>()
  var category_sets = List.filled(syntax.categories.size, List<WordSetId>())
  for set in 0..u32(sets.count()) {
    for reading in sets.row(set) {
      pairs.push((u32(reading), set))
      edit known = category_sets[Int(reading.category)]
      if known.last() != set { known.push(set) }
    }
  }

  production_sets = Rows.gather(
    syntax.productions.size,
    sets.count(),
    pairs.size,
    at => pairs[at].0,
    at => pairs[at].1,
  )

  var usable = List<ProductionId>()
  for id: ProductionId, production in syntax.productions {
    is_rule = not production.parts.is_empty()
    if is_rule or not production_sets.row(u32(id)).is_empty() { usable.push(id) }
  }

  Vocabulary {
    word_sets,
    production_sets,
    category_sets,
    menus: list_menus(syntax, usable),
    lesson,
  }
}

internal inline fn Vocabulary.has_lemma(self, lemma: LemmaId) -> Bool {
  lesson = @lesson else return true
  lesson.lemmas.has(lemma)
}

internal fn Vocabulary.has_word(self, word: SpellingId) -> Bool {
  lesson = @lesson else return true
  lesson.readings.has(word)
}

// Returns the readings that one of its words may be drawn for.
internal inline fn Vocabulary.readings_of(
  self,
  grammar: Grammar,
  word: SpellingId,
) -> [ProductionId] {
  claim @has_word(word)

  lesson = @lesson else return grammar.syntax.kinds.row(grammar.lexicon.kinds[word])
  lesson.readings.get(word) else panic("a word that's drawn is from the lesson")
}

internal fn Vocabulary.sets_of(self, word: ProductionId) -> [WordSetId] {
  @production_sets.row(u32(word))
}

internal inline fn Vocabulary.sets_in(self, category: CategoryId) -> [WordSetId] {
  @category_sets[Int(category)]
}

// Shuffles a production's word sets, so that each of its spellings is as likely to be in the first.
internal fn Vocabulary.shuffle_sets_of(self, word: ProductionId, edit rng: Rng) -> Shuffle {
  sets = @sets_of(word)
  var first: u32 = 0, passed = rng.below(sets.sum(set => @word_sets.row(set).size))
  while passed >= @word_sets.row(sets[first]).size {
    passed -= @word_sets.row(sets[first]).size
    first += 1
  }

  Shuffle.starting_at(first, u32(sets.size), edit rng)
}
