// The tables that lead from a spelling to what the rules see of it, and back.
import random { Rng }
import ./bytecode { Instruction }
import ./dictionary { Dictionary, Reading, SpellingId, fill, unpack }
import ./interner { Interner }
import ./names { Names }
import ./rows { Rows }
import ./syntax { CategoryId, KindId, Production, ProductionId, Syntax }
import ./visible { Mentions }
import ./vocabulary { Vocabulary }
import ./written { WrittenWords, numbered }

internal type Lexicon {
  internal readonly spellings: Names,
  internal readonly lemma_names: Names,
  internal readonly kinds: List<KindId>,
  // The spellings of each production, once each.
  internal readonly words: Rows,
  internal readonly vocabulary: Frozen<Vocabulary>,
  internal readonly written: WrittenWords,
  internal readonly mentions: Mentions,
  // The lemmas of each spelling, and the spellings of each lemma.
  lemmas: Rows,
  internal readonly forms: Rows,
}

// Replaces `forms` with each spelling that shares one of a vocabulary's lemmas with this one,
// including itself.
internal fn Lexicon.list_forms(
  self,
  spelling: SpellingId,
  vocabulary: Vocabulary,
  edit forms: List<SpellingId>,
) {
  forms.clear()
  for lemma in @lemmas.row(spelling) {
    if vocabulary.has_lemma(lemma) { forms.extend(@forms.row(lemma)) }
  }

  for form in forms.first_items(16) {
    @kinds.prefetch(form)
    @spellings.prefetch(form)
  }
}

// Replaces each production's number with one of its spellings, which are all as likely.
internal inline fn Lexicon.spell(self, edit words: [u32], edit rng: Rng) {
  for edit word in words {
    spellings = @words.row(word)
    word = spellings[rng.below(spellings.size)]
    @spellings.prefetch(word)
  }
}

// Starts to fetch what an exercise reads about a word, since it's seldom in the processor's cache.
internal inline fn Lexicon.prefetch(self, spelling: SpellingId) {
  @kinds.prefetch(spelling)
  @lemmas.prefetch(spelling)
}

// `productions` has each entry's. This gives `syntax` its kinds too. Each table that isn't kept is
// freed as soon as it's been used, since this is when a program needs the most memory.
internal fn Lexicon.new(
  take dictionary: Dictionary,
  take productions: List<ProductionId>,
  take mentions: Mentions,
  edit syntax: Syntax,
) -> Lexicon {
  Dictionary { shapes, entries, spellings, lemmas: lemma_names, readings, .. } = take dictionary
  by_spelling = Rows.gather(
    spellings.count(),
    readings.size,
    readings.size,
    at => readings[at].spelling,
    at => u32(at),
  )

  kinds = find_kinds(readings, by_spelling, productions, edit syntax)
  vocabulary = Frozen.of(gather_word_sets(kinds, syntax))
  words = gather_words(readings, by_spelling, productions, syntax)
  (lemmas, forms) = gather_forms(readings, by_spelling, lemma_names.count())
  written = WrittenWords(shapes, entries, productions, readings, by_spelling)
  Lexicon { spellings, lemma_names, kinds, words, vocabulary, written, mentions, lemmas, forms }
}

// Gives `syntax` its words, and returns each entry's production. Entries share one if the rules see
// the same in them, however that was written.
internal fn add_word_productions(
  dictionary: Dictionary,
  mentions: Mentions,
  edit syntax: Syntax,
) -> List<ProductionId> {
  Dictionary { shapes, entries, .. } = dictionary
  rule_count = syntax.productions.size
  var visible_shapes = Interner<Instruction>(), classes = Interner<u32>(), values = List<u32>()
  views = List.filled_by(shapes.count(), shape => {
    visible = mentions.visible(CategoryId(shapes.label(shape)), numbered(shapes.row(shape)))
    kept = visible.filter_map(step => if step.operand is :symbol(at) { u32(at) } else { none })
    bare = fill(visible, List.filled(kept.size, u32(0)))
    (visible_shapes.intern(shapes.label(shape), bare), kept)
  })

  var row = List<u32>()
  List.filled_by(entries.count(), entry => {
    unpack(entries.row(entry), edit row)
    (shape, kept) = views[entries.label(entry)]
    values.clear()
    for at in kept { values.push(row[at]) }
    id = rule_count + classes.intern(shape, values)
    if id < syntax.productions.size { return ProductionId(id) }

    category = CategoryId(visible_shapes.label(shape))
    syntax.add_production(Production { category, code: fill(visible_shapes.row(shape), values) })
  })
}

fn gather_words(
  readings: [Reading],
  by_spelling: Rows,
  productions: [ProductionId],
  syntax: Syntax,
) -> Rows {
  // A spelling has one chance among a production's, however many glosses it has.
  var is_first = List.filled(readings.size, false)
  var latest = List<SpellingId?>.filled(syntax.productions.size, none)
  for spelling in 0..u32(by_spelling.count()) {
    for at in by_spelling.row(spelling) {
      edit last = latest[Int(productions[readings[at].entry])]
      is_first[at] = last != spelling
      last = spelling
    }
  }

  Rows.gather(
    syntax.productions.size,
    by_spelling.count(),
    readings.size,
    at => if is_first[at] { u32(productions[readings[at].entry]) } else { none },
    at => readings[at].spelling,
  )
}

fn find_kinds(
  readings: [Reading],
  by_spelling: Rows,
  productions: [ProductionId],
  edit syntax: Syntax,
) -> List<KindId> {
  var row = List<ProductionId>()
  List.filled_by(by_spelling.count(), spelling => {
    row.clear()
    for at in by_spelling.row(spelling) { row.push_unique(productions[readings[at].entry]) }
    syntax.kinds.intern(0, row)
  })
}

fn gather_word_sets(kinds: [KindId], syntax: Syntax) -> Vocabulary {
  var sets = Interner<ProductionId>(), readings = List<ProductionId>()
  set_of_kind = List.filled_by(syntax.kinds.count(), kind => {
    readings.clear()
    readings.extend(syntax.kinds.row(kind))
    readings.sort_by(reading => Int(reading))
    sets.intern(0, readings)
  })

  count = kinds.size
  word_sets = Rows.gather(sets.count(), count, count, at => set_of_kind[kinds[at]], at => u32(at))
  Vocabulary(syntax, sets, word_sets, lesson: none)
}

// Returns the lemmas of each spelling, and the spellings of each lemma.
fn gather_forms(readings: [Reading], by_spelling: Rows, lemma_count: Size) -> (Rows, Rows) {
  // A spelling is a form of a lemma once, however many of its readings say so.
  var is_first = List.filled(readings.size, false), row = List<u32>()
  var lemmas = Rows(lemma_count)
  for spelling in 0..by_spelling.count() {
    row.clear()
    for at in by_spelling.row(spelling) {
      if row.has(readings[at].lemma) { continue }
      row.push(readings[at].lemma)
      is_first[at] = true
    }

    lemmas.push(row)
  }

  forms = Rows.gather(
    lemma_count,
    by_spelling.count(),
    readings.size,
    at => if is_first[at] { readings[at].lemma } else { none },
    at => readings[at].spelling,
  )

  (lemmas, forms)
}
