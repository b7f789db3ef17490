// All of a grammar that unification can see: its categories, its rules, and its words' features.
// Nothing here depends on how a word is spelled, so it stays small when a dictionary is large.
import graph
import sha256 { Sha256 }
import ./bytecode { Instruction, Program }
import ./cells { Symbol }
import ./features { Symbols }
import ./grammar { GrammarError }
import ./interner { Hashed, Interner }
import ./names { Names }
import ./slots { Slot, no_value }

internal type CategoryId = index of Syntax.categories
internal type ProductionId = index of Syntax.productions
internal type StageId = index of Syntax.stages

pub ProductionId is Hashed {
  fn bits(self) -> u64 { u64(Int(self)) }
}

// Spellings are of one kind if their readings are the same productions, in the same order.
internal type KindId = u32

// Some categories, by a bit for each. Past 63 they share bits, so a set can only rule one out.
internal type CategorySet = u64

// What comes after the last word.
internal const the_end: CategorySet = 1 << 63

internal inline fn set_of(category: CategoryId) -> CategorySet { 1 << (u32(category) % 63) }

internal data Category {
  name: Text,
  // Its productions that have no parts. A search picks from its Menu, which has the rules too.
  words: List<ProductionId> = [],
  // The rules that have it as their first part.
  rules_begun: List<Opening> = [],
  // The categories that it can start with, including itself.
  starters: CategorySet = 0,
  slots: List<Slot>? = none,
}

// A rule, or all the words of a category that no rule can tell apart. Words have no parts or name.
internal data Production {
  category: CategoryId,
  // Compiling leaves out what's idle.
  code: List<Instruction>,
  // A rule's code as its author wrote it. Words have none here, since each was written its own way.
  written_rule: List<Instruction> = [],
  name: Text = "",
  parts: List<CategoryId> = [],
  // Where it starts. Words are finished from the start.
  stage: StageId = StageId(0),
  // Where its row of `slot_values` starts, if it has words and its category has slots.
  first_value: Size = 0,
}

// A rule, as it stands once it has its first part. `makes` is the set of just its category.
internal data Opening { rule: ProductionId, makes: CategorySet, stage: Stage }

// How far a rule has got. The finished phrases of a category have one stage, whatever made them.
internal data Stage {
  // The parts that it still needs.
  missing: u32,
  // The category of the next one, or of the phrase if it's finished.
  category: CategoryId,
  // The stage after that part.
  after: StageId,
  // The categories that can start right after it.
  next_words: CategorySet = 0,
}

internal fn Production.program(self) -> Program { Program { roots: 1 + @parts.size, code: @code } }

// The program that a clash takes its paths from. That's a rule as it was written, but words as they
// were compiled. If those have tags, `WrittenWords.paths_stating` finds one word's own paths.
internal fn Production.quotable(self) -> Program {
  if @parts.is_empty() {
    @program()
  } else {
    Program { roots: 1 + @parts.size, code: @written_rule }
  }
}

internal fn Production.root_category(self, root: Int) -> CategoryId {
  if root == 0 { @category } else { @parts[root - 1] }
}

internal type Syntax {
  internal categories: List<Category> = [],
  internal category_names: Names = Names(),
  internal readonly productions: List<Production> = [],
  // Those of finished phrases come first, and then those of goals, each in the order of categories.
  internal readonly stages: List<Stage> = [],
  internal kinds: Interner<ProductionId> = Interner(),
  internal kind_categories: List<CategorySet> = [],
  internal slot_values: List<Symbol> = [],
  internal symbols: Symbols = Symbols(),
  internal readonly largest_program: Size = 0,
  internal digest: Digest = [0; 32],
}
  // All the room that's made for attempts is worked out from this.
  claim every production in @productions {
    1 + production.parts.size + max(production.code.size, production.written_rule.size)
      <= @largest_program
  }
  claim every stage in @stages { stage.missing <= @largest_program + 1 }

internal fn Syntax.new() -> Syntax { Syntax {} }

// Tells a machine which grammar it has been given, so that it can use what it remembers.
internal type Digest = [u8; 32]

internal inline fn Syntax.intern_category(edit self, name: Str) -> CategoryId {
  id = CategoryId(@category_names.intern(name))
  if Int(id) == @categories.size { @categories.push(Category { name }) }
  id
}

internal fn Syntax.add_production(edit self, take production: Production) -> ProductionId {
  id = ProductionId(@productions.size)
  if production.parts.is_empty() { @categories[production.category].words.push(id) }
  size = 1 + production.parts.size + max(production.code.size, production.written_rule.size)
  @largest_program = max(@largest_program, size)
  @productions.push(production)
  id
}

internal fn Syntax.trim_rule(edit self, id: ProductionId, take code: List<Instruction>) {
  @largest_program = max(@largest_program, 1 + @productions[id].parts.size + code.size)
  @productions[id].code = code
}

// Gives a production a row of `slot_values`, and returns where that starts.
internal fn Syntax.add_slot_values(edit self, id: ProductionId, count: Size) -> Size {
  first = @slot_values.size
  @productions[id].first_value = first
  @slot_values.grow_by(count, no_value)
  first
}

// Rules of one part that lead in a circle could pile features on a phrase forever, and then there
// would be no telling whether a word fits.
internal fn Syntax.refuse_cycles(self) fails GrammarError {
  var names = List<Text>(), edges = List<(Text, Text)>()
  for category in @categories { names.push(category.name) }
  for production in @productions {
    if production.parts is [only] { edges.push((production.category.name, only.name)) }
  }

  if graph.dependency_order(names, edges) is :cycle(cycle) { fail :rule_cycle(cycle) }
}

// The stage of a search that wants one phrase of this category.
internal inline fn Syntax.goal_stage(self, category: CategoryId) -> StageId {
  StageId(@categories.size + Int(category))
}

// A rule's stages are numbered from its last part back.
internal fn Production.stage_before(self, part: Int) -> StageId { StageId(Int(@stage) - part) }

internal fn Syntax.add_stages(edit self) {
  for missing in 0..=1 {
    for at in 0..@categories.size {
      @stages.push(Stage { missing: u32(missing), category: CategoryId(at), after: StageId(at) })
    }
  }

  for edit production in @productions {
    production.stage = StageId(Int(production.category))
    for at, category in reverse production.parts {
      @stages.push(Stage {
        missing: u32(production.parts.size - at),
        category,
        after: production.stage,
      })

      production.stage = StageId(@stages.size - 1)
    }
  }
}

// Works out which categories can start each one, and follow each stage.
internal fn Syntax.find_neighbors(edit self) {
  var starters = List.filled_by(@categories.size, at => set_of(CategoryId(at)))
  var followers = List.filled(@categories.size, the_end), has_changed = true
  while has_changed {
    has_changed = false
    for rule in @productions {
      first = rule.parts.first() else continue
      has_changed |= widen(edit starters[Int(rule.category)], starters[Int(first)])
      var next = followers[Int(rule.category)]
      for category in reverse rule.parts {
        has_changed |= widen(edit followers[Int(category)], next)
        next = starters[Int(category)]
      }
    }
  }

  for at, edit category in @categories { category.starters = starters[at] }
  for edit stage in @stages {
    at = Int(stage.category)
    stage.next_words = if stage.missing == 0 { followers[at] } else { starters[at] }
  }

  for rule: ProductionId, production in @productions {
    first = production.parts.first() else continue
    stage = @stages[@stages[production.stage].after]
    @categories[first].rules_begun.push(Opening { rule, makes: set_of(production.category), stage })
  }

  for kind in 0..@kinds.count() {
    var categories: CategorySet = 0
    for reading in @kinds.row(kind) { categories |= set_of(reading.category) }
    @kind_categories.push(categories)
  }
}

// Returns whether the set gained anything.
fn widen(edit set: CategorySet, more: CategorySet) -> Bool { replace(edit set, set | more) != set }

// This has to cover all that a machine remembers, or one grammar could get another's answers. The
// names of rules and categories are left out, as is all that's worked out from the rest.
internal fn Syntax.find_digest(self) -> Digest {
  var hash = Sha256(), bytes = List<u8>()
  for count in [@categories.size, @productions.size, @kinds.count(), @symbols.count()] {
    bytes.put_le32(u32(count))
  }

  for production in @productions {
    for number in [Int(production.category), production.parts.size] { bytes.put_le32(u32(number)) }
    for category in production.parts { bytes.put_le32(u32(category)) }
    for code in [production.code[..], production.written_rule[..]] {
      bytes.put_le32(u32(code.size))
      for instruction in code { instruction.write(edit bytes) }
    }

    add_if_long(edit hash, edit bytes)
  }

  for kind in 0..@kinds.count() {
    bytes.put_le32(u32(@kinds.row(kind).size))
    for reading in @kinds.row(kind) { bytes.put_le32(u32(reading)) }
    add_if_long(edit hash, edit bytes)
  }

  for symbol in 0..@symbols.count() {
    text = @symbols.text(Symbol(symbol))
    bytes.put_le32(u32(text.size))
    bytes.extend(text)
    add_if_long(edit hash, edit bytes)
  }

  hash.digest_with(bytes)
}

inline fn add_if_long(edit hash: Sha256, edit bytes: List<u8>) {
  if bytes.size < 4096 { return }
  hash.add(bytes)
  bytes.clear()
}
