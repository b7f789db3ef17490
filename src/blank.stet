// A sentence with one word left out. It holds all that the rules and the other words ask of that
// place, so that any number of readings can be tried against it.
//
// Usually that's just a value for each slot of the blank's category, which is found by following
// wires through the sentence. Where slots can't say it all, the whole sentence is replayed.
import ./clash { Clash, Side, Source }
import ./cells { Symbol }
import ./dictionary { SpellingId }
import ./grammar { Grammar }
import ./insistence { insists }
import ./replay { Miss, Replay }
import ./sentence { Node, Sentence }
import ./slots { max_slots, no_value }
import ./syntax { CategoryId, KindId, ProductionId, Syntax }
import ./wires { Statement, WireId, Wires, dead }

// A value is credited to whatever states it with the lowest rank. A rule has rank 0, and the words
// follow from the nearest outward, with the left one of a pair first.
data Credit { rank: u32, statement: u32 }

const no_credit = Credit { rank: 0xffff_ffff, statement: 0 }

internal type Blank {
  nodes: List<Node> = [],
  internal readonly position: Int = 0,
  internal readonly category: CategoryId = CategoryId(0),
  wires: Wires,
  // Where the wires that leave each node are, among the exits.
  first_exits: List<u32> = [],
  slot_count: Size = 0,
  values: [Symbol; max_slots] = [no_value; max_slots],
  credits: [Credit; max_slots] = [no_credit; max_slots],
  // All that the other words state, since one that insists is blamed ahead of a nearer one.
  suspects: List<Credit> = [],
  is_replayed: Bool = false,
  replay: Replay = Replay(),
}
  // The value that a slot needs is the one that's stated by whatever has the credit for it.
  claim @slot_count <= max_slots and every slot in 0..@slot_count {
    @values[slot] == no_value
      or (@wires.statements.get(@credits[slot].statement) is some(statement)
        and statement.slot == slot
        and statement.value == @values[slot])
  }

internal fn Blank.new(syntax: Syntax, capacity: Size) -> Blank {
  Blank { wires: Wires(syntax, capacity) }
}

internal inline fn Blank.open(edit self, sentence: Sentence, position: Int) {
  claim @is_open_at(sentence, position)

  if position == @position and sentence.derivation == @nodes {
    if @is_replayed { @replay.make_room(sentence.grammar.syntax) }
    return
  }

  @slot_count = 0
  @wires.empty_if_full(sentence.grammar.syntax)
  @position = position
  @nodes.clear()
  @nodes.extend(sentence.derivation)
  @is_replayed = @follow_slots(sentence.grammar.syntax, sentence.derivation) is none
  if @is_replayed { @replay.open(sentence, position) }
}

internal spec fn Blank.is_open_at(self, sentence: Sentence, position: Int) -> Bool {
  @position == position and @nodes == sentence.derivation and @has_room(sentence.grammar.syntax)
}

internal spec fn Blank.has_room(self, syntax: Syntax) -> Bool {
  not @is_replayed or @replay.has_room(syntax)
}

// Finds each slot's value, or returns none if the sentence has to be replayed.
fn Blank.follow_slots(edit self, syntax: Syntax, nodes: [Node]) -> Size? {
  proved require @slot_count == 0

  // In preorder, a word is the last node that starts at its position.
  leaf = nodes.count(node => node.position <= @position) - 1
  @category = nodes[leaf].production.category
  slots = try syntax.categories[@category].slots
  if slots.is_empty() { return 0 }
  for slot in 0..slots.size { (@values[slot], @credits[slot]) = (no_value, no_credit) }
  @slot_count = slots.size
  @suspects.clear()

  // The wire goes up as far as it's shared, and then down from each rule that it has crossed.
  @first_exits.clear()
  @first_exits.grow_to(nodes.size, 0)
  var wire = @wires.start(@category, slots), top = leaf
  while top > 0 and wire != dead {
    Node { parent, root, .. } = nodes[top]
    top = parent
    @first_exits[top] = try @cross(syntax, nodes[top].production, root, wire, rank: 0)
    wire = @wires.exits[@first_exits[top]]
  }

  for at in top + 1..nodes.size {
    Node { production, parent, root, position } = nodes[at]
    entering = @wires.exits[@first_exits[parent] + root]
    if entering == dead { continue }
    distance = Int(position) - @position
    rank = if production.parts.is_empty() { 2 * distance.abs() + Int(distance > 0) } else { 0 }
    @first_exits[at] = try @cross(syntax, production, 0, entering, u32(rank))
  }

  slots.size
}

// Credits a production with what it states, and returns its first exit.
inline fn Blank.cross(
  edit self,
  syntax: Syntax,
  production: ProductionId,
  root: u32,
  wire: WireId,
  rank: u32,
) -> u32? {
  crossing = try @wires.cross(syntax, wire, production, root)
  for at in crossing.first_statement..crossing.statement_end {
    Statement { slot, value, .. } = @wires.statements[at]

    // When two rules state a value, which is credited depends on how the machine merges them.
    if rank == @credits[slot].rank { return none }
    if rank > 0 { @suspects.push(Credit { rank, statement: at }) }
    if rank < @credits[slot].rank {
      (@values[slot], @credits[slot]) = (value, Credit { rank, statement: at })
    }
  }

  crossing.first_exit
}

// Finds the reading of a kind that breaks the fewest agreements, among those of the blank's
// category.
internal inline fn Blank.closest(edit self, syntax: Syntax, kind: KindId) -> Miss? {
  proved require @has_room(syntax)
  claim @has_room(syntax)
  claim never allocates
  claim @is_back_to(old self)

  claim @is_closest_of(syntax, kind, result)
  claim if result is some(miss) and miss.broken == 0 { @admits(syntax, kind) }

  readings = syntax.kinds.row(kind)
  if @is_replayed { return @replay.closest(syntax, readings) }
  var best: Miss? = none
  for done, reading in readings {
    invariant @is_closest(syntax, readings[..done], best)

    if reading.category != @category { continue }
    var broken = 0
    for slot, value in syntax.slot_values[reading.first_value..][..@slot_count] {
      invariant broken == @broken_slots(syntax, reading, slot).size

      broken += Int(@breaks(slot, value))
    }

    if best is some(known) and known.broken <= broken { continue }
    best = Miss { reading, broken }
  }

  best
}

// Returns false if the blank needs nothing at this path or under it.
internal fn Blank.may_clash_at(self, syntax: Syntax, path: [Symbol]) -> Bool {
  if @is_replayed { return true }
  slots = syntax.categories[@category].slots else panic("without slots, a sentence is replayed")
  any at, slot in slots { @values[at] != no_value and slot.path.starts_with(path) }
}

// If a kind's closest readings break one agreement, returns the first of them that's `allowed` and
// breaks it at this path or under it. Every agreement is under the empty path.
internal inline fn Blank.near_miss(
  edit self,
  syntax: Syntax,
  kind: KindId,
  allowed: [ProductionId],
  path: [Symbol],
) -> ProductionId? {
  proved require @has_room(syntax)
  claim @has_room(syntax) and @is_back_to(old self)
  claim never allocates
  claim if result is some(reading) { @is_closest_of(syntax, kind, Miss { reading, broken: 1 }) }
  claim if result is some(reading) { @only_breaks_under(syntax, reading, path) }
  claim if result is some(reading) { allowed.has(reading) }

  miss = try @closest(syntax, kind)
  if miss.broken != 1 { return none }
  if path.is_empty() and allowed.has(miss.reading) { return miss.reading }
  for reading in syntax.kinds.row(kind) {
    if reading.category != @category or not @breaks_only_at(syntax, reading, path) { continue }
    if allowed.has(reading) { return reading }
  }

  none
}

fn Blank.breaks_only_at(edit self, syntax: Syntax, reading: ProductionId, path: [Symbol]) -> Bool {
  proved require @has_room(syntax)
  claim @has_room(syntax) and @is_back_to(old self)
  claim if result and not @is_replayed { @broken_slots(syntax, reading, @slot_count).size == 1 }
  claim if result { @only_breaks_under(syntax, reading, path) }

  if @is_replayed { return @replay.breaks_only_at(syntax, reading, path) }
  slots = syntax.categories[@category].slots else panic("without slots, a sentence is replayed")
  var broken = 0
  for slot, value in syntax.slot_values[reading.first_value..][..@slot_count] {
    invariant broken == @broken_slots(syntax, reading, slot).size
    invariant every at in @broken_slots(syntax, reading, slot) { @is_slot_under(syntax, at, path) }

    if not @breaks(slot, value) { continue }
    if not slots[slot].path.starts_with(path) { return false }
    broken += 1
  }

  broken == 1
}

inline fn Blank.breaks(self, slot: Int, value: Symbol) -> Bool {
  (value != no_value) & (@values[slot] != no_value) & (value != @values[slot])
}

// Returns a clash for each agreement that a reading of `word` breaks, in the order of their paths.
internal fn Blank.explain(
  edit self,
  sentence: Sentence,
  word: SpellingId,
  reading: ProductionId,
) -> List<Clash> {
  proved require @has_room(sentence.grammar.syntax)
  claim @has_room(sentence.grammar.syntax) and @is_back_to(old self)

  // There's a clash for each broken slot, and for nothing else.
  claim if not @is_replayed {
    @are_clashes_of(sentence, word, reading, @slot_count, result)
  }

  Grammar { syntax, lexicon } = sentence.grammar
  if @is_replayed {
    return @replay.explain(sentence.grammar, reading, sentence.spellings_with(@position, word))
  }

  slots = syntax.categories[@category].slots else panic("without slots, a sentence is replayed")
  var clashes = List<Clash>()
  for slot in 0..@slot_count {
    value = syntax.slot_values[syntax.productions[reading].first_value + slot]
    if not @breaks(slot, value) { continue }
    first = Side {
      source: :word(@position, lexicon.spellings.text(word)),
      path: slots[slot].text,
      value: syntax.symbols.text(value),
    }

    clashes.push(Clash { first, second: @side(sentence, @culprit(sentence, slot, value)) })
  }

  clashes
}

// Returns the statement that's blamed when a word has the wrong value for a slot.
fn Blank.culprit(self, sentence: Sentence, slot: Int, value: Symbol) -> Credit {
  claim @is_to_blame(sentence, slot, value, result)

  if @credits[slot].rank == 0 { return @credits[slot] }
  var nearest: Credit? = none
  for done, suspect in @suspects {
    invariant @is_nearest_to_insist(sentence, slot, value, @suspects[..done], nearest)

    if nearest is some(known) and known.rank <= suspect.rank { continue }
    if @is_insisting(sentence, slot, value, suspect) { nearest = suspect }
  }

  nearest else @credits[slot]
}

// Whether a word states what a slot needs, and has no reading that could take this value instead.
inline fn Blank.is_insisting(
  self,
  sentence: Sentence,
  slot: Int,
  value: Symbol,
  suspect: Credit,
) -> Bool {
  statement = @wires.statements[suspect.statement]
  if statement.slot != slot or statement.value != @values[slot] { return false }
  word = sentence.spellings[@position_of(suspect)]
  insists(sentence.grammar, word, statement.production, statement.names, value)
}

inline fn Blank.position_of(self, word: Credit) -> Int {
  distance = Int(word.rank / 2)
  if word.rank % 2 == 0 { @position - distance } else { @position + distance }
}

inline fn Blank.side(self, sentence: Sentence, credit: Credit) -> Side {
  claim @quotes(sentence, credit, result)

  syntax = sentence.grammar.syntax
  statement = @wires.statements[credit.statement]
  source: Source = if credit.rank == 0 {
    :rule(syntax.productions[statement.production].name, syntax.categories[statement.category].name)
  } else {
    position = @position_of(credit)
    :word(position, sentence.word(position))
  }

  Side { source, path: statement.path, value: syntax.symbols.text(statement.value) }
}

// Whether it asks the same as `earlier` did, and credits the same words and rules.
internal spec fn Blank.is_back_to(self, earlier: Blank) -> Bool {
  identical(self, Blank { ..earlier, replay: @replay }) and @replay.is_back_to(earlier.replay)
}

spec fn Blank.is_of_category(self, syntax: Syntax, reading: ProductionId) -> Bool {
  syntax.productions.get(Int(reading)) is some(production) and production.category == @category
}

spec fn value_of(syntax: Syntax, reading: ProductionId, slot: Int) -> Symbol {
  production = syntax.productions.get(Int(reading)) else return no_value
  syntax.slot_values.get(production.first_value + slot) else no_value
}

// Those of the first `count` slots for which a reading has one value, and the blank needs another.
spec fn Blank.broken_slots(self, syntax: Syntax, reading: ProductionId, count: Int) -> [Int] {
  if count <= 0 { return [] }
  slot = count - 1
  (given, needed) = (value_of(syntax, reading, slot), @values.get(slot) else no_value)
  is_broken = given != no_value and needed != no_value and given != needed
  @broken_slots(syntax, reading, slot) + if is_broken { [slot] } else { [] }
}

spec fn Blank.is_slot_under(self, syntax: Syntax, at: Int, path: [Symbol]) -> Bool {
  syntax.categories.get(Int(@category))?.slots is some(slots)
    and slots.get(at) is some(slot)
    and slot.path.starts_with(path)
}

// Whether each slot that a reading breaks is at this path or under it. It says nothing about a
// blank that's replayed.
internal spec fn Blank.only_breaks_under(
  self,
  syntax: Syntax,
  reading: ProductionId,
  path: [Symbol],
) -> Bool {
  @is_replayed
    or path.is_empty()
    or every at in @broken_slots(syntax, reading, @slot_count) { @is_slot_under(syntax, at, path) }
}

// The same, for the feature of the chosen word that a clash quotes.
internal spec fn Blank.quotes_under(self, syntax: Syntax, clash: Clash, path: [Symbol]) -> Bool {
  @is_replayed
    or path.is_empty()
    or (syntax.categories.get(Int(@category))?.slots is some(slots) and any slot in slots {
      slot.text == clash.first.path and slot.path.starts_with(path)
    })
}

// Whether a kind has a reading that gives the blank all that it needs.
internal spec fn Blank.admits(self, syntax: Syntax, kind: KindId) -> Bool {
  (_, readings) = syntax.kinds.entry(kind) else return false
  any reading in readings {
    if @is_replayed {
      @replay.admits(syntax, reading)
    } else {
      @is_of_category(syntax, reading) and @broken_slots(syntax, reading, @slot_count).is_empty()
    }
  }
}

// Whether these are the clashes of a word's closest reading, of which there's at least one. It says
// nothing about a blank that's replayed.
internal spec fn Blank.is_explanation(
  self,
  sentence: Sentence,
  word: SpellingId,
  clashes: [Clash],
) -> Bool {
  Grammar { syntax, lexicon } = sentence.grammar
  @is_replayed or any miss: Miss {
    lexicon.kinds.get(word) is some(kind)
      and @is_closest_of(syntax, kind, miss)
      and miss.broken > 0
      and @are_clashes_of(sentence, word, miss.reading, @slot_count, clashes)
  }
}

// Whether this is a kind's closest reading. It says nothing about a blank that's replayed.
internal spec fn Blank.is_closest_of(self, syntax: Syntax, kind: KindId, found: Miss?) -> Bool {
  @is_replayed
    or (syntax.kinds.entry(kind) is some((_, readings)) and @is_closest(syntax, readings, found))
}

// Whether it has a reading of the blank's category if there's one, and none breaks fewer slots.
spec fn Blank.is_closest(self, syntax: Syntax, readings: [ProductionId], found: Miss?) -> Bool {
  miss = found else return every other in readings { not @is_of_category(syntax, other) }
  readings.has(miss.reading)
    and @is_of_category(syntax, miss.reading)
    and miss.broken == @broken_slots(syntax, miss.reading, @slot_count).size
    and every other in readings {
      if @is_of_category(syntax, other) {
        miss.broken <= @broken_slots(syntax, other, @slot_count).size
      }
    }
}

// Whether these explain a reading's broken slots, one by one, among the first `count`.
spec fn Blank.are_clashes_of(
  self,
  sentence: Sentence,
  word: SpellingId,
  reading: ProductionId,
  count: Int,
  clashes: [Clash],
) -> Bool {
  slots = @broken_slots(sentence.grammar.syntax, reading, count)
  clashes.size == slots.size
    and every at, clash in clashes { @is_clash_at(sentence, word, reading, slots[at], clash) }
}

// Whether a clash has the word's value for a slot first, and then the statement that the sentence
// needs another.
spec fn Blank.is_clash_at(
  self,
  sentence: Sentence,
  word: SpellingId,
  reading: ProductionId,
  slot: Int,
  clash: Clash,
) -> Bool {
  Grammar { syntax, lexicon } = sentence.grammar
  Side { source, path, value } = clash.first
  source is :word(position, spelling)
    and position == @position
    and lexicon.spellings.spells(word, spelling)
    and syntax.categories.get(Int(@category))?.slots is some(slots)
    and slots.get(slot)?.text == path
    and value is some(text)
    and syntax.symbols.spells(value_of(syntax, reading, slot), text)
    and any credit: Credit {
      @is_to_blame(sentence, slot, value_of(syntax, reading, slot), credit)
        and @quotes(sentence, credit, clash.second)
    }
}

// Whether it's the nearest word that insists, or else whatever has the credit for the slot's value,
// if that's a rule or no word insists.
spec fn Blank.is_to_blame(
  self,
  sentence: Sentence,
  slot: Int,
  value: Symbol,
  blamed: Credit,
) -> Bool {
  credit = @credits.get(slot) else return false
  if credit.rank == 0 { return blamed == credit }
  @is_nearest_to_insist(sentence, slot, value, @suspects, blamed)
    or (blamed == credit and @is_nearest_to_insist(sentence, slot, value, @suspects, none))
}

spec fn Blank.is_nearest_to_insist(
  self,
  sentence: Sentence,
  slot: Int,
  value: Symbol,
  suspects: [Credit],
  found: Credit?,
) -> Bool {
  (if found is some(word) {
    suspects.has(word) and @is_insisting(sentence, slot, value, word)
  })
    and every other in suspects {
      (found is some(word) and word.rank <= other.rank)
        or not @is_insisting(sentence, slot, value, other)
    }
}

// Whether a side has the path and the value of a credit's statement, and names the rule that made
// it or the word that has that rank.
spec fn Blank.quotes(self, sentence: Sentence, credit: Credit, side: Side) -> Bool {
  Grammar { syntax, lexicon } = sentence.grammar
  statement = @wires.statements.get(credit.statement) else return false
  side.path == statement.path
    and side.value is some(text)
    and syntax.symbols.spells(statement.value, text)
    and match side.source {
      :rule(name, category) => credit.rank == 0
        and syntax.productions.get(Int(statement.production))?.name == name
        and syntax.categories.get(Int(statement.category))?.name == category
      :word(position, spelling) => credit.rank > 0
        and position == @position + (if credit.rank % 2 == 0 { -1 } else { 1 }) * (credit.rank / 2)
        and sentence.spellings.get(position) is some(word)
        and lexicon.spellings.spells(word, spelling)
    }
}
