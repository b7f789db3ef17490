// Decides whether a row of words is a phrase, under any readings and by any rules. It works from
// the bottom up, and keeps each different phrase over each span once, however many ways it was
// made. It leaves out what the categories alone rule out: a phrase that nothing on its left has a
// place for, or that the next word can't follow.
import sorted
import ./budget { Budget, GaveUp }
import ./memo { Memo, StateId }
import ./sentence { Node }
import ./syntax {
  CategoryId, CategorySet, KindId, Production, ProductionId, Stage, StageId, Syntax, set_of,
  the_end,
}

// A column's edges are searched one by one, until there are this many.
const few_edges = 16

// A phrase, or an item, which is the beginning of one.
data Edge {
  state: StateId,
  start: u32,
  // A phrase's category, or the one that an item needs next.
  category: CategoryId,
  // An item's stage once it has that part.
  after: StageId,
  // The first way that it was made: the item that it extends, and the phrase that was added.
  production: ProductionId,
  previous: u32 = 0,
  last_part: u32 = 0,
}

// This is all that decides whether an item has a use for a phrase, apart from features.
inline fn Edge.need(self) -> (u32, u32) { (u32(@category), u32(@after)) }

// How things stand between two words.
data Column {
  // Where the items that end here are.
  first_item: u32,
  item_count: u32,
  phrase_count: u32,
  // The categories of all that can start here.
  wanted: CategorySet,
  steps_spent: Int,
}

// A phrase that's still to be put in a derivation.
data Branch { phrase: u32, parent: u32, root: u32 }

internal type Chart {
  items: List<Edge> = [],
  phrases: List<Edge> = [],
  columns: List<Column> = [],
  // Where a column has more than a few items, the same places here list them by their needs.
  by_need: List<u32> = [],
  // Scratch space with room for all the items of any such column.
  takers: List<u32> = [],
  // What the columns were made for. The next parse keeps those that would come out the same.
  category: CategoryId = CategoryId(0),
  words: List<KindId> = [],
  // These are about the column that's being made.
  next_word: CategorySet = 0,
  words_left: Int = 0,
  wanted: CategorySet = 0,
  first_item: Size = 0,
  first_phrase: Size = 0,
  // The state and the start of each of its edges, once it has more than a few.
  seen: Set<(StateId, u32)> = Set(),
  branches: List<Branch> = [],
  // What the last parse took, including the columns that it kept.
  internal readonly steps_spent: Int = 0,
}

internal fn Chart.new() -> Chart { Chart {} }

// Returns the phrase that the words make, if they make one. A chart has to stay with one memo.
internal fn Chart.parse(
  edit self,
  syntax: Syntax,
  category: CategoryId,
  words: [KindId],
  edit memo: Memo,
  max_steps: Size,
) -> u32? fails GaveUp {
  claim if (old memo).is_right(syntax) { memo.is_right(syntax) }
  claim if succeeds and result is some(top) {
    @phrases.get(top) is some(phrase) and phrase.category == category and phrase.start == 0
  }

  memo.make_room(syntax)
  @keep_columns_for(syntax, category, words)
  var budget = Budget { max_steps, spent: @columns[@columns.size - 1].steps_spent }
  @steps_spent = budget.spent

  for end in @columns.size..=words.size {
    wanted = @columns[end - 1].wanted
    if wanted & syntax.kind_categories[words[end - 1]] == 0 { return none }

    @words_left = words.size - end
    @next_word = if @words_left == 0 { the_end } else { syntax.kind_categories[words[end]] }
    (@wanted, @first_item, @first_phrase) = (0, @items.size, @phrases.size)
    if not @seen.is_empty() { @seen.clear() }
    for reading in syntax.kinds.row(words[end - 1]) {
      @add_word(syntax, reading, u32(end - 1), wanted)
    }

    var visited = @first_phrase
    while visited < @phrases.size {
      phrase = @phrases[visited]
      if @words_left == 0 and phrase.category == category and phrase.start == 0 {
        return u32(visited)
      }

      @use_phrase(syntax, u32(visited), edit memo, edit budget)
      @steps_spent = budget.spent
      visited += 1
    }

    if @words_left > 0 { @close_column(budget.spent) }
  }

  none
}

// A column depends on the words before it, on the next one's categories, and on how many are left.
fn Chart.keep_columns_for(edit self, syntax: Syntax, category: CategoryId, words: [KindId]) {
  var kept = 0
  if category == @category and words.size == @words.size {
    while kept < words.size and words[kept] == @words[kept] { kept += 1 }
    if kept < words.size
        and syntax.kind_categories[words[kept]] == syntax.kind_categories[@words[kept]] {
      kept += 1
    }
  }

  @category = category
  @words.clear()
  @words.extend(words)
  @columns.truncate(kept)
  if @columns.last() is some(column) {
    @items.truncate(column.item_count)
    @phrases.truncate(column.phrase_count)
  } else {
    @items.clear()
    @phrases.clear()
    (@wanted, @first_item) = (category.starters, 0)
    @close_column(0)
  }
}

inline fn Chart.close_column(edit self, steps_spent: Int) {
  if @items.size - @first_item > few_edges { @sort_by_need() }
  @columns.push(Column {
    first_item: u32(@first_item),
    item_count: u32(@items.size),
    phrase_count: u32(@phrases.size),
    wanted: @wanted,
    steps_spent,
  })
}

fn Chart.sort_by_need(edit self) {
  @takers.grow_to(@items.size - @first_item, 0)
  @by_need.grow_to(@items.size, 0)
  for at in @first_item..@items.size { @by_need[at] = u32(at) }
  @by_need[@first_item..@items.size].sort_by(at => @items[at].need())
}

inline fn Chart.add_word(
  edit self,
  syntax: Syntax,
  reading: ProductionId,
  start: u32,
  wanted: CategorySet,
) {
  Production { category, stage, .. } = syntax.productions[reading]
  if (wanted & set_of(category) != 0) & (stage.next_words & @next_word != 0) {
    @phrases.push(Edge { state: u32(reading), start, category, after: stage, production: reading })
  }
}

// Tries a phrase as the first part of each rule, and as the next part of each item that ends where
// it starts. This order decides which of a sentence's readings is found first.
inline fn Chart.use_phrase(
  edit self,
  syntax: Syntax,
  last_part: u32,
  edit memo: Memo,
  edit budget: Budget,
) fails GaveUp {
  proved require memo.has_room(syntax)
  claim memo.has_room(syntax)
  claim if (old memo).is_right(syntax) { memo.is_right(syntax) }

  // If every attempt fails, nothing is left in the chart.
  claim if Memo.combine never returned some(_) {
    identical(self, Chart { ..old self, takers: @takers }) and @takers.size == old @takers.size
  }

  Edge { state: phrase, category, start, .. } = @phrases[last_part]
  column = @columns[start]

  for opening in category.rules_begun {
    if not (column.wanted & opening.makes != 0) & @can_go_on(opening.stage) { continue }
    budget.spend()
    state = memo.combine(syntax, u32(opening.rule), phrase) else continue
    @add(state, start, opening.stage, opening.rule, 0, last_part, memo, edit budget)
  }

  if column.item_count - column.first_item > few_edges {
    for at in reverse 0..@find_takers(syntax, column, category) {
      @extend(syntax, @takers[at], last_part, edit memo, edit budget)
    }

    return
  }

  for previous in reverse column.first_item..column.item_count {
    if @can_take(syntax, previous, category) {
      @extend(syntax, previous, last_part, edit memo, edit budget)
    }
  }
}

// Puts the items of a crowded column that can take a phrase of this category in `takers`, in order,
// and returns how many there are. The others cost no steps, so they mustn't take time either, and
// all that have one need are passed at once.
fn Chart.find_takers(edit self, syntax: Syntax, column: Column, category: CategoryId) -> Int {
  claim never allocates

  var found = 0, rest = @by_need[column.first_item..column.item_count]
  while rest.first() is some(first) {
    count = rest.partition_point(at => @items[at].need() == @items[first].need())
    if @can_take(syntax, first, category) {
      @takers[found..found + count].copy_from(rest[..count])
      found += count
    }

    rest = rest[count..]
  }

  sorted.sort_unstable(edit @takers[..found], (a, b) => a < b)
  found
}

inline fn Chart.can_take(self, syntax: Syntax, item: u32, category: CategoryId) -> Bool {
  (@items[item].category == category) & @can_go_on(syntax.stages[@items[item].after])
}

// Tries a phrase as an item's next part.
inline fn Chart.extend(
  edit self,
  syntax: Syntax,
  previous: u32,
  last_part: u32,
  edit memo: Memo,
  edit budget: Budget,
) fails GaveUp {
  proved require memo.has_room(syntax)
  claim memo.has_room(syntax)
  claim if (old memo).is_right(syntax) { memo.is_right(syntax) }

  // A failed attempt leaves nothing in the chart.
  claim if Memo.combine returned none { identical(self, old self) }

  item = @items[previous]
  budget.spend()
  state = memo.combine(syntax, item.state, @phrases[last_part].state) else return
  stage = syntax.stages[item.after]
  @add(state, item.start, stage, item.production, previous, last_part, memo, edit budget)
}

// Whether the words that are left could follow an edge at this stage.
inline fn Chart.can_go_on(self, stage: Stage) -> Bool {
  (stage.next_words & @next_word != 0) & (stage.missing <= @words_left)
}

// Keeps an edge, unless the chart already has it.
inline fn Chart.add(
  edit self,
  state: StateId,
  start: u32,
  stage: Stage,
  production: ProductionId,
  previous: u32,
  last_part: u32,
  memo: Memo,
  edit budget: Budget,
) fails GaveUp {
  edge = Edge {
    state,
    start,
    category: stage.category,
    after: stage.after,
    production,
    previous,
    last_part,
  }

  if stage.missing == 0 {
    if has_twin(@phrases[@first_phrase..], edge, edit @seen) { return }
    @phrases.push(edge)
  } else {
    if has_twin(@items[@first_item..], edge, edit @seen) { return }
    @items.push(edge)
    @wanted |= stage.next_words
  }

  budget.spend(memo.feature_count(edge.state))
}

// The first few edges are searched, and `seen` has the rest.
inline fn has_twin(edges: [Edge], edge: Edge, edit seen: Set<(StateId, u32)>) -> Bool {
  edges.first_items(few_edges)
      .any(other => (other.state == edge.state) & (other.start == edge.start))
    or (edges.size >= few_edges and not seen.add((edge.state, edge.start)))
}

// Returns the tree of a phrase from the last parse, in preorder.
internal fn Chart.derivation(edit self, syntax: Syntax, top: u32) -> List<Node> {
  var nodes = List<Node>()
  nodes.reserve(2 * @words.size)
  @branches.push(Branch { phrase: top, parent: 0, root: 0 })
  while @branches.pop() is some(branch) {
    var edge = @phrases[branch.phrase]
    parent = u32(nodes.size)
    nodes.push(Node {
      production: edge.production,
      parent: branch.parent,
      root: branch.root,
      position: edge.start,
    })

    // The parts are met from the last to the first, so the first is popped next.
    for root in reverse 1..=u32(edge.production.parts.size) {
      @branches.push(Branch { phrase: edge.last_part, parent, root })
      if root > 1 { edge = @items[edge.previous] }
    }
  }

  nodes
}
