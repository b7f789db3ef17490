// The words and rules that a search can pick from, for one category. Searches draw them by their
// positions, which a menu's lanes and its index use too, so all three are made here from one list.
import ./index { Index, Shortlist }
import ./shuffle { Lane }
import ./syntax { CategoryId, Production, ProductionId, Stage, StageId, Syntax }

// A candidate's lane is its position, so a search can pass over those that clash by a bit for each.
// The candidates that don't get a lane of their own share this one.
internal const shared_lane: Lane = 62
const no_lane: Lane = 63

// All that a search needs to know about a production, in one place.
internal data Candidate {
  production: ProductionId,
  // Its first stage, whose missing parts are all of them.
  missing: u32,
  category: CategoryId,
  after: StageId,
  // The fewest words that it has, beyond the fewest that its category has.
  extra_words: Int,
}

fn Candidate.new(syntax: Syntax, production: ProductionId, extra_words: Int) -> Candidate {
  Stage { missing, category, after, .. } = syntax.stages[syntax.productions[production].stage]
  Candidate { production, missing, category, after, extra_words }
}

internal type Menu {
  // The fewest words that the category can have, if features are ignored. It's none if the category
  // can't be made at all.
  internal readonly shortest: Int?,
  internal readonly candidates: List<Candidate>,
  // Each candidate's lane, and then `no_lane` up to a power of two.
  internal readonly lanes: List<Lane>,
  internal readonly used_lanes: u64,
  internal readonly index: Index,
}

fn Menu.new(syntax: Syntax, shortest: Int?, take candidates: List<Candidate>) -> Menu {
  var lanes = List.filled(1 << max(candidates.size - 1, 0).bit_width(), no_lane)
  var used_lanes: u64 = 0
  for position in 0..candidates.size {
    lanes[position] = Lane(min(position, Int(shared_lane)))
    used_lanes |= 1 << lanes[position]
  }

  index = Index(syntax, candidates.map(candidate => candidate.production))
  Menu { shortest, candidates, lanes, used_lanes, index }
}

internal fn Menu.of_words(syntax: Syntax, words: [ProductionId]) -> Menu {
  Menu(syntax, shortest: 1, candidates: words.map(word => Candidate(syntax, word, extra_words: 0)))
}

// How many words a sentence of the category can have beyond its fewest. One that can't be made has
// no candidates, so nothing depends on its answer.
internal inline fn Menu.spare_words(self, max_words: Size) -> Int { max_words - (@shortest else 0) }

// Returns one of a shortlist's candidates, or of the whole menu's if there's no shortlist.
internal inline fn Menu.candidate(self, shortlist: Shortlist?, number: u32) -> Candidate {
  @candidates[shortlist.map(listed => @index.position(listed, number)) else number]
}

// Returns each category's menu. A rule is left out if one of its parts can't be made from what's
// usable, or each search would have to find that out.
internal fn list_menus(syntax: Syntax, usable: [ProductionId]) -> List<Menu> {
  shortest = find_shortest(syntax, usable)
  var candidates = List.filled(shortest.size, List<Candidate>())
  for production in usable {
    category = Int(production.category)
    count = fewest_words(production.parts, shortest) else continue
    fewest = shortest[category] else panic("this production makes it")
    candidates[category].push(Candidate(syntax, production, extra_words: count - fewest))
  }

  List.filled_by(shortest.size, at => Menu(syntax, shortest[at], replace(edit candidates[at], [])))
}

// Returns the fewest words of each category that can be made from just these productions.
fn find_shortest(syntax: Syntax, usable: [ProductionId]) -> List<Int?> {
  var shortest = List<Int?>.filled(syntax.categories.size, none), has_changed = true
  while has_changed {
    has_changed = false
    for id in usable {
      Production { category, parts, .. } = syntax.productions[id]
      count = fewest_words(parts, shortest) else continue
      edit best = shortest[Int(category)]
      if best is some(known) and known <= count { continue }
      best = count
      has_changed = true
    }
  }

  shortest
}

// The answer is a lower bound, so it's still true when it stops at the largest Int.
fn fewest_words(parts: [CategoryId], shortest: [Int?]) -> Int? {
  if parts.is_empty() { return 1 }

  var total = 0
  for category in parts { total = total.saturating_add(try shortest[Int(category)]) }
  total
}
