// The words and rules that a search can pick from, for one category.
import ./index { Index }
import ./syntax { ProductionId, Syntax, fewest_words }

// A production, and the fewest words that it has, beyond the fewest that its category has.
internal data Candidate { production: ProductionId, extra_words: Int = 0 }

internal type Menu {
  // The fewest words that the category can have, if it can be made at all.
  internal readonly shortest: Int?,
  internal readonly candidates: List<Candidate>,
  internal readonly index: Index,
}

internal fn Menu.new(syntax: Syntax, shortest: Int?, take candidates: List<Candidate>) -> Menu {
  index = Index(syntax, candidates.map(candidate => candidate.production))
  Menu { shortest, candidates, index }
}

// Returns each category's menu. A rule is left out if one of its parts can't be made from what's
// usable, or each search would have to find that out.
internal fn list_menus(syntax: Syntax, usable: [ProductionId]) -> List<Menu> {
  shortest = syntax.find_shortest(usable)
  var candidates = List.filled(shortest.size, List<Candidate>())
  for production in usable {
    category = Int(production.category)
    count = fewest_words(production.parts, shortest) else continue
    fewest = shortest[category] else panic("this production makes it")
    candidates[category].push(Candidate { production, extra_words: count - fewest })
  }

  List.filled_by(shortest.size, at => Menu(syntax, shortest[at], candidates[at]))
}
