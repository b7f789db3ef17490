// The words and rules that a search can pick from, for one category.
import ./syntax { ProductionId, Syntax, fewest_words }

// A production, and the fewest words that it has, beyond the fewest that its category has.
internal data Candidate { production: ProductionId, extra_words: Int = 0 }

internal data Menu {
  // The fewest words that the category can have, if it can be made at all.
  shortest: Int?,
  candidates: List<Candidate> = [],
}

// Returns each category's menu. A rule is left out if one of its parts can't be made from what's
// usable, or each search would have to find that out.
internal fn list_menus(syntax: Syntax, usable: [ProductionId]) -> List<Menu> {
  shortest = syntax.find_shortest(usable)
  var menus = shortest.map(fewest => Menu { shortest: fewest })
  for production in usable {
    edit menu = menus[Int(production.category)]
    count = fewest_words(production.parts, shortest) else continue
    fewest = menu.shortest else panic("this production makes it")
    menu.candidates.push(Candidate { production, extra_words: count - fewest })
  }

  menus
}
