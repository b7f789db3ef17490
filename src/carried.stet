// Leaves out what a rule would carry up to where nothing compares it. A parse would otherwise keep
// a phrase for each way to build its gloss, and there can be as many of those as there are trees.
part of visible

// Gives each rule the code that it would have if it carried nothing idle.
internal fn Mentions.trim_rules(self, shapes: Interner<Instruction>, edit syntax: Syntax) {
  var stakes = Stakes(self), rules = List<(ProductionId, List<Instruction>, List<Sight>)>()
  for shape in 0..shapes.count() {
    word = Program { roots: 1, code: shapes.row(shape) }
    stakes.add(word, @sights_of_word(CategoryId(shapes.label(shape)), word.code))
  }

  for id: ProductionId, rule in syntax.productions {
    if rule.parts.is_empty() { continue }
    code = merged(rule.program())
    sights = @sights_of_rule(rule, code)
    stakes.add(Program { ..rule.program(), code }, sights)
    rules.push((id, code, sights))
  }

  for (id, code, sights) in rules {
    roots = syntax.productions[id].program().roots
    is_seen = code.map(step => stakes.may_clash(@look(sights[step.group], step.name)))
    syntax.trim_rule(
      id,
      excerpt(
        Program { roots, code },
        register => is_seen[register - roots],
        register => stakes.may_meet_value(sights[register]),
      ),
    )
  }
}

// Returns the sight of each register of a rule's merged code.
fn Mentions.sights_of_rule(self, rule: Production, code: [Instruction]) -> List<Sight> {
  roots = rule.program().roots
  var sights = List.filled_by(roots, root => @sights[Int(rule.root_category(root))])
  sights.grow_by(code.size, Sight())

  var has_changed = true
  while has_changed {
    has_changed = false
    for at, step in code {
      seen = @look(sights[step.group], step.name)
      edit sight = sights[if step.operand is :same_as(other) { Int(other) } else { roots + at }]
      has_changed |= not sight.has_all(seen)
      sight.add_all(seen)
    }
  }

  sights
}

// Tells the uses that could end in a clash from those that only reach into a group, to carry
// something out of it.
type Stakes {
  mentions: read Mentions,
  // The names of each node's children.
  names: List<List<Symbol>>,
  // The nodes that rules open, and that could turn out to be plain values.
  contested: Set<Int> = Set(),
  explored: Set<List<Use>> = Set(),
}

fn Stakes.new(mentions: Mentions) -> Stakes {
  var names = List.filled(mentions.sights.size, List<Symbol>())
  for (parent, name), _ in mentions.children { names[parent].push(name) }
  Stakes { mentions, names }
}

// Finds the opened nodes that a word or a rule can bring together with a value.
fn Stakes.add(edit self, program: Program, sights: [Sight]) {
  var pending = sights.list()
  for at, step in program.code {
    if step.operand is :symbol(_) { pending[program.roots + at].add(:given_a_value) }
  }

  while pending.pop() is some(sight) {
    nodes = opened_nodes(sight)
    if nodes.is_empty() or not @explored.add(in_order(sight)) or not @may_clash(sight) { continue }
    if may_get_a_value(sight) { @contested.extend(nodes) }
    for name in Set.of(nodes.flat_map(node => @names[node])) {
      pending.push(@mentions.look(sight, name))
    }
  }
}

fn Stakes.may_meet_value(self, sight: Sight) -> Bool {
  may_get_a_value(sight) or sight.any(use => use is :opened(node) and @contested.has(node))
}

// Whether a feature may meet a value, or anything under it may.
fn Stakes.may_clash(self, sight: Sight) -> Bool {
  if @may_meet_value(sight) { return true }

  var nodes = Set.of(opened_nodes(sight)), visited = 0
  while visited < nodes.size {
    node = nodes.key_at(visited)
    visited += 1
    for name in @names[node] {
      inner = @mentions.sights[@mentions.children[(node, name)]]
      if @may_meet_value(inner) { return true }
      nodes.extend(opened_nodes(inner))
    }
  }

  false
}

fn opened_nodes(sight: Sight) -> List<Int> {
  sight.filter_map(use => if use is :opened(node) { node } else { none })
}

fn in_order(sight: Sight) -> List<Use> {
  sight.keys().sorted_by(use => match use {
    :tied => -2
    :given_a_value => -1
    :opened(node) => node
  })
}
