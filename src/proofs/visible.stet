// How the trees of mentions stand for the rules' paths.
part of visible

// Whether `nodes` has the place in the trees of each of a rule's registers.
spec fn Mentions.has_tree(self, rule: Production, nodes: [Int?]) -> Bool {
  @has_paths(rule, nodes, rule.code.size) and @has_pins(rule, nodes, nodes.size)
}

spec fn Mentions.has_paths(self, rule: Production, nodes: [Int?], count: Int) -> Bool {
  roots = 1 + rule.parts.size
  nodes.size == roots + count
    and (every at, category in rule.parts {
      nodes.get(1 + at) is some(some(node)) and node == Int(category)
    })
    and every at, step in rule.code {
      if at < count {
        step.group < roots + at
          and if nodes[step.group] is some(group) {
            nodes[roots + at] is some(node) and @children.get((group, step.name)) == node
          }
      }
    }
}

spec fn Mentions.has_pins(self, rule: Production, nodes: [Int?], count: Int) -> Bool {
  every register, place in nodes {
    if register < count and pins(rule, register) and place is some(node) {
      @is_whole.get(node) == true
    }
  }
}

spec fn Mentions.extends(self, earlier: Mentions) -> Bool {
  (every key, node in earlier.children { @children.get(key) == node })
    and every node, is_whole in earlier.is_whole { not is_whole or @is_whole.get(node) == true }
}

// Whether a sight leaves out nothing that one rule can see of a word's register.
spec fn is_sound(
  sight: Sight,
  rule: Production,
  nodes: [Int?],
  category: CategoryId,
  code: [Instruction],
  ours: Int,
) -> Bool {
  match sight {
    :wholly => true
    :hidden =>
      not is_pinned(rule, category, code, ours) and not mentions(rule, category, code, ours)
    :partly(node) => not is_pinned(rule, category, code, ours) and every theirs: Register {
      if is_same_path(rule, theirs, category, code, ours) {
        nodes.get(theirs) is some(some(place)) and place == node
      }
    }
  }
}
