// How the nodes and their sights stand for what the rules can compare.
part of visible

// Whether it has all that these rules do, and every use has been carried as far as it goes.
spec fn Mentions.covers_all(self, rules: [Production]) -> Bool {
  @is_settled() and every rule in rules { @covers(rule) }
}

spec fn Mentions.covers(self, rule: Production) -> Bool {
  any places: List<Place> { @has_places(rule, places, rule.code.size) }
}

// Whether these are the places of a rule's roots, and of its first `count` instructions.
spec fn Mentions.has_places(self, rule: Production, places: [Place], count: Int) -> Bool {
  roots = 1 + rule.parts.size
  count >= 0
    and places.size == roots + count
    and places[0].node == Int(rule.category)
    and (every at, category in rule.parts { places[1 + at].node == Int(category) })
    and (every register, place in places { place.is_in_part == is_in_a_part(rule, register) })
    and every at, step in rule.code {
      if at < count {
        if is_in_a_part(rule, step.group) {
          @has_mention(step, places, places[roots + at].node)
        } else {
          @has_carry(step, places, places[roots + at].node)
        }
      }
    }
}

spec fn Mentions.has_mention(self, step: Instruction, places: [Place], node: Int) -> Bool {
  group = places.get(step.group) else return false
  @children.get((group.node, step.name)) == node
    and @has_use(group.node, :opened(group.node))
    and match step.operand {
      :anything => true
      :symbol(_) => @has_use(node, :given_a_value)
      :same_as(other) =>
        @has_use(node, :tied) and places.get(other) is some(place) and @has_use(place.node, :tied)
    }
}

spec fn Mentions.has_carry(self, step: Instruction, places: [Place], node: Int) -> Bool {
  group = places.get(step.group) else return false
  (any carry in @carries {
    carry.group == group.node and carry.name == step.name and carry.node == node
  }) and if step.operand is :same_as(other) { places.get(other)?.node == node }
}

spec fn Mentions.has_use(self, node: Int, use: Use) -> Bool {
  @sights.get(node) is some(sight) and sight.has(use)
}

spec fn Mentions.extends(self, earlier: Mentions) -> Bool {
  (every key, node in earlier.children { @children.get(key) == node })
    and (every carry in earlier.carries { @carries.has(carry) })
    and every node: Int {
      every use: Use { not earlier.has_use(node, use) or @has_use(node, use) }
    }
}

// Whether one use of a group gives another to its feature of this name.
spec fn Mentions.leads_to(self, outer: Use, name: Symbol, inner: Use) -> Bool {
  match outer {
    :tied => inner is :tied
    :given_a_value => false
    :opened(parent) => @children.get((parent, name)) is some(node) and @has_use(node, inner)
  }
}

spec fn Mentions.is_settled(self) -> Bool {
  every carry in @carries { @has_carried(carry) }
}

spec fn Mentions.has_carried(self, carry: Carry) -> Bool {
  every outer: Use {
    every inner: Use {
      if @has_use(carry.group, outer) and @leads_to(outer, carry.name, inner) {
        @has_use(carry.node, inner)
      }
    }
  }
}

// Whether a use of a group gives one to what's at a path under it.
spec fn Mentions.sees(self, use: Use, path: [Symbol]) -> Bool {
  decreases path.size

  path.is_empty() or any inner: Use { @leads_to(use, path[0], inner) and @sees(inner, path[1..]) }
}

spec fn Mentions.node_sees(self, node: Int, path: [Symbol]) -> Bool {
  any use: Use { @has_use(node, use) and @sees(use, path) }
}

// A path with no limit on its size.
spec data Trail { names: List<Symbol> }

// Whether a sight leaves out nothing that the rules can compare under a word's register.
spec fn Mentions.is_sound(
  self,
  sight: Sight,
  category: CategoryId,
  code: [Instruction],
  register: Int,
) -> Bool {
  every rules: List<Production> {
    every trail: Trail {
      path = trail.names
      if @covers_all(rules) and is_compared_in_word(rules, category, code, register, path) {
        any use: Use { sight.has(use) and @sees(use, path) }
      }
    }
  }
}

proof fn root_is_sound(
  mentions: Mentions,
  category: CategoryId,
  code: [Instruction],
  sight: Sight,
) {
  require every use: Use { not mentions.has_use(Int(category), use) or sight.has(use) }
  claim mentions.is_sound(sight, category, code, 0)

  prove every rules: List<Production> {
    every trail: Trail {
      every steps: Int {
        if mentions.covers_all(rules) and is_compared(rules, category, trail.names, steps) {
          mentions.node_sees(Int(category), trail.names)
        }
      }
    }
  } by {
    compared_is_seen(mentions, rules, category, trail.names, steps)
  }
}

proof fn feature_is_sound(
  mentions: Mentions,
  category: CategoryId,
  code: [Instruction],
  at: Int,
  group: Sight,
  sight: Sight,
) {
  require 0 <= at < code.size and mentions.is_sound(group, category, code, code[at].group)
  require every outer in group {
    every inner: Use {
      if mentions.leads_to(outer, code[at].name, inner) { sight.has(inner) }
    }
  }

  claim mentions.is_sound(sight, category, code, 1 + at)
}

proof fn carried_is_seen(mentions: Mentions, carry: Carry, path: [Symbol]) {
  require mentions.has_carried(carry) and mentions.node_sees(carry.group, [carry.name] + path)
  claim mentions.node_sees(carry.node, path)
}

proof fn tie_sees_all(mentions: Mentions, path: [Symbol]) {
  claim mentions.sees(:tied, path)

  if not path.is_empty() { tie_sees_all(mentions, path[1..]) }
}

proof fn compared_is_seen(
  mentions: Mentions,
  rules: [Production],
  category: CategoryId,
  path: [Symbol],
  steps: Int,
) {
  decreases steps
  require mentions.covers_all(rules) and is_compared(rules, category, path, steps)
  claim mentions.node_sees(Int(category), path)

  prove every rule in rules {
    every at, wanted in rule.parts {
      every places: List<Place> {
        if wanted == category
            and mentions.has_places(rule, places, rule.code.size)
            and is_compared_at(rules, rule, 1 + at, path, steps - 1) {
          mentions.node_sees(Int(category), path)
        }
      }
    }
  } by {
    compared_at_is_seen(mentions, rules, rule, places, 1 + at, path, steps - 1)
  }
}

proof fn compared_at_is_seen(
  mentions: Mentions,
  rules: [Production],
  rule: Production,
  places: [Place],
  register: Int,
  path: [Symbol],
  steps: Int,
) {
  decreases steps
  require mentions.covers_all(rules) and mentions.has_places(rule, places, rule.code.size)
  require is_compared_at(rules, rule, register, path, steps)
  claim places.get(register) is some(place) and mentions.node_sees(place.node, path)

  if register == 0 {
    compared_is_seen(mentions, rules, rule.category, path, steps - 1)
    return
  }

  tie_sees_all(mentions, path)
  prove every next: Int {
    every trail: Trail {
      if is_compared_at(rules, rule, next, trail.names, steps - 1) {
        places.get(next) is some(place) and mentions.node_sees(place.node, trail.names)
      }
    }
  } by {
    compared_at_is_seen(mentions, rules, rule, places, next, trail.names, steps - 1)
  }

  prove every carry in mentions.carries {
    if mentions.node_sees(carry.group, [carry.name] + path) { mentions.node_sees(carry.node, path) }
  } by {
    carried_is_seen(mentions, carry, path)
  }
}
