// Works out which of a word's features a rule could ever compare. The others are *idle*: no rule
// mentions them, or rules only carry them up from a part to its phrase. They can't clash with
// anything, so words that differ only in those are one production.
part carried, proofs/visible

import ./bytecode { Instruction, Program, Register }
import ./cells { Symbol }
import ./copier { merged }
import ./excerpt { excerpt }
import ./interner { Interner }
import ./syntax { CategoryId, Production, ProductionId, Syntax }

// Something that a rule does with a feature of one of its parts, other than carrying it up.
type Use =
  // It's tied to another feature of a part, or is in a group that is.
  | tied
  | given_a_value
  // It has features, which are the children of this node.
  | opened(Int)

// The uses of a feature, by the rules that it's in and all those that it can be carried up to.
type Sight = Set<Use>

// A phrase has `node` as this feature of `group`, so it gets the uses of that feature.
data Carry { group: Int, name: Symbol, node: Int }

// The paths that rules mention in their parts, as a tree for each category. A category's number is
// its tree's root. Each feature that a rule gives to its phrase has a node too, outside the trees.
internal type Mentions {
  children: Map<(Int, Symbol), Int> = Map(),
  sights: List<Sight>,
  carries: List<Carry> = [],
}

internal fn Mentions.new(categories: Size, rules: [Production]) -> Mentions {
  Mentions.of_merged(categories, rules.map(rule => Production {
    ..rule,
    code: merged(rule.program()),
  }))
}

fn Mentions.of_merged(categories: Size, rules: [Production]) -> Mentions {
  claim result.covers_all(rules)

  var mentions = Mentions { sights: List.filled(categories, Sight()) }
  for rule in rules { mentions.add(rule) }
  while mentions.carry_uses() {}

  mentions
}

// Where one of a rule's registers is.
data Place { node: Int, is_in_part: Bool }

fn Mentions.add(edit self, rule: Production) {
  claim @covers(rule)
  claim every other: Production {
    if (old self).covers(other) { @covers(other) }
  }

  var places = List.filled_by(1 + rule.parts.size, root => {
    Place { node: Int(rule.root_category(root)), is_in_part: root > 0 }
  })

  for at, instruction in rule.code {
    invariant @extends(old self) and @has_places(rule, places, at)

    is_in_part = places[instruction.group].is_in_part
    node = if is_in_part {
      @add_mention(instruction, places)
    } else {
      @add_carry(instruction, places)
    }

    places.push(Place { node, is_in_part })
  }
}

// Notes what an instruction does with a part's feature, and returns that feature's node.
fn Mentions.add_mention(edit self, instruction: Instruction, places: [Place]) -> Int {
  claim @extends(old self) and @has_mention(instruction, places, result)

  group = places[instruction.group].node
  node = @children.get_or_insert((group, instruction.name), @sights.size)
  if node == @sights.size { @sights.push(Sight()) }
  @note(group, :opened(group))
  match instruction.operand {
    :anything => {}
    :symbol(_) => @note(node, :given_a_value)
    :same_as(other) => {
      @note(node, :tied)
      @note(places[other].node, :tied)
    }
  }

  node
}

// Notes what an instruction puts in a rule's phrase, and returns its node.
fn Mentions.add_carry(edit self, instruction: Instruction, places: [Place]) -> Int {
  claim @extends(old self) and @has_carry(instruction, places, result)

  node = if instruction.operand is :same_as(other) { places[other].node } else { @sights.size }
  if node == @sights.size { @sights.push(Sight()) }
  @carries.push(Carry { group: places[instruction.group].node, name: instruction.name, node })
  node
}

fn Mentions.note(edit self, node: Int, use: Use) {
  claim @extends(old self) and @has_use(node, use)

  @sights[node].add(use)
}

// Gives what's carried the uses of where it goes, and returns whether any of those were new.
fn Mentions.carry_uses(edit self) -> Bool {
  claim @extends(old self) and (result or @is_settled())

  var has_changed = false
  for at in 0..@carries.size {
    missing = @missing_uses(@carries[at])
    if missing.is_empty() { continue }
    for use in missing { @note(@carries[at].node, use) }
    has_changed = true
  }

  has_changed
}

fn Mentions.missing_uses(self, carry: Carry) -> Sight {
  claim if result.is_empty() { @has_carried(carry) }

  @look(@sights[carry.group], carry.name).difference(@sights[carry.node])
}

// Returns the sight of one of a group's features.
fn Mentions.look(self, group: Sight, name: Symbol) -> Sight {
  claim every outer in group {
    every inner: Use {
      if @leads_to(outer, name, inner) { result.has(inner) }
    }
  }

  var sight = Sight()
  for use in group {
    match use {
      :tied => sight.add(:tied)
      :given_a_value => {}
      :opened(parent) => sight.add_all(@sights[@children.get((parent, name)) else continue])
    }
  }

  sight
}

// Returns a word's merged code without its idle features. A group is only kept along with something
// in it, or a gloss could still set a word apart by its group.
internal fn Mentions.visible(self, category: CategoryId, code: [Instruction]) -> List<Instruction> {
  sights = @sights_of_word(category, code)
  excerpt(
    Program { roots: 1, code },
    register => not sights[register].is_empty(),
    register => may_get_a_value(sights[register]),
  )
}

fn may_get_a_value(sight: Sight) -> Bool { sight.has(:given_a_value) or sight.has(:tied) }

// Whether a feature would be idle, if a word had it. If so, nothing else can give it a value.
internal fn Mentions.is_idle(
  self,
  category: CategoryId,
  word: [Instruction],
  path: [Symbol],
) -> Bool {
  var code = word.list(), register: Register = 0
  for name in path {
    code.push(Instruction { group: register, name, operand: :anything })
    register = Register(code.size)
  }

  @sights_of_word(category, code)[register].is_empty()
}

// Returns the sight of each of a word's registers.
fn Mentions.sights_of_word(self, category: CategoryId, code: [Instruction]) -> List<Sight> {
  claim result.size == 1 + code.size

  // A feature is only out of sight if no rule can compare it, however far it's carried.
  claim every register, sight in result {
    if sight.is_empty() {
      not is_near_tag(code, register) and every rules: List<Production> {
        if @covers_all(rules) { not is_compared_in_word(rules, category, code, register, []) }
      }
    }
  }

  // A tag can carry any feature into sight, so all that's under the same top name is kept.
  var top_names = List<Symbol>(), tied_names = Set<Symbol>()
  is_tied = tied_registers(Program { roots: 1, code })
  for at, instruction in code {
    invariant every done, name in top_names {
      top_name(code, 1 + done) == name and (not is_tied[1 + done] or tied_names.has(name))
    }

    top_names.push(
      if instruction.group == 0 { instruction.name } else { top_names[instruction.group - 1] }
    )
    if is_tied[1 + at] { tied_names.add(top_names[at]) }
  }

  var sights: List<Sight> = [@sights[Int(category)]]
  proof root_is_sound(self, category, code, sights[0])
  for at, instruction in code {
    invariant sights.size == 1 + at
    invariant every register, sight in sights {
      @is_sound(sight, category, code, register)
        and (not is_near_tag(code, register) or sight.has(:tied))
    }

    var sight = @look(sights[instruction.group], instruction.name)
    if tied_names.has(top_names[at]) { sight.add(:tied) }
    proof feature_is_sound(self, category, code, at, sights[instruction.group], sight)
    sights.push(sight)
  }

  sights
}

// Says of each register whether it has a tag.
fn tied_registers(program: Program) -> List<Bool> {
  claim result.size == program.size()
  claim every register, is_tied in result {
    is_tied or not has_tag(program.code, program.roots, register)
  }

  var is_tied = List.filled(program.size(), false)
  for at, instruction in program.code {
    :same_as(other) = instruction.operand else continue
    is_tied[program.roots + at] = true
    is_tied[other] = true
  }

  is_tied
}

spec fn has_tag(code: [Instruction], roots: Int, register: Int) -> Bool {
  any at, instruction in code {
    instruction.operand is :same_as(other) and (register == other or register == roots + at)
  }
}

// The first name in the path of a word's register.
spec fn top_name(code: [Instruction], register: Int) -> Symbol? {
  decreases register

  instruction = try code.get(register - 1)
  if 0 < instruction.group < register {
    top_name(code, instruction.group)
  } else {
    instruction.name
  }
}

spec fn is_near_tag(code: [Instruction], register: Int) -> Bool {
  register > 0 and any tagged in 1..=code.size {
    has_tag(code, 1, tagged) and top_name(code, tagged) == top_name(code, register)
  }
}

// Whether the rules can compare what's at a path under one of a word's registers.
spec fn is_compared_in_word(
  rules: [Production],
  category: CategoryId,
  code: [Instruction],
  register: Int,
  path: [Symbol],
) -> Bool {
  decreases register

  if register == 0 {
    return any steps: Int { is_compared(rules, category, path, steps) }
  }

  step = code.get(register - 1) else return false
  step.group < register
    and is_compared_in_word(rules, category, code, step.group, [step.name] + path)
}

// Whether a path of a category can be followed, within this many steps, to a rule that compares it.
spec fn is_compared(rules: [Production], category: CategoryId, path: [Symbol], steps: Int) -> Bool {
  decreases steps

  steps > 0 and any rule in rules {
    any at, wanted in rule.parts {
      wanted == category and is_compared_at(rules, rule, 1 + at, path, steps - 1)
    }
  }
}

// The same, for a path under a rule's register. It's followed into a part, and out of a phrase.
spec fn is_compared_at(
  rules: [Production],
  rule: Production,
  register: Int,
  path: [Symbol],
  steps: Int,
) -> Bool {
  decreases steps

  if steps <= 0 { return false }
  if register == 0 { return is_compared(rules, rule.category, path, steps - 1) }
  any at, step in rule.code {
    filled = 1 + rule.parts.size + at
    is_about_it = register == filled or (step.operand is :same_as(other) and register == other)
    if not is_in_a_part(rule, step.group) {
      is_about_it and is_compared_at(rules, rule, step.group, [step.name] + path, steps - 1)
    } else {
      (is_about_it and step.operand is :same_as(_))
        or (is_about_it and step.operand is :symbol(_) and path.is_empty())
        or (step.group == register
          and (path.is_empty()
            or (path[0] == step.name
              and is_compared_at(rules, rule, filled, path[1..], steps - 1))))
    }
  }
}

spec fn is_in_a_part(rule: Production, register: Int) -> Bool {
  decreases register

  step = rule.code.get(register - 1 - rule.parts.size) else return register > 0
  step.group < register and is_in_a_part(rule, step.group)
}
