// Works out which of a word's features a rule could ever look at. The others, such as a gloss,
// can't clash with anything, so words that differ only in those are tried as one.
part proofs/visible

import ./bytecode { Instruction, Operand, Program, Register }
import ./cells { Symbol }
import ./syntax { CategoryId, Production }

// The paths that rules mention in their parts, as a tree for each category. A category's number is
// its tree's root.
internal type Mentions {
  children: Map<(Int, Symbol), Int> = Map(),
  // Whether a rule gives this path a value or a tag, so that all that's under it matters too.
  is_whole: List<Bool>,
}

internal fn Mentions.new(categories: Size, rules: [Production]) -> Mentions {
  claim every rule in rules { result.covers(rule) }

  var mentions = Mentions { is_whole: List.filled(categories, false) }
  for rule in rules { mentions.add(rule) }

  mentions
}

fn Mentions.add(edit self, rule: Production) {
  claim @covers(rule)
  claim every other: Production {
    if (old self).covers(other) { @covers(other) }
  }

  var nodes: List<Int?> = [none]
  for category in rule.parts { nodes.push(Int(category)) }
  for at, instruction in rule.code {
    invariant @extends(old self) and @has_paths(rule, nodes, at)

    nodes.push(nodes[instruction.group].map(group => @child(group, instruction.name)))
  }

  for register, is_tied in tied_registers(rule.program()) {
    invariant @has_pins(rule, nodes, register)

    node = nodes[register] else continue
    at = register - rule.program().roots
    if is_tied or (at >= 0 and rule.code[at].operand is :symbol(_)) { @is_whole[node] = true }
  }
}

fn Mentions.child(edit self, group: Int, name: Symbol) -> Int {
  claim @extends(old self) and @children.get((group, name)) == result

  node = @children.get_or_insert((group, name), @is_whole.size)
  if node == @is_whole.size { @is_whole.push(false) }
  node
}

// Says of each register whether it has a tag.
fn tied_registers(program: Program) -> List<Bool> {
  claim result.size == program.size()
  claim every register, is_tied in result {
    is_tied or not has_tag(program.code, program.roots, register)
  }

  var is_tied = List.filled(program.size(), false)
  for at, instruction in program.code {
    :same_as(other) = instruction.operand else continue
    is_tied[program.roots + at] = true
    is_tied[other] = true
  }

  is_tied
}

// The instructions of a word that matter, and which of the word's values they have.
internal type Visible {
  internal readonly code: List<Instruction> = [],
  internal readonly values: List<Int> = [],
  // The new number of each of the word's registers that's been kept.
  registers: List<Register?>,
}

// Keeps one of a word's features, after the groups that it's in, and returns its new register.
fn Visible.keep(edit self, word: [Instruction], register: Int) -> Register {
  if @registers[register] is some(kept) { return kept }
  var instruction = word[register - 1]
  instruction.group = @keep(word, instruction.group)
  if instruction.operand is :same_as(other) { instruction.operand = :same_as(@keep(word, other)) }
  @code.push(instruction)
  @registers[register] = Register(@code.size)
  Register(@code.size)
}

type Sight = hidden | partly(Int) | wholly

// Returns the code that a word would have if its hidden features had never been written. A group is
// only kept along with something in it, or a gloss could still set a word apart by its group.
internal fn Mentions.visible(self, category: CategoryId, code: [Instruction]) -> Visible {
  sights = @sights(category, code)
  var visible = Visible { registers: [0] }, value_count = 0
  visible.registers.grow_by(code.size, none)
  for at, instruction in code {
    is_value = instruction.operand is :symbol(_)
    if sights[1 + at] is :wholly or (is_value and sights[1 + at] is :partly(_)) {
      _ = visible.keep(code, 1 + at)
      if is_value { visible.values.push(value_count) }
    }

    if is_value { value_count += 1 }
  }

  visible
}

// Says how much the rules can see of each of a word's registers.
fn Mentions.sights(self, category: CategoryId, code: [Instruction]) -> List<Sight> {
  claim result.size == 1 + code.size

  // A feature is only hidden if no rule can reach it, whether by its own path or by a tag.
  claim every register, sight in result {
    if sight is :hidden {
      not is_near_tag(code, register) and every rule: Production {
        if @covers(rule) {
          not mentions(rule, category, code, register)
            and not is_pinned(rule, category, code, register)
        }
      }
    }
  }

  // A tag can carry any feature into sight, so all that's under the same top name is kept.
  var top_names = List<Symbol>(), tied_names = Set<Symbol>()
  is_tied = tied_registers(Program { roots: 1, code })
  for at, instruction in code {
    invariant every done, name in top_names {
      top_name(code, 1 + done) == name and (not is_tied[1 + done] or tied_names.has(name))
    }

    top_names.push(
      if instruction.group == 0 { instruction.name } else { top_names[instruction.group - 1] }
    )
    if is_tied[1 + at] { tied_names.add(top_names[at]) }
  }

  var sights: List<Sight> = [:partly(Int(category))]
  for at, instruction in code {
    invariant sights.size == 1 + at

    invariant every rule: Production {
      every nodes: List<Int?> {
        if @has_tree(rule, nodes) {
          every register, sight in sights { is_sound(sight, rule, nodes, category, code, register) }
        }
      }
    }

    is_forced = tied_names.has(top_names[at])
    sights.push(
      if is_forced { :wholly } else { @look(sights[instruction.group], instruction.name) }
    )
  }

  sights
}

fn Mentions.look(self, group: Sight, name: Symbol) -> Sight {
  :partly(parent) = group else return group
  node = @children.get((parent, name)) else return :hidden
  if @is_whole[node] { :wholly } else { :partly(node) }
}

spec fn has_tag(code: [Instruction], roots: Int, register: Int) -> Bool {
  any at, instruction in code {
    instruction.operand is :same_as(other) and (register == other or register == roots + at)
  }
}

// The first name in the path of a word's register.
spec fn top_name(code: [Instruction], register: Int) -> Symbol? {
  decreases register

  instruction = try code.get(register - 1)
  if 0 < instruction.group < register {
    top_name(code, instruction.group)
  } else {
    instruction.name
  }
}

spec fn is_near_tag(code: [Instruction], register: Int) -> Bool {
  register > 0 and any tagged in 1..=code.size {
    has_tag(code, 1, tagged) and top_name(code, tagged) == top_name(code, register)
  }
}

// Whether a rule's register is in a part of this category, at the path of a word's register.
spec fn is_same_path(
  rule: Production,
  theirs: Int,
  category: CategoryId,
  code: [Instruction],
  ours: Int,
) -> Bool {
  decreases ours

  if ours == 0 { return rule.parts.get(theirs - 1) == category }
  their_step = rule.code.get(theirs - 1 - rule.parts.size) else return false
  our_step = code.get(ours - 1) else return false
  their_step.name == our_step.name
    and our_step.group < ours
    and is_same_path(rule, their_step.group, category, code, our_step.group)
}

spec fn mentions(rule: Production, category: CategoryId, code: [Instruction], ours: Int) -> Bool {
  any theirs: Register { is_same_path(rule, theirs, category, code, ours) }
}

// Whether a rule gives a value or a tag to a word's feature, or to a group that it's in.
spec fn is_pinned(rule: Production, category: CategoryId, code: [Instruction], ours: Int) -> Bool {
  decreases ours

  step = code.get(ours - 1) else return false
  (any theirs: Register {
    is_same_path(rule, theirs, category, code, ours) and pins(rule, theirs)
  }) or (step.group < ours and is_pinned(rule, category, code, step.group))
}

spec fn pins(rule: Production, register: Int) -> Bool {
  roots = 1 + rule.parts.size
  has_tag(rule.code, roots, register)
    or rule.code.get(register - roots)?.operand is some(:symbol(_))
}

// Whether the trees have all that a rule mentions.
internal spec fn Mentions.covers(self, rule: Production) -> Bool {
  any nodes: List<Int?> { @has_tree(rule, nodes) }
}
