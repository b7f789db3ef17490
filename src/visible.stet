// Works out which of a word's features a rule could ever look at. The others, such as a gloss,
// can't clash with anything, so words that differ only in those are tried as one.
import ./bytecode { Instruction, Operand, Program, Register }
import ./cells { Symbol }
import ./syntax { CategoryId, Production }

// The paths that rules mention in their parts, as a tree for each category. A category's number is
// its tree's root.
internal type Mentions {
  children: Map<(Int, Symbol), Int> = Map(),
  // Whether a rule gives this path a value or a tag, so that all that's under it matters too.
  is_whole: List<Bool>,
}

internal fn Mentions.new(categories: Size, rules: [Production]) -> Mentions {
  var mentions = Mentions { is_whole: List.filled(categories, false) }
  for rule in rules {
    var nodes: List<Int?> = [none]
    for category in rule.parts { nodes.push(Int(category)) }
    for instruction in rule.code {
      nodes.push(nodes[instruction.group].map(group => mentions.child(group, instruction.name)))
    }

    for register, is_tied in tied_registers(rule.program()) {
      node = nodes[register] else continue
      at = register - rule.program().roots
      if is_tied or (at >= 0 and rule.code[at].operand is :symbol(_)) {
        mentions.is_whole[node] = true
      }
    }
  }

  mentions
}

fn Mentions.child(edit self, group: Int, name: Symbol) -> Int {
  node = @children.get_or_insert((group, name), @is_whole.size)
  if node == @is_whole.size { @is_whole.push(false) }
  node
}

// Says of each register whether it has a tag.
fn tied_registers(program: Program) -> List<Bool> {
  var is_tied = List.filled(program.size(), false)
  for at, instruction in program.code {
    :same_as(other) = instruction.operand else continue
    is_tied[program.roots + at] = true
    is_tied[other] = true
  }

  is_tied
}

// The instructions of a word that matter, and which of the word's values they have.
internal data Visible { code: List<Instruction> = [], values: List<Int> = [] }

type Sight = hidden | partly(Int) | wholly

internal fn Mentions.visible(self, category: CategoryId, code: [Instruction]) -> Visible {
  // A tag can carry any feature into sight, so all that's under the same top name is kept.
  var top_names = List<Symbol>(), tied_names = Set<Symbol>()
  is_tied = tied_registers(Program { roots: 1, code })
  for at, instruction in code {
    top_names.push(
      if instruction.group == 0 { instruction.name } else { top_names[instruction.group - 1] }
    )
    if is_tied[1 + at] { tied_names.add(top_names[at]) }
  }

  var visible = Visible {}, sights: List<Sight> = [:partly(Int(category))], value_count = 0
  var renumbered: List<Register> = [0]
  for at, instruction in code {
    is_forced = tied_names.has(top_names[at])
    sights.push(
      if is_forced { :wholly } else { @look(sights[instruction.group], instruction.name) }
    )
    renumbered.push(Register(1 + visible.code.size))
    if instruction.operand is :symbol(_) { value_count += 1 }
    if sights[1 + at] is :hidden { continue }

    var kept = Instruction { ..instruction, group: renumbered[instruction.group] }
    match instruction.operand {
      :anything => {}
      :symbol(_) => visible.values.push(value_count - 1)
      :same_as(other) => kept.operand = :same_as(renumbered[other])
    }

    visible.code.push(kept)
  }

  visible
}

fn Mentions.look(self, group: Sight, name: Symbol) -> Sight {
  :partly(parent) = group else return group
  node = @children.get((parent, name)) else return :hidden
  if @is_whole[node] { :wholly } else { :partly(node) }
}
