// Cuts a merged program down to the features that matter. Two programs that say the same of those
// are left with the same code.
import ./bytecode { Instruction, Program, Register }

// Keeps the values and ties whose registers are seen, and the groups that they're in.
internal fn excerpt(
  program: Program,
  is_seen: fn(Int) -> Bool,
  may_meet_value: fn(Int) -> Bool,
) -> List<Instruction> {
  var kept = Excerpt { registers: List.filled(program.size(), none) }
  for root in 0..program.roots { kept.registers[root] = Register(root) }
  for at, instruction in program.code {
    register = program.roots + at
    if instruction.operand is not :anything and is_seen(register) {
      _ = kept.keep(program, register)
    }
  }

  // A group clashes with a value even if nothing in it is kept. It's then given one feature that
  // says nothing, and is the same whatever the group held.
  for Instruction { group, .. } in reverse program.code {
    if group < program.roots or kept.has_features(group) or not may_meet_value(group) { continue }
    name = program.code[group - program.roots].name
    marker = Instruction { group: kept.keep(program, group), name, operand: :anything }
    kept.code.push(marker)
  }

  kept.code
}

type Excerpt {
  code: List<Instruction> = [],
  // The new number of each of the program's registers that's been kept.
  registers: List<Register?>,
}

// Keeps a feature, after the groups that it's in, and returns its new register.
// allow(may-not-terminate): an instruction only refers to the registers before its own.
fn Excerpt.keep(edit self, program: Program, register: Int) -> Register {
  if @registers[register] is some(known) { return known }
  var instruction = program.code[register - program.roots]
  if instruction.operand is :same_as(other) {
    instruction.operand = :same_as(@keep(program, other))
  }

  instruction.group = @keep(program, instruction.group)
  kept = Register(program.roots + @code.size)
  @code.push(instruction)
  @registers[register] = kept
  kept
}

fn Excerpt.has_features(self, register: Int) -> Bool {
  @code.any(instruction => instruction.group == @registers[register])
}
