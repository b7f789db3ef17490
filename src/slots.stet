// Most categories' words only give values to a few paths, such as "agreement.number". Those paths
// are the category's slots, and each of its productions is then a row of values.
import ./bytecode { Program }
import ./cells { Symbol }
import ./syntax { Category, Syntax }

internal const max_slots = 32

// A word that leaves a slot out has this there. It isn't the number of any symbol.
internal const no_value: Symbol = 0xffff_ffff

internal data Slot { path: List<Symbol>, text: Text }

// Gives slots to each category that can have them, and values to its words.
internal fn add_slots(edit syntax: Syntax) {
  for number in 0..syntax.categories.size {
    slots = find_slots(syntax, syntax.categories[number]) else continue
    for id in copy syntax.categories[number].words {
      first = syntax.add_slot_values(id, slots.size)
      program = syntax.productions[id].program()
      for at, instruction in program.code {
        :symbol(value) = instruction.operand else continue
        slot = find_slot(slots, program, 1 + at) else panic("each value has a slot")
        syntax.slot_values[first + slot] = value
      }
    }

    syntax.categories[number].slots = slots
  }
}

// Returns the slots in the order of their texts. There are none if a word says something that
// values alone can't, with a tag or an empty group inside another, or if there are too many.
fn find_slots(syntax: Syntax, category: Category) -> List<Slot>? {
  var slots = List<Slot>()
  for id in category.words {
    for at, instruction in id.code {
      match instruction.operand {
        :same_as(_) => return none
        :anything => {
          is_empty = id.code[at..].all(later => later.group != 1 + at)
          if is_empty and instruction.group != 0 { return none }
        }
        :symbol(_) => {
          if find_slot(slots, id.program(), 1 + at) is not none { continue }
          if slots.size == max_slots { return none }
          slots.push(Slot {
            path: id.program().path(1 + at),
            text: syntax.symbols.path(id.program(), 1 + at),
          })
        }
      }
    }
  }

  slots.sort_by(slot => slot.text[..])
  slots
}

fn find_slot(slots: [Slot], word: Program, register: Int) -> Int? {
  slots.find_where(slot => {
    var at = register
    for name in reverse slot.path {
      if at == 0 or word.code[at - 1].name != name { return false }
      at = word.code[at - 1].group
    }

    at == 0
  })
}
