// What an author has added so far, packed small. A word's code is split into its values and its
// shape, which is the rest. Thousands of words have the same shape.
import leb128
import ./bytecode { Instruction }
import ./cells { Symbol }
import ./interner { Interner }
import ./names { Names }
import ./syntax { CategoryId }

internal type SpellingId = u32
internal type LemmaId = u32

// All the words of a category that have exactly the same features.
internal type EntryId = u32

internal data Reading { entry: EntryId, spelling: SpellingId, lemma: LemmaId }

internal type Dictionary {
  // Code with 0 for every value, labeled by its category.
  internal shapes: Interner<Instruction> = Interner(),
  // Values, labeled by their shape. They're in LEB128, since the common ones have low numbers.
  internal entries: Interner<u8> = Interner(),
  internal spellings: Names = Names(),
  internal lemmas: Names = Names(),
  internal readings: List<Reading> = [],
  shape: List<Instruction> = [],
  values: List<u8> = [],
}

internal fn Dictionary.new() -> Dictionary { Dictionary {} }

internal fn Dictionary.add_word(
  edit self,
  spelling: Str,
  lemma: Str,
  category: CategoryId,
  code: [Instruction],
) {
  @shape.clear()
  @values.clear()
  for instruction in code {
    if instruction.operand is :symbol(value) {
      leb128.put(edit @values, u64(u32(value)))
      @shape.push(Instruction { ..instruction, operand: :symbol(0) })
    } else {
      @shape.push(instruction)
    }
  }

  @readings.push(Reading {
    entry: @entries.intern(@shapes.intern(u32(category), @shape), @values),
    spelling: @spellings.intern(spelling),
    lemma: @lemmas.intern(lemma),
  })
}

// Replaces `values` with those in an entry's row.
internal inline fn unpack(row: [u8], edit values: List<u32>) {
  values.clear()
  var at = 0
  while at < row.size {
    values.push(u32(leb128.read(row, edit at) else panic("a row holds whole numbers")))
  }
}

// Puts values back into a shape.
internal fn fill(shape: [Instruction], values: [u32]) -> List<Instruction> {
  var code = shape.list(), used = 0
  for edit instruction in code {
    if instruction.operand is not :symbol(_) { continue }
    instruction.operand = :symbol(Symbol(values[used]))
    used += 1
  }

  code
}
