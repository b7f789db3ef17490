import random
import ../agreement { group, has, shares }
import ./model { Facts }
import ./samples/drawn

fn assemble_word(features: List<Feature>) -> List<Instruction> {
  var assembler = Assembler()
  assembler.assemble([features[..]])
  assembler.code
}

test "a dotted path is short for a group" {
  expect assemble_word([has("a.number", "plural"), has("a.case", "dative")])
    == assemble_word([group("a", [has("number", "plural"), has("case", "dative")])])
}

test "features that can't be meant are refused" {
  path = each("", "a.", ".a", "a..b")
  expect assemble_word([has(path, "x")]) fails :empty_name(_)
  expect assemble_word([shares("a", "tag"), shares("b", "tga")]) fails :lone_tag("tag")
  expect assemble_word([has("a", "x"), has("a.b", "x")]) fails :contradiction("a.b")
  expect assemble_word([has("a.b", "x"), has("a", "x")]) fails :contradiction("a")
  expect assemble_word([
    shares("a", "t"),
    shares("b", "t"),
    has("a.n", "x"),
    has("b.n", "y"),
  ]) fails :contradiction("b.n")
}

// Piles descriptions onto one cell, as a search does, so that a mark that outlived a failed attempt
// would change a later answer.
test "attempts succeed, and clashes are counted, just as the model says" (seed: u64) {
  var rng = random.new(seed), assembler = Assembler()
  var interpreter = Interpreter(), kept = Facts {}
  interpreter.make_room(1)
  cell = interpreter.cells.add_root()
  for step in 0..12 {
    features = drawn.random_features(edit rng, 2)
    roots: List<(Text, List<Feature>)> = [("cell", features[0]), ("part {step}", features[1])]
    var alone = Facts {}, together = copy kept
    alone.add(roots)
    together.add(roots)

    assembler.assemble([features[0][..], features[1][..]]) catch e {
      expect e is :contradiction(_) and alone.broken_agreements() > 0
      continue
    }

    expect alone.broken_agreements() == 0
    program = Program { roots: 2, code: assembler.code }
    interpreter.make_room(program.size())
    before = interpreter.cells.checkpoint()
    loaded = interpreter.load(program)
    broken = together.broken_agreements()
    expect interpreter.cells.merge_despite_clashes(loaded, cell) == broken
    interpreter.cells.rewind(before)

    expect interpreter.attempt(program, 0, cell) == (broken == 0)
    if broken == 0 {
      kept = together
    } else {
      expect interpreter.cells.checkpoint().counts == before.counts
    }
  }
}
