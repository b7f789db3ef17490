fn four_cells() -> Marks<u8> {
  var marks = Marks<u8>()
  marks.make_room(4, 0)
  marks
}

test "an expired mark doesn't come back when its place in the log is reused" {
  var marks = four_cells()
  marks.set(1, 10)
  marks.set(2, 20)
  marks.keep_oldest(1)
  marks.set(3, 30)
  expect marks.get(0) is none and marks.get(2) is none
  expect marks.get(1) == 10 and marks.get(3) == 30
}

type Step = set(u8, u8) | keep_oldest(u8)

test "marks behave like a list that's cut short" (steps: List<Step>) {
  var marks = four_cells(), model = List<(u32, u8)>()
  for step in steps {
    match step {
      :set(pick, value) => {
        cell = u32(pick % 4)
        if model.any(mark => mark.0 == cell) { continue }
        marks.set(cell, value)
        model.push((cell, value))
      }
      :keep_oldest(pick) => {
        model.truncate(Int(pick) % (model.size + 1))
        marks.keep_oldest(u32(model.size))
      }
    }

    for cell in 0..4 {
      expect marks.get(u32(cell)) == model.first_where(mark => mark.0 == cell).map(mark => mark.1)
    }
  }
}
