// Limits how long one search may go on, since some grammars make a search take exponential time.
// An attempt is a step. So is each feature that a parse keeps, which limits its memory too.

// A search ran out of steps before it knew the answer.
pub data GaveUp { max_steps: Int }

GaveUp is Shown {
  fn text(self) -> Text { "gave up after {@max_steps} steps, which is max_steps" }
}

internal data Budget { max_steps: Int, spent: Int = 0 }

internal inline fn Budget.spend(edit self, steps: Size = 1) fails GaveUp {
  if steps > @max_steps - @spent { fail GaveUp { max_steps: @max_steps } }
  @spent += steps
}
