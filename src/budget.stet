// Limits how long one search may go on, since some grammars make a search take exponential time.

// A search ran out of attempts before it knew the answer.
pub data GaveUp { max_attempts: Int }

GaveUp is Shown {
  fn text(self) -> Text {
    "gave up after {@max_attempts} attempts, which is max_attempts"
  }
}

internal data Budget { max_attempts: Int, spent: Int = 0 }

internal inline fn Budget.spend(edit self) fails GaveUp {
  if @spent >= @max_attempts { fail GaveUp { max_attempts: @max_attempts } }
  @spent += 1
}
