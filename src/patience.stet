// After a bad early choice, backtracking would try every way to fill the words between it and the
// clash. So a search starts again now and then, after runs of Luby's lengths (1, 1, 2, 1, 1, 2, 4
// and so on), which grow until one is long enough to try everything.

// The dead ends that the shortest run may meet before the search starts again.
const least_patience = 16

// How one run of a search ended. It's `exhausted` if there's nothing left to try.
internal type Progress<T> = found(T) | exhausted | out_of_patience

internal type Patience { round: Int = 1, run_length: Int = 1, left: Int = least_patience }

internal fn Patience.new() -> Patience { Patience {} }

// Counts a dead end, and returns false if the run should stop there.
internal inline fn Patience.bear_dead_end(edit self) -> Bool {
  if @left == 0 { return false }
  @left -= 1
  true
}

internal fn Patience.start_next_run(edit self) {
  (@round, @run_length) = if @round % (2 * @run_length) == 0 {
    (@round, 2 * @run_length)
  } else {
    (@round + 1, 1)
  }

  @left = least_patience * @run_length
}
