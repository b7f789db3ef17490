// Visits every way to take one number from each of several shuffles. The last turns fastest.
import ./shuffle { Shuffle }

internal type Odometer {
  starts: List<Shuffle>,
  wheels: List<Shuffle>,
  has_turned: Bool = false,
  // One from each wheel, once it has turned.
  internal readonly numbers: List<u32> = [],
}

internal fn Odometer.new(take wheels: List<Shuffle>) -> Odometer {
  Odometer { starts: wheels, wheels }
}

// Moves on to the next way, and returns false if there's none left.
internal fn Odometer.turn(edit self) -> Bool {
  if replace(edit @has_turned, true) and @numbers.pop() is none { return false }
  while @numbers.size < @wheels.size {
    at = @numbers.size
    if @wheels[at].next() is some(number) {
      @numbers.push(number)
    } else {
      _ = @numbers.pop() else return false
      @wheels[at] = @starts[at]
    }
  }

  true
}
