// Prints the mean time of a call, which is given its round. The count that it returns is printed
// too, so that its work can't be dropped.
pub fn time<E>(name: Str, rounds: Int, call: fn(Int) -> Int fails E) fails E {
  start = Clock.monotonic()
  var total = 0
  for round in 0..rounds { total += call(round) }
  micros = (Clock.monotonic() - start).float_seconds() * 1e6 / F64(rounds)
  Console.print("  {name}: {micros.to_fixed(2)} us (size {(F64(total) / F64(rounds)).to_fixed(1)})")
}
