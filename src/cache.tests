test "a cache remembers all that it has room for, and nothing wrong" (pairs: List<(u8, u8)>) {
  var roomy = Cache(), cramped = Cache(), model = Map<(u8, u8), u32>()
  for pair in pairs + List.filled_by(100, n => (u8(n), u8(0))) + pairs {
    expect roomy.get(pair.0, pair.1) == model.get(pair)
    expect cramped.get(pair.0, pair.1) is none or cramped.get(pair.0, pair.1) == model.get(pair)
    if model.has(pair) { continue }

    value = u32(model.size)
    model[pair] = value
    roomy.make_room(1_000_000)
    roomy.put(pair.0, pair.1, value)
    cramped.make_room(1)
    cramped.put(pair.0, pair.1, value)
  }

  expect cramped.size() == 32
}
