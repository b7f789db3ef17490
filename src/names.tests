fn expect_like_a_list(texts: [Text]) {
  var names = Names(), model = List<Text>()
  for text in texts {
    expect names.find(text).map(number => Int(number)) == model.find(text)
    model.push_unique(text)
    expect names.text(names.intern(text)) == text and names.count() == model.size
  }

  expect names.join(texts.map(text => names.intern(text))) == texts.join(" ")
}

test "names are numbered as a list would number them" (texts: List<Text>) {
  expect_like_a_list(texts + texts)
}

test "texts of each size are told apart by any one byte" {
  var texts = List<Text>()
  for size in 0..20 {
    texts.extend(["a".repeat(size), "\u{0}".repeat(size), "é".repeat(size)])
    for at in 0..size { texts.push("a".repeat(at) + "b" + "a".repeat(size - at - 1)) }
  }

  expect_like_a_list(texts + texts)
}
