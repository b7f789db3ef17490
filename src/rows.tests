test "rows hold what lists would, whether they're gathered or pushed" (pairs: List<(u8, u8)>) {
  var model = List.filled(6, List<u32>()), pushed = Rows(256)
  for (row, item) in pairs {
    if row % 7 < 6 { model[row % 7].push(item) }
  }

  for row in model { pushed.push(row) }
  row_of = pairs.map(((row, _)) => if row % 7 < 6 { some(u32(row % 7)) } else { none })
  gathered = Rows.gather(6, 256, pairs.size, at => row_of[at], at => pairs[at].1)
  for rows in [gathered, pushed] {
    expect List.filled_by(rows.count(), number => rows.row(number).list()) == model
    halved = rows.renumbered(item => item / 2)
    for number, row in model { expect halved.row(number) == row.map(item => item / 2) }
  }
}
