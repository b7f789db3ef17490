test "rows are numbered as a list would number them" (rows: List<(Bool, List<Bool>)>) {
  var interner = Interner<u32>(), model = List<(u32, List<u32>)>()
  for (flag, flags) in rows + rows {
    (label, row) = (u32(Int(flag)), flags.map(each_flag => u32(Int(each_flag))))
    model.push_unique((label, row))
    number = interner.intern(label, row)
    expect model[number] == (label, row) and interner.count() == model.size
    expect interner.label(number) == label and interner.row(number) == row
  }
}
