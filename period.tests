fn Period.end(edit self, edit blocks: Blocks, edit roots: Roots) {
  var values = List<Int?>.filled(10, none)
  _ = @settle(edit blocks, edit roots, edit values)
}

test "only an old object's first change in each period is logged, with its old fields" {
  var blocks = Blocks.new(), roots = Roots.new(), period = Period.new()
  holder = period.allocate(edit blocks, 2) else panic("it fits")
  leaf = period.allocate(edit blocks, 0) else panic("it fits")
  roots.set(roots.start(1), 0, holder)
  _ = period.write(edit blocks, holder, 0, leaf)
  expect period.logged.is_empty()
  period.end(edit blocks, edit roots)

  _ = period.write(edit blocks, holder, 0, leaf)
  expect period.logged.is_empty()
  _ = period.write(edit blocks, holder, 1, leaf)
  _ = period.write(edit blocks, holder, 0, nowhere)
  expect period.logged == [holder] and period.old_fields == [leaf, nowhere]
  period.end(edit blocks, edit roots)

  _ = period.write(edit blocks, holder, 1, nowhere)
  expect period.logged == [holder] and period.old_fields == [nowhere, leaf]
}
