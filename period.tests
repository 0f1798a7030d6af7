fn Period.end(edit self, edit slots: Slots, edit roots: Roots) {
  var values = Values<Int>.new()
  for class in [0, 2] { values.add(class, 0) }
  _ = @settle(edit slots, edit roots, edit values)
}

test "only an old object's first change in each period is logged, with its old fields" {
  var slots = Slots.new(), roots = Roots.new(), period = Period.new()
  holder = slots.allocate(2) else panic("it fits")
  leaf = slots.allocate(0) else panic("it fits")
  first = slots.span(holder).start
  roots.set(roots.start(1), 0, holder)
  _ = period.write(edit slots, holder, first, leaf)
  expect period.logged.is_empty()
  period.end(edit slots, edit roots)

  _ = period.write(edit slots, holder, first, leaf)
  expect period.logged.is_empty()
  _ = period.write(edit slots, holder, first + 1, leaf)
  _ = period.write(edit slots, holder, first, nowhere)
  expect period.logged == [holder] and period.old_fields == [leaf, nowhere]
  period.end(edit slots, edit roots)

  _ = period.write(edit slots, holder, first + 1, nowhere)
  expect period.logged == [holder] and period.old_fields == [nowhere, leaf]
}
