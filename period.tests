fn Period.end(edit self, edit slots: Slots, edit roots: Roots) {
  var values = Values<Int>.new()
  for class in [0, 2] { values.add(class, 0) }
  _ = @settle(edit slots, edit roots, edit values)
}

test "only an old object's first change in each period is logged, with its old fields" {
  var slots = Slots.new(), roots = Roots.new(), period = Period.new()
  holder = slots.allocate(2) else panic("it fits")
  leaf = slots.allocate(0) else panic("it fits")
  first = slots.span(holder).start
  roots.set(roots.start(1), 0, holder)
  _ = period.write(edit slots, holder, first, leaf)
  expect period.logged.is_empty()
  period.end(edit slots, edit roots)

  _ = period.write(edit slots, holder, first, leaf)
  expect period.logged.is_empty()
  _ = period.write(edit slots, holder, first + 1, leaf)
  _ = period.write(edit slots, holder, first, nowhere)
  expect period.logged == [holder] and period.old_fields == [leaf, nowhere]
  period.end(edit slots, edit roots)

  _ = period.write(edit slots, holder, first + 1, nowhere)
  expect period.logged == [holder] and period.old_fields == [nowhere, leaf]
}

test "the differences are the references that a field has lost or gained" (fields: List<(u8, u8)>) {
  pairs = fields.map(((before, now)) => (u32(before % 4), u32(now % 4)))
  changed = pairs.filter(((before, now)) => before != now)
  start = each(0, 3)
  var before = List.filled(start, u32(9)) + pairs.map(pair => pair.0)
  var now = pairs.map(pair => pair.1)
  lost = keep_differences(edit before, start, edit now)
  expect before[..lost] == changed.map(pair => pair.0).filter(target => target != nowhere)
  expect now == changed.map(pair => pair.1).filter(target => target != nowhere)
}
