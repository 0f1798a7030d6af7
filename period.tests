import ./tags { page_of }

fn Slots.add(edit self, edit values: Values<Int>, field_count: Size) -> Slot {
  slot = @allocate(field_count)
  values.cover(page_of(slot))
  values.add(slot, 0)
  slot
}

test "only an old object's first change in each period is logged, with its old fields" {
  var slots = Slots.new(), roots = Roots.new(0), period = Period.new()
  var values = Values<Int>.new(), share = TaskStats {}
  holder = slots.add(edit values, 2)
  leaf = slots.add(edit values, 0)
  first = slots.fields.span(holder).start
  roots.set(roots.start(1), 0, holder)
  period.write(edit slots, edit share, holder, first, leaf)
  expect period.logged.is_empty()
  _ = period.settle(edit slots, edit roots, edit values)

  period.write(edit slots, edit share, holder, first, leaf)
  expect period.logged.is_empty()
  period.write(edit slots, edit share, holder, first + 1, leaf)
  period.write(edit slots, edit share, holder, first, nowhere)
  expect period.logged == [holder] and period.old_fields == [leaf, nowhere]
  _ = period.settle(edit slots, edit roots, edit values)

  period.write(edit slots, edit share, holder, first + 1, nowhere)
  expect period.logged == [holder] and period.old_fields == [nowhere, leaf]
}
