const slot: Slot = page_size

fn with_one_page() -> Tags {
  var tags = Tags.new()
  tags.add_page()
  tags
}

test "a slot is retired before its generation can wrap around" {
  var tags = with_one_page()
  tags.tags[slot] = generation_bits - 2 * generation_step
  is_swept = each(true, false)
  for is_last in [false, true] {
    tags.occupy(slot)
    stamp = tags.stamp(slot)
    if not is_swept { expect tags.vacate(slot) == not is_last }
    expect tags.sweep(1) == Occupancy { held: 0, vacant: u64.max_value() - u64(is_last) }
    expect not tags.holds(slot, stamp)
  }
}

test "a count that outgrows its tag stays exact, and leaves the stamp and flags alone" {
  var tags = with_one_page()
  tags.occupy(slot)
  tags.admit(slot)
  stamp = tags.stamp(slot)
  most = each(1, 62, 63, 64, 300)
  for count in 1..=most {
    tags.increase(slot)
    expect tags.count(slot) == count
  }

  expect tags.holds(slot, stamp) and not tags.has_flag(slot, is_new | is_logged)
  for count in reverse 0..most {
    expect tags.decrease(slot) == (count == 0) and tags.count(slot) == count
  }
}

test "a new object's flags aren't mistaken for a count" {
  var tags = with_one_page()
  tags.occupy(slot)
  tags.set_marks(slot, had_new_parent | had_new_child)
  expect tags.count(slot) == 0
}
