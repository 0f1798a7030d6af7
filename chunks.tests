import ./slots { Slots }

// Every third field refers to its own object, and the rest are empty.
fn Slots.add(edit self, field_count: Size) -> Slot {
  slot = @allocate(field_count)
  start = @fields.span(slot).start
  for field in 0..field_count by 3 { @fields.store(slot, start + field, slot) }
  slot
}

const sizes = [0, 1, 17, chunk_fields - 1, chunk_fields, chunk_fields + 1, 2 * chunk_fields + 1]

// Half of the objects are listed at first, and each chunk adds another, even one that's in the
// middle of an object.
test "a scan finishes each object once, when all its fields have been read" (choices: [u8; 8]) {
  var slots = Slots.new(), scan = Scan.new(), read = Map<Slot, Int>(), finished = List<Slot>()
  all = choices.map(choice => slots.add(sizes[choice % 7]))
  var objects = all[..4].list(), later = all[4..].list()
  while scan.has_more(objects) {
    var targets = List<Slot>()
    first = scan.read_chunk(slots.fields, edit objects, edit targets)
    expect targets.size <= chunk_fields.ceil_div(3) + all.size
    for target in targets { read.increment(target) }
    for object in objects.split_off(first) {
      expect (read.get(object) else 0) == slots.fields.span(object).size.ceil_div(3)
      finished.push(object)
    }

    if later.pop() is some(object) { objects.push(object) }
  }

  expect finished.sorted() == all.sorted()
}
