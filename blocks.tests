fn Blocks.add(edit self, field_count: Size) -> Address {
  @allocate(field_count, 0) else panic("the test's blocks fit")
}

test "a reused block starts empty, and its old stamp doesn't match" {
  var blocks = Blocks.new()
  first = blocks.add(2)
  stamp = blocks.stamp(first)
  blocks.field(first, 1) = first
  blocks.count(first) = 7
  blocks.set_flags(first, 0xff)
  expect blocks.holds(first, stamp)

  blocks.release(first)
  expect not blocks.holds(first, stamp) and not blocks.has_flag(first, 0xff)

  second = blocks.add(2)
  expect second == first and not blocks.holds(first, stamp)
  expect blocks.fields(second) == [nowhere, nowhere] and blocks.count(second) == 0
}

test "a class has room for its objects, and wastes less than half" {
  field_count = each(0, 1, 15, 16, 17, 32, 33, 1000, 1 << 30, max_words - 1)
  class = size_class(field_count)
  expect class < class_count
  expect field_count <= room_in(class) <= max(2 * field_count - 1, 0)
}

type Step = allocate(u8) | release(u8)

test "blocks in use never overlap, and only their own stamps match" (steps: List<Step>) {
  var blocks = Blocks.new(), used = List<(Address, u32)>(), released = List<(Address, u32)>()
  for step in steps {
    match step {
      :allocate(size) => {
        block = blocks.add(size % 40)
        expect blocks.field_count(block) == size % 40
        expect blocks.fields(block).all(field => field == nowhere)
        for index in 0..blocks.field_count(block) { blocks.field(block, index) = block }
        used.push((block, blocks.stamp(block)))
      }
      :release(pick) => if not used.is_empty() {
        gone = used.swap_remove(Int(pick) % used.size)
        blocks.release(gone.0)
        released.push(gone)
      }
    }
  }

  expect released.all(((block, stamp)) => not blocks.holds(block, stamp))
  expect Set.of(used.map(((block, _)) => blocks.slot(block))).size == used.size
  expect blocks.words.count(word => word >= in_use) == used.size
  for (block, stamp) in used {
    expect blocks.holds(block, stamp) and blocks.fields(block).all(field => field == block)
  }
}

test "an object that keeps growing reuses its blocks" {
  var blocks = Blocks.new()
  for field_count in 0..=1024 { blocks.release(blocks.add(field_count)) }
  expect blocks.words.size < 2500
}

test "a block is retired before its generation can wrap around" {
  var blocks = Blocks.new()
  block = blocks.add(1)
  blocks.words[block] = in_use | (generation_bits - generation_step)
  blocks.release(block)
  expect blocks.add(1) == block

  last_stamp = blocks.stamp(block)
  blocks.release(block)
  expect blocks.add(1) != block and not blocks.holds(block, last_stamp)
}

test "full memory refuses a block, until one is released" {
  var blocks = Blocks { word_limit: 1 + 2 * (header_words + 1) }
  first = blocks.add(1)
  expect blocks.allocate(2, 0) is none
  _ = blocks.add(1)
  expect blocks.allocate(1, 0) is none
  blocks.release(first)
  expect blocks.allocate(1, 0) == first
}

test "a block that could never fit is refused" {
  var blocks = Blocks.new()
  expect blocks.allocate(each((1 << 30) + 1, max_words, 1 << 56), 0) is none
}
