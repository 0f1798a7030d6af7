test "an object keeps its value and its fields" {
  var heap = CountedHeap<Text>.new()
  task = heap.start_task(0)
  pair = heap.allocate("pair", 2)
  leaf = heap.allocate("leaf", 0)
  heap.write(task, pair, 1, leaf)
  if edit heap.value(leaf) is some(name) { name.add("let") }

  expect heap.read(pair, 0) is none and heap.read(pair, 1) == leaf
  expect heap.value(pair) == "pair" and heap.value(leaf) == "leaflet"
  expect heap.field_count(pair) == 2 and heap.field_count(leaf) == 0
}

test "each task has its own roots" {
  var heap = CountedHeap<Int>.new()
  first = heap.start_task(1)
  second = heap.start_task(1)
  object = heap.allocate(1, 0)
  heap.set_root(first, 0, object)
  expect heap.root(first, 0) == object and heap.root(second, 0) is none
}

test "a field or a root that isn't there is refused" {
  var heap = CountedHeap<Int>.new()
  task = heap.start_task(2)
  object = heap.allocate(1, 2)
  index = each(-1, 2, Int.min_value(), Int.max_value())
  expect heap.read(object, index) fails :no_such_field
  expect heap.write(task, object, index, object) fails :no_such_field
  expect heap.root(task, index) fails :no_such_root
  expect heap.set_root(task, index, object) fails :no_such_root
}

test "an ended task isn't mistaken for the one that takes its place" {
  var heap = CountedHeap<Int>.new()
  ended = heap.start_task(1)
  object = heap.allocate(1, 1)
  heap.set_root(ended, 0, object)
  heap.end_task(ended)
  next = heap.start_task(1)

  expect heap.root(next, 0) is none
  expect heap.root(ended, 0) fails :task_ended
  expect heap.set_root(ended, 0, object) fails :task_ended
  expect heap.write(ended, object, 0, object) fails :task_ended
  expect heap.end_task(ended) fails :task_ended
}

test "an object that's too large is refused" {
  var heap = CountedHeap<Int>.new()
  expect heap.allocate(1, 1 << 31) fails :full
}

test "another heap's Ref can't point into the middle of an object" {
  var heap = CountedHeap<Int>.new(), other = CountedHeap<Int>.new()
  _ = heap.allocate(1, 16)
  _ = other.allocate(1, 0)
  for _ in 0..10 { expect not heap.has(other.allocate(1, 1)) }
}
