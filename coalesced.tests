test "an object keeps its value and its fields" {
  var heap = CountedHeap<Text>.new()
  task = heap.start_task(0)
  pair = heap.allocate("pair", 2)
  leaf = heap.allocate("leaf", 0)
  heap.write(task, pair, 1, leaf)
  if edit heap.value(leaf) is some(name) { name.add("let") }

  expect heap.read(pair, 0) is none and heap.read(pair, 1) == leaf
  expect heap.value(pair) == "pair" and heap.value(leaf) == "leaflet"
  expect heap.field_count(pair) == 2 and heap.field_count(leaf) == 0
}

test "each task has its own roots" {
  var heap = CountedHeap<Int>.new()
  first = heap.start_task(1)
  second = heap.start_task(1)
  object = heap.allocate(1, 0)
  heap.set_root(first, 0, object)
  expect heap.root(first, 0) == object and heap.root(second, 0) is none
}

test "a field or a root that isn't there is refused" {
  var heap = CountedHeap<Int>.new()
  task = heap.start_task(2)
  object = heap.allocate(1, 2)
  index = each(-1, 2, Int.min_value(), Int.max_value())
  expect heap.read(object, index) fails :no_such_field
  expect heap.write(task, object, index, object) fails :no_such_field
  expect heap.root(task, index) fails :no_such_root
  expect heap.set_root(task, index, object) fails :no_such_root
}

test "an ended task isn't mistaken for the one that takes its place" {
  var heap = CountedHeap<Int>.new()
  ended = heap.start_task(1)
  object = heap.allocate(1, 1)
  heap.set_root(ended, 0, object)
  heap.end_task(ended)
  next = heap.start_task(1)

  expect heap.root(next, 0) is none
  expect heap.root(ended, 0) fails :task_ended
  expect heap.set_root(ended, 0, object) fails :task_ended
  expect heap.write(ended, object, 0, object) fails :task_ended
  expect heap.end_task(ended) fails :task_ended
}

test "an object that's too large is refused" {
  var heap = CountedHeap<Int>.new()
  expect heap.allocate(1, 1 << 31) fails :full
}

test "another heap's Ref can't point to a slot that's vacant or doesn't exist" {
  var heap = CountedHeap<Int>.new(), other = CountedHeap<Int>.new()
  _ = heap.allocate(1, 16)
  _ = other.allocate(1, 0)
  field_count = each(0, 1)
  for _ in 0..100 { expect not heap.has(other.allocate(1, field_count)) }
}

// A settled heap in which a task's two roots hold `left` and `right`, and left's first field holds
// `leaf`.
type TwoHolders { heap: CountedHeap<Text>, task: Task, left: Ref, right: Ref, leaf: Ref }

fn TwoHolders.new() -> TwoHolders {
  var heap = CountedHeap<Text>.new()
  task = heap.start_task(2)
  left = heap.allocate("left", 2)
  right = heap.allocate("right", 2)
  leaf = heap.allocate("leaf", 0)
  heap.set_root(task, 0, left)
  heap.set_root(task, 1, right)
  heap.write(task, left, 0, leaf)
  _ = heap.settle()
  TwoHolders { heap, task, left, right, leaf }
}

fn TwoHolders.figures(self) -> (Int, Int, Int) {
  (@heap.object_count(), @heap.allocated_this_period(), @heap.logged_this_period())
}

test "counts only change when a period is settled" {
  var s = TwoHolders.new()
  s.heap.write(s.task, s.left, 1, s.leaf)
  s.heap.write(s.task, s.right, 0, s.leaf)
  expect s.heap.count(s.leaf) == 1
  _ = s.heap.settle()
  expect s.heap.count(s.leaf) == 3 and s.heap.count(s.left) == 1
}

test "moving the only reference doesn't kill its target, whichever write comes first" {
  var s = TwoHolders.new()
  clears_first = each(true, false)
  if clears_first { s.heap.write(s.task, s.left, 0, none) }
  s.heap.write(s.task, s.right, 1, s.leaf)
  if not clears_first { s.heap.write(s.task, s.left, 0, none) }
  _ = s.heap.settle()
  expect s.heap.count(s.leaf) == 1 and s.heap.value(s.leaf) == "leaf"
}

test "a reference can move from a dying object into a new one" {
  var s = TwoHolders.new()
  holder = s.heap.allocate("holder", 1)
  s.heap.set_root(s.task, 0, holder)
  s.heap.write(s.task, holder, 0, s.leaf)
  _ = s.heap.settle()
  expect not s.heap.has(s.left) and s.heap.count(s.leaf) == 1
}

test "freeing an object frees what only it held, by its current fields" {
  var s = TwoHolders.new()
  extra = s.heap.allocate("extra", 0)
  s.heap.write(s.task, s.left, 0, extra)
  s.heap.write(s.task, s.left, 1, s.right)
  s.heap.set_root(s.task, 0, none)
  _ = s.heap.settle()
  expect [s.left, s.leaf, extra].all(object => not s.heap.has(object))
  expect s.heap.count(s.right) == 1
  expect s.heap.values.count() == 1 and s.heap.value(s.right) == "right"
}

test "a task can hand an object to another as it ends" {
  var s = TwoHolders.new()
  s.heap.end_task(s.task)
  heir = s.heap.start_task(each(1, 2, 3))
  s.heap.set_root(heir, 0, s.leaf)
  _ = s.heap.settle()
  expect s.heap.count(s.leaf) == 1 and not s.heap.has(s.left) and not s.heap.has(s.right)
}

test "a freed object isn't mistaken for the one that takes its place" {
  var s = TwoHolders.new()
  s.heap.set_root(s.task, 1, none)
  _ = s.heap.settle()
  next = s.heap.allocate("next", 2)
  expect next.slot == s.right.slot

  expect s.heap.value(s.right) is none and s.heap.count(s.right) is none
  expect s.heap.field_count(s.right) is none
  expect s.heap.read(s.right, 0) fails :freed
  expect s.heap.write(s.task, s.right, 0, none) fails :freed
  expect s.heap.write(s.task, s.left, 0, s.right) fails :freed
  expect s.heap.set_root(s.task, 0, s.right) fails :freed
}

test "a new cycle is kept with what it holds, as counting every write would keep it" {
  var s = TwoHolders.new()
  length = each(1, 2, 3)
  ring = List.filled_by(length, _ => s.heap.allocate("ring", 2))
  for i, member in ring { s.heap.write(s.task, member, 0, ring[(i + 1) % length]) }
  s.heap.write(s.task, ring[0], 1, s.leaf)
  above = s.heap.allocate("above", 1)
  s.heap.write(s.task, above, 0, ring[0])
  _ = s.heap.settle()
  expect ring.all(member => s.heap.count(member) == 1)
  expect s.heap.count(s.leaf) == 2 and not s.heap.has(above)
}

test "a new cycle that's broken in time is freed" {
  var s = TwoHolders.new()
  first = s.heap.allocate("first", 1)
  second = s.heap.allocate("second", 1)
  s.heap.write(s.task, first, 0, second)
  s.heap.write(s.task, second, 0, first)
  s.heap.write(s.task, first, 0, s.leaf)
  _ = s.heap.settle()
  expect not s.heap.has(first) and not s.heap.has(second) and s.heap.count(s.leaf) == 1
}

test "writes that cancel out change no count" {
  var s = TwoHolders.new()
  for _ in 0..500 {
    s.heap.write(s.task, s.left, 0, s.right)
    s.heap.write(s.task, s.left, 0, s.leaf)
    s.heap.set_root(s.task, 0, s.leaf)
    s.heap.set_root(s.task, 0, s.left)
  }

  stats = s.heap.settle()
  expect stats
    == Stats { writes: 2000, objects_logged: 1, eager_increases: 2000, eager_decreases: 2000 }
  expect "{stats}"
    == "2000 writes, 1 logged, 0 allocated, 0 freed (0 uncounted), 4000 of 4000 count changes avoided"
}

test "new objects that die within their period aren't logged or counted" {
  var s = TwoHolders.new()
  worker = s.heap.start_task(1)
  for _ in 0..100 {
    node = s.heap.allocate("node", 2)
    s.heap.write(worker, node, 0, s.heap.root(worker, 0))
    s.heap.write(worker, node, 1, s.leaf)
    s.heap.set_root(worker, 0, node)
  }

  s.heap.end_task(worker)
  stats = s.heap.settle()
  expect stats.freed == 100 and stats.freed_uncounted == 100
  expect s.heap.values.count() == 3
  expect stats.objects_logged == 0 and stats.count_changes() == 0
  expect stats.count_changes_avoided() == 2 * (99 + 100 + 100)
}

test "a new object is counted if its holder is an older one that dies in the same period" {
  var s = TwoHolders.new()
  s.heap.write(s.task, s.right, 0, s.heap.allocate("late", 0))
  s.heap.set_root(s.task, 1, none)
  stats = s.heap.settle()
  expect stats.freed == 2 and stats.freed_uncounted == 0
  expect stats.increases == 1 and stats.decreases == 2
}

test "a period in which nothing happens does no work" {
  var s = TwoHolders.new()
  totals = s.heap.totals
  expect s.heap.settle() == Stats {} and s.heap.totals == totals
}

test "the figures follow each call, and a refused one changes none" {
  var s = TwoHolders.new()
  expect s.figures() == (3, 0, 0)
  scrap = s.heap.allocate("scrap", 1)
  expect s.heap.allocate("huge", 1 << 31) fails :full
  s.heap.write(s.task, scrap, 0, s.leaf)
  s.heap.set_root(s.task, 1, none)
  expect s.figures() == (4, 1, 0)
  s.heap.write(s.task, s.left, 0, none)
  s.heap.write(s.task, s.left, 1, s.leaf)
  expect s.figures() == (4, 1, 1)
  _ = s.heap.settle()
  expect s.figures() == (2, 0, 0)
}

test "room that has changed size starts empty, and revives no Ref" {
  var heap = CountedHeap<Int>.new()
  task = heap.start_task(1)
  hub = heap.allocate(0, 0)
  heap.set_root(task, 0, hub)
  freed = List.filled_by(10_000, _ => heap.allocate(3, 3))
  for object in freed {
    for field in 0..3 { heap.write(task, object, field, hub) }
  }

  expect heap.settle().freed == 10_000

  var later = Set<Ref>()
  for (size, times) in [(7, 10_000), (40, 1000)] {
    for _ in 0..times {
      object = heap.allocate(size, size)
      for field in 0..size { expect heap.read(object, field) is none }
      later.add(object)
    }
  }

  for object in freed {
    expect not heap.has(object) and not later.has(object)
    expect heap.read(object, 0) fails :freed
  }

  _ = heap.settle()
  expect heap.count(hub) == 1

  // The new objects did take the freed ones' slots.
  slots = Set.of(later.map(object => object.slot))
  expect freed.count(object => slots.has(object.slot)) == 10_000
}
