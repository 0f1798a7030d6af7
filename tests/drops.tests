// Watches values being dropped, from outside the package.

import coalesced { CountedHeap }

port Bin {
  put(id: Int)
}

shared type FakeBin { ids: List<Int> = [] }

FakeBin is Bin {
  fn put(edit self, id: Int) { @ids.push(id) }
}

with Bin = FakeBin {}

unique type Token { id: Int } cleanup Bin.put(id)

// Settling frees old objects 1,024 at a time.
test "each value is dropped once, by the settling that frees its object" {
  dying = each(1, 1023, 1024, 1025, 2500)
  dies_old = each(true, false)
  var heap = CountedHeap<Token>.new()
  task = heap.start_task(2 * dying)
  objects = List.filled_by(2 * dying, id => heap.allocate(Token { id }, id % 3))
  for id, object in objects { heap.set_root(task, id, object) }
  if dies_old { _ = heap.settle() }

  // Every second object dies, so each one's neighbors have values to lose.
  for half in 0..dying { heap.set_root(task, 2 * half, none) }
  expect Bin.ids.is_empty()
  expect heap.settle().freed == dying
  expect Bin.ids.sorted() == List.filled_by(dying, half => 2 * half)
  for id in 1..2 * dying by 2 { expect heap.value(objects[id])?.id == id }

  heap.end_task(task)
  _ = heap.settle()
  expect Bin.ids.sorted() == List.filled_by(2 * dying, id => id)
}

// Settling reads at most 8,192 fields in a chunk.
test "an object of several chunks has its value dropped once, and its neighbors keep theirs" {
  var heap = CountedHeap<Token>.new()
  task = heap.start_task(3)
  objects = List.filled_by(3, id => heap.allocate(Token { id }, 8193))
  for id, object in objects { heap.set_root(task, id, object) }
  _ = heap.settle()
  dying = each(0..3)
  heap.set_root(task, dying, none)
  expect heap.settle().freed == 1 and Bin.ids == [dying]
  for id, object in objects { expect id == dying or heap.value(object)?.id == id }
}

test "each collected value is dropped once, by the collection" {
  dying = each(1, 63, 64, 2500)
  dies_old = each(true, false)
  var heap = CountedHeap<Token>.new()
  task = heap.start_task(1)
  objects = List.filled_by(2 * dying, id => heap.allocate(Token { id }, 1 + 10 * (id % 3)))

  // The even objects make one ring and the odd ones another, so they share their pages.
  for id, object in objects {
    heap.write(task, object, 0, objects[(id + 2) % objects.size])
  }

  heap.set_root(task, 0, objects[1])
  if dies_old { _ = heap.settle() }
  expect Bin.ids.is_empty()
  expect heap.collect().collected == dying
  expect Bin.ids.sorted() == List.filled_by(dying, half => 2 * half)
  for id in 1..2 * dying by 2 { expect heap.value(objects[id])?.id == id }

  heap.end_task(task)
  _ = heap.collect()
  expect Bin.ids.sorted() == List.filled_by(2 * dying, id => id)
}

test "emptying drops each value, and the heap doesn't drop it again" {
  var heap = CountedHeap<Token>.new()
  task = heap.start_task(1)
  (a, b) = (heap.allocate(Token { id: 0 }, 1), heap.allocate(Token { id: 1 }, 1))
  heap.write(task, a, 0, b)
  heap.write(task, b, 0, a)
  heap.set_root(task, 0, heap.allocate(Token { id: 2 }, 40))
  _ = heap.settle()
  _ = heap.allocate(Token { id: 3 }, 0)
  expect Bin.ids.is_empty()
  expect heap.empty() == 4 and Bin.ids.sorted() == [0, 1, 2, 3]
  expect heap.unreachable_cycles().is_empty()

  // This drops the emptied heap.
  heap = CountedHeap<Token>.new()
  expect Bin.ids.size == 4 and heap.object_count() == 0
}

test "a refused allocation drops its value, and dropping the heap drops the rest" {
  var heap = CountedHeap<Token>.new()
  _ = heap.allocate(Token { id: 1 }, 0)
  expect heap.allocate(Token { id: 2 }, (1 << 30) + 1) fails :full
  expect Bin.ids == [2] and heap.object_count() == 1

  // This drops the first heap, whose period hasn't been settled.
  heap = CountedHeap<Token>.new()
  expect Bin.ids == [2, 1] and heap.object_count() == 0
}
