// Watches values being dropped, from outside the package.

import coalesced { CountedHeap }

port Bin {
  put(id: Int)
}

shared type FakeBin { ids: List<Int> = [] }

FakeBin is Bin {
  fn put(edit self, id: Int) { @ids.push(id) }
}

with Bin = FakeBin {}

unique type Token { id: Int } cleanup Bin.put(id)

// Settling frees old objects 1,024 at a time.
test "each value is dropped once, by the settling that frees its object" {
  dying = each(1, 1023, 1024, 1025, 2500)
  dies_old = each(true, false)
  var heap = CountedHeap<Token>.new()
  task = heap.start_task(2 * dying)
  objects = List.filled_by(2 * dying, id => heap.allocate(Token { id }, id % 3))
  for id, object in objects { heap.set_root(task, id, object) }
  if dies_old { _ = heap.settle() }

  // Every second object dies, so each one's neighbors have values to lose.
  for half in 0..dying { heap.set_root(task, 2 * half, none) }
  expect Bin.ids.is_empty()
  expect heap.settle().freed == dying
  expect Bin.ids.sorted() == List.filled_by(dying, half => 2 * half)
  for id in 1..2 * dying by 2 { expect heap.value(objects[id])?.id == id }

  heap.end_task(task)
  _ = heap.settle()
  expect Bin.ids.sorted() == List.filled_by(2 * dying, id => id)
}
