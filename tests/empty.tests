// Emptying a heap between batches, as a program that imports the package sees it.

import coalesced { CountedHeap, Ref, Stats, Task }

const nothing_done =
  "0 writes, 0 logged, 0 allocated, 0 freed (0 uncounted), 0 of 0 count changes avoided"

type UnfinishedBatch { heap: CountedHeap<Text>, task: Task, objects: List<Ref> }

// A root holds the chain a, b, c. The period isn't over: b is logged, and c is new.
fn UnfinishedBatch.new() -> UnfinishedBatch {
  var heap = CountedHeap<Text>.new()
  task = heap.start_task(1)
  (a, b) = (heap.allocate("a", 1), heap.allocate("b", 1))
  heap.set_root(task, 0, a)
  heap.write(task, a, 0, b)
  _ = heap.settle()
  c = heap.allocate("c", 1)
  heap.write(task, b, 0, c)
  UnfinishedBatch { heap, task, objects: [a, b, c] }
}

test "emptying frees old and new objects, and starts the statistics again" {
  var heap = UnfinishedBatch.new().heap
  expect heap.empty() == 3
  expect heap.object_count() == 0
  expect heap.allocated_this_period() == 0 and heap.logged_this_period() == 0
  expect "{heap.totals}" == nothing_done and heap.totals == Stats {}
  expect "{heap.settle()}" == nothing_done and heap.totals == Stats {}
}

test "the next batch gets the counts and statistics of a new heap" {
  var heap = UnfinishedBatch.new().heap
  _ = heap.empty()
  if each(true, false) { _ = heap.settle() }
  task = heap.start_task(1)
  expect heap.root(task, 0) is none
  (x, y, z) = (heap.allocate("x", 1), heap.allocate("y", 1), heap.allocate("z", 1))
  for object in [x, y, z] { expect heap.read(object, 0) is none }
  heap.set_root(task, 0, x)
  heap.write(task, x, 0, y)

  expected = "2 writes, 0 logged, 3 allocated, 1 freed (1 uncounted), 0 of 2 count changes avoided"
  expect "{heap.settle()}" == expected and "{heap.totals}" == expected
  expect heap.object_count() == 2 and heap.count(x) == 1 and heap.count(y) == 1
}

test "a heap with nothing in it can be emptied, and keeps its number" {
  var heap = CountedHeap<Int>.new(7)
  expect heap.empty() == 0 and heap.empty() == 0 and heap.number == 7
}

test "emptying a heap leaves its copy alone" {
  var batch = UnfinishedBatch.new(), copied = copy batch.heap
  expect batch.heap.empty() == 3 and copied.object_count() == 3
  expect "{copied.settle()}"
    == "1 writes, 1 logged, 1 allocated, 0 freed (0 uncounted), 0 of 1 count changes avoided"
}

test "an earlier batch's Refs and Task are refused, though later batches make the same calls" {
  var batch = UnfinishedBatch.new()
  (ended, freed) = (batch.task, batch.objects)
  edit heap = batch.heap
  for _ in 0..3 {
    for _ in 0..each(1, 2) { _ = heap.empty() }
    expect heap.task_stats(ended) fails :task_ended
    expect not freed.any(object => heap.has(object))

    task = heap.start_task(1)
    later = List.filled_by(3, _ => heap.allocate("later", 1))
    expect task != ended and not later.any(object => freed.has(object))
    expect heap.set_root(ended, 0, none) fails :task_ended
    expect heap.end_task(ended) fails :task_ended
    for object in freed {
      expect heap.value(object) is none and heap.count(object) is none
      expect heap.read(object, 0) fails :freed
      expect heap.set_root(task, 0, object) fails :freed
    }
  }
}

// A count of more than 63 doesn't fit in its object's tag.
test "a large count doesn't carry over to the next batch" {
  var heap = CountedHeap<Int>.new()
  for root_count in [200, 63, 64] {
    task = heap.start_task(root_count)
    object = heap.allocate(0, 0)
    for index in 0..root_count { heap.set_root(task, index, object) }
    _ = heap.settle()
    expect heap.count(object) == root_count and heap.empty() == 1
  }
}
