// Heaps that have numbers, as a program that imports the package sees them.

import coalesced { CountedHeap, Ref, Task }

test "a heap has the number that it was given, or else 0, and so does its copy" (number: u8) {
  expect CountedHeap<Int>.new().number == 0
  var heap = CountedHeap<Int>.new(number)
  copied = copy heap
  _ = heap.allocate(1, 1)
  _ = heap.settle()
  expect heap.number == number and copied.number == number
}

// A settled heap in which a task's one root holds an object of one field.
type OneObject { heap: CountedHeap<Text>, task: Task, object: Ref }

fn OneObject.new(number: u8, value: Str) -> OneObject {
  var heap = CountedHeap<Text>.new(number)
  task = heap.start_task(1)
  object = heap.allocate(value, 1)
  heap.set_root(task, 0, object)
  _ = heap.settle()
  OneObject { heap, task, object }
}

test "another heap's Ref and Task are refused, and change nothing" {
  a = OneObject.new(1, "a")
  var b = OneObject.new(2, "b")
  expect a.object != b.object and a.task != b.task

  expect not b.heap.has(a.object) and b.heap.value(a.object) is none
  expect b.heap.field_count(a.object) is none and b.heap.count(a.object) is none
  expect b.heap.read(a.object, 0) fails :wrong_heap
  expect b.heap.write(b.task, a.object, 0, b.object) fails :wrong_heap
  expect b.heap.write(b.task, b.object, 0, a.object) fails :wrong_heap
  expect b.heap.set_root(b.task, 0, a.object) fails :wrong_heap

  expect b.heap.root(a.task, 0) fails :wrong_heap
  expect b.heap.set_root(a.task, 0, none) fails :wrong_heap
  expect b.heap.write(a.task, b.object, 0, b.object) fails :wrong_heap
  expect b.heap.end_task(a.task) fails :wrong_heap
  expect b.heap.task_stats(a.task) fails :wrong_heap

  stats = b.heap.settle()
  expect stats.writes == 0 and stats.freed == 0 and b.heap.count(b.object) == 1
}

test "a freed Ref is still another heap's, and the first argument at fault decides" {
  var a = OneObject.new(1, "a"), b = OneObject.new(2, "b")
  a.heap.end_task(a.task)
  expect a.heap.settle().freed == 1
  expect a.heap.read(a.object, 0) fails :freed
  expect b.heap.read(a.object, 0) fails :wrong_heap
  expect b.heap.end_task(a.task) fails :wrong_heap

  expect b.heap.write(b.task, b.object, 5, a.object) fails :no_such_field
  expect b.heap.set_root(b.task, 5, a.object) fails :no_such_root
  b.heap.end_task(b.task)
  expect b.heap.write(b.task, a.object, 0, none) fails :task_ended
}

test "heap 255's Ref is refused by a heap from new(), and taken by a copy of its own" {
  last = OneObject.new(255, "last")
  var unnumbered = CountedHeap<Text>.new()
  _ = unnumbered.allocate("first", 1)
  expect unnumbered.read(last.object, 0) fails :wrong_heap

  copied = copy last.heap
  expect copied.number == 255 and copied.value(last.object) == "last"
  expect copied.root(last.task, 0) == last.object
}
