// Small cases whose answers are written out in full, as a program that imports the package sees
// them.

import coalesced { CountedHeap, Ref, Refusal, Task, TaskStats }

test "each refusal says what's wrong" {
  expect "{Refusal.freed}" == "the object has been freed"
  expect "{Refusal.no_such_field}" == "the object has no such field"
  expect "{Refusal.no_such_root}" == "the task has no such root"
  expect "{Refusal.task_ended}" == "the task has ended"
  expect "{Refusal.full}" == "the object doesn't fit in the heap's 8 GiB"
  expect "{Refusal.wrong_heap}" == "the object or the task belongs to another heap"
}

// A settled heap in which a task's one root holds `holder`, whose two fields hold `a` and `b`.
type TwoLeaves { heap: CountedHeap<Text>, task: Task, holder: Ref, a: Ref, b: Ref }

fn TwoLeaves.new() -> TwoLeaves {
  var heap = CountedHeap<Text>.new()
  task = heap.start_task(1)
  (holder, a, b) = (heap.allocate("holder", 2), heap.allocate("a", 0), heap.allocate("b", 0))
  heap.set_root(task, 0, holder)
  heap.write(task, holder, 0, a)
  heap.write(task, holder, 1, b)
  _ = heap.settle()
  TwoLeaves { heap, task, holder, a, b }
}

test "a reference that ends the period in another field costs an increase and a decrease" {
  var s = TwoLeaves.new()
  s.heap.write(s.task, s.holder, 0, s.b)
  s.heap.write(s.task, s.holder, 1, s.a)
  expect "{s.heap.settle()}"
    == "2 writes, 1 logged, 0 allocated, 0 freed (0 uncounted), 0 of 4 count changes avoided"
  expect s.heap.count(s.a) == 1 and s.heap.count(s.b) == 1
}

test "an object's logging goes to the first task that changes it, not the first that writes" {
  var s = TwoLeaves.new()
  (first, second) = (s.heap.start_task(0), s.heap.start_task(0))
  s.heap.write(first, s.holder, 0, s.a)
  s.heap.write(second, s.holder, 0, none)
  s.heap.write(first, s.holder, 0, s.a)
  expect s.heap.task_stats(first) == TaskStats { writes: 2, objects_logged: 0 }
  expect s.heap.task_stats(second) == TaskStats { writes: 1, objects_logged: 1 }
  expect "{s.heap.settle()}"
    == "3 writes, 1 logged, 0 allocated, 0 freed (0 uncounted), 2 of 2 count changes avoided"
}

test "editing a value isn't a write" {
  var s = TwoLeaves.new()
  if edit s.heap.value(s.a) is some(value) { value.add("x") }
  expect s.heap.logged_this_period() == 0
  expect "{s.heap.collect()}"
    == "0 writes, 0 logged, 0 allocated, 0 freed (0 uncounted), 0 of 0 count changes avoided"
  expect s.heap.value(s.a) == "ax" and s.heap.value(s.b) == "b"
}

test "a task's roots are compared with those of the task whose place it takes" {
  (index, avoided) = each((0, 2), (1, 0))
  var heap = CountedHeap<Int>.new()
  task = heap.start_task(1)
  object = heap.allocate(0, 0)
  heap.set_root(task, 0, object)
  _ = heap.settle()

  heap.end_task(task)
  heap.set_root(heap.start_task(2), index, object)
  expect "{heap.settle()}"
    == "1 writes, 0 logged, 0 allocated, 0 freed (0 uncounted), "
      + "{avoided} of 2 count changes avoided"
  expect heap.count(object) == 1
}

test "a cycle that's found can be cut, and a plain settling then frees it" {
  var heap = CountedHeap<Int>.new()
  task = heap.start_task(0)
  (a, b) = (heap.allocate(0, 1), heap.allocate(1, 1))
  heap.write(task, a, 0, b)
  heap.write(task, b, 0, a)
  expect heap.settle().freed == 0
  groups = heap.unreachable_cycles()
  expect groups.map(group => group.size) == [2]

  heap.write(task, groups[0][each(0, 1)], 0, none)
  expect heap.unreachable_cycles().is_empty() and heap.object_count() == 2
  expect "{heap.settle()}"
    == "1 writes, 1 logged, 0 allocated, 2 freed (0 uncounted), 0 of 2 count changes avoided"
}

test "a task's last root is compared, and so are those that the next task in its place lacks" {
  var heap = CountedHeap<Int>.new()
  task = heap.start_task(20_000)
  x = heap.allocate(0, 0)
  for index in 0..20_000 { heap.set_root(task, index, x) }
  _ = heap.settle()

  heap.set_root(task, 19_999, heap.allocate(1, 0))
  expect "{heap.settle()}"
    == "1 writes, 0 logged, 1 allocated, 0 freed (0 uncounted), 0 of 2 count changes avoided"
  expect heap.count(x) == 19_999

  heap.end_task(task)
  next = heap.start_task(10_000)
  for index in 0..10_000 { heap.set_root(next, index, x) }
  expect "{heap.settle()}"
    == "10000 writes, 0 logged, 0 allocated, 1 freed (0 uncounted), "
      + "20000 of 30000 count changes avoided"
  expect heap.count(x) == 10_000
}
