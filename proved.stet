// Laws about any number of calls. This file is only here for its proofs, and users can't import it.
//
// A Call may have any Task or Ref at all, such as a stale one or another heap's.

import ./coalesced { CountedHeap, Ref, Refusal, Stats, Task }

pub type Call =
  | start_task(Size)
  | end_task(Task)
  | set_root(Task, Int, Ref?)
  | allocate(Int, Size)
  | write(Task, Ref, Int, Ref?)
  | settle
  | collect
  | empty

inline fn make(edit heap: CountedHeap<Int>, call: Call) fails Refusal {
  match call {
    :start_task(root_count) => _ = heap.start_task(root_count)
    :end_task(task) => heap.end_task(task)
    :set_root(task, index, target) => heap.set_root(task, index, target)
    :allocate(value, field_count) => _ = heap.allocate(value, field_count)
    :write(task, object, field, target) => heap.write(task, object, field, target)
    :settle => _ = heap.settle()
    :collect => _ = heap.collect()
    :empty => _ = heap.empty()
  }
}

pub fn end_then_call(edit heap: CountedHeap<Int>, task: Task, calls: [Call]) fails Refusal {
  // A task that has ended is refused for good, whichever tasks take its place.
  claim if succeeds { not heap.is_running(task) }

  heap.end_task(task)
  for call in calls {
    invariant heap.has_ended(task)

    make(edit heap, call) catch _ {}
  }
}

pub fn settle_then_call(edit heap: CountedHeap<Int>, object: Ref, calls: [Call]) -> Bool {
  // Once an object has been freed, it's refused for good, whichever objects take its place.
  claim result

  if not heap.has(object) { return true }
  _ = heap.settle()
  if heap.has(object) { return true }
  for call in calls {
    invariant heap.has_freed(object)

    make(edit heap, call) catch _ {}
  }

  not heap.has(object) and heap.value(object) is none and heap.count(object) is none
}

pub fn make_in_two_heaps(
  edit first: CountedHeap<Int>,
  edit second: CountedHeap<Int>,
  calls: [Call],
) -> Bool fails Refusal {
  // Heaps with different numbers never give out equal names, or take each other's.
  claim if succeeds and (old first).number != (old second).number { result }

  (task, object) = (first.start_task(1), first.allocate(0, 1))
  for call in calls {
    make(edit second, call) catch _ {}
  }

  second.start_task(1) != task
    and second.allocate(0, 1) != object
    and second.value(object) is none
    and second.field_count(object) is none
    and second.count(object) is none
}

pub fn has_value(heap: CountedHeap<Int>, object: Ref) -> Bool {
  // No Ref from a heap with a different number finds a value. `value` can't claim this itself.
  claim result == (heap.has(object) and not heap.is_foreign(object))

  heap.value(object) is not none
}

pub data Write { task: Task, field: Int, target: Ref? }

pub fn write_for_a_period(edit heap: CountedHeap<Int>, object: Ref, writes: [Write]) -> Stats {
  // However many tasks write to an object, its period logs it at most once.
  claim result.objects_logged <= 1

  _ = heap.settle()
  for write in writes {
    invariant heap.log().is_empty() or heap.is_only_one_logged(object)

    heap.write(write.task, object, write.field, write.target) catch _ {}
  }

  heap.settle()
}

pub fn read_logged_then_end(edit heap: CountedHeap<Int>, collects: Bool) -> Bool {
  // The figure for this period is the one that its statistics will have, and then it starts again.
  claim result

  logged = heap.logged_this_period()
  stats = if collects { heap.collect() } else { heap.settle() }
  stats.objects_logged == logged and heap.logged_this_period() == 0
}

pub data Place { object: Ref, field: Int }

pub fn move_then_settle(edit heap: CountedHeap<Int>, task: Task, from: Place, to: Place) -> Bool
    fails Refusal {
  // A reference that's moved keeps its target alive, for as long as its new holder lives.
  claim if succeeds { result }

  target = heap.read(from.object, from.field) else return true
  heap.write(task, from.object, from.field, none)
  heap.write(task, to.object, to.field, target)
  _ = heap.settle()
  not heap.has(to.object) or (heap.has(target) and heap.read(to.object, to.field) == target)
}

pub fn settle_under_a_task(edit heap: CountedHeap<Int>, task: Task, root: Int, path: [Int]) {
  // Nothing that a task can reach is freed, and it's reached by the same path afterward.
  claim heap.reached(task, root, path) == (old heap).reached(task, root, path)
  claim if (old heap).reached(task, root, path) is some(object) { heap.has(object) }

  _ = heap.settle()
  prove every length in 0..path.size + 1 {
    heap.reached(task, root, path[..length]) == (old heap).reached(task, root, path[..length])
  }
}

pub fn collect_under_a_task(edit heap: CountedHeap<Int>, task: Task, root: Int, path: [Int]) {
  // The same goes for a collection.
  claim heap.reached(task, root, path) == (old heap).reached(task, root, path)
  claim if (old heap).reached(task, root, path) is some(object) { heap.has(object) }

  _ = heap.collect()
  prove every length in 0..path.size + 1 {
    heap.reached(task, root, path[..length]) == (old heap).reached(task, root, path[..length])
  }
}

pub fn collect_then_call(edit heap: CountedHeap<Int>, object: Ref, calls: [Call]) {
  // An object that no task can reach is collected, and then refused for good.
  claim if (old heap).has(object) and not (old heap).is_reachable(object) { not heap.has(object) }

  spec is_garbage = heap.has(object) and not heap.is_reachable(object)
  _ = heap.collect()
  for call in calls {
    invariant not is_garbage or heap.has_freed(object)

    make(edit heap, call) catch _ {}
  }
}

pub fn find_then_collect(edit heap: CountedHeap<Int>) -> List<List<Ref>> {
  // Whatever is listed as a leak is in the heap, and the next collection frees it.
  claim every cycle in result {
    every object in cycle { (old heap).has(object) and heap.has_freed(object) }
  }

  cycles = heap.unreachable_cycles()
  _ = heap.collect()
  cycles
}

pub fn empty_then_call(edit heap: CountedHeap<Int>, task: Task, object: Ref, calls: [Call]) {
  // A task or an object from one batch is never mistaken for a later batch's.
  spec had_task = (old heap).is_running(task) or (old heap).has_ended(task)
  spec had_object = (old heap).has(object) or (old heap).has_freed(object)

  claim if had_task { not heap.is_running(task) }
  claim if had_object { not heap.has(object) }

  _ = heap.empty()
  for call in calls {
    invariant not had_task or heap.has_ended(task)
    invariant not had_object or heap.has_freed(object)

    make(edit heap, call) catch _ {}
  }
}
