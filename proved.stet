// Laws about any number of calls. This file is only here for its proofs, and users can't import it.
//
// A Call may have any Task or Ref at all, such as a stale one or another heap's.

import ./coalesced { CountedHeap, Ref, Refusal, Task }

pub type Call =
  | start_task(Size)
  | end_task(Task)
  | set_root(Task, Int, Ref?)
  | allocate(Int, Size)
  | write(Task, Ref, Int, Ref?)
  | settle

inline fn make(edit heap: CountedHeap<Int>, call: Call) fails Refusal {
  match call {
    :start_task(root_count) => _ = heap.start_task(root_count)
    :end_task(task) => heap.end_task(task)
    :set_root(task, index, target) => heap.set_root(task, index, target)
    :allocate(value, field_count) => _ = heap.allocate(value, field_count)
    :write(task, object, field, target) => heap.write(task, object, field, target)
    :settle => _ = heap.settle()
  }
}

pub fn end_then_call(edit heap: CountedHeap<Int>, task: Task, calls: [Call]) fails Refusal {
  // A task that has ended is refused for good, whichever tasks take its place.
  claim if succeeds { not heap.is_running(task) }

  heap.end_task(task)
  for call in calls {
    invariant heap.has_ended(task)

    make(edit heap, call) catch _ {}
  }
}
