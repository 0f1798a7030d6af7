// Runs shapes that would break recursion or anything quadratic, at a size that tests can't afford.

import coalesced { CountedHeap, Ref, Task }
import ./checks { check }

const length = 2_000_000

// Returns the first and last objects of a new chain.
fn add_chain(edit heap: CountedHeap<Int>, task: Task) -> (Ref, Ref) {
  first = heap.allocate(0, 1)
  var last = first
  for number in 1..length {
    next = heap.allocate(number, 1)
    heap.write(task, last, 0, next)
    last = next
  }

  (first, last)
}

fn check_chains() {
  var heap = CountedHeap<Int>.new()
  task = heap.start_task(1)
  _ = add_chain(edit heap, task)
  dropped = heap.settle()
  check(dropped.freed_uncounted == length and dropped.count_changes() == 0, "a chain dies for free")

  heap.set_root(task, 0, add_chain(edit heap, task).0)
  kept = heap.settle()
  check(kept.increases == length and kept.freed == 0, "a chain that's held survives")
  heap.set_root(task, 0, none)
  check(heap.settle().freed == length, "an old chain is freed by one settling")

  (first, last) = add_chain(edit heap, task)
  heap.write(task, last, 0, first)
  check(heap.settle().freed == 0 and heap.count(first) == 1, "a ring is kept")
  heap.write(task, last, 0, none)
  check(heap.settle().freed == length, "a ring is freed once it's cut")
}

fn check_many_tasks_and_fields() {
  var heap = CountedHeap<Int>.new()
  wide = heap.allocate(0, length)
  leaf = heap.allocate(1, 0)
  tasks = List.filled_by(length / 10, _ => heap.start_task(1))
  for task in tasks { heap.set_root(task, 0, wide) }
  heap.write(tasks[0], wide, 0, leaf)
  _ = heap.settle()

  for field in 0..length { heap.write(tasks[field / 10], wide, field, leaf) }
  check(heap.settle().objects_logged == 1, "a wide object is logged once")
  check(heap.count(leaf) == length and heap.count(wide) == tasks.size, "large counts are exact")

  // This would take minutes if settling looked at idle tasks or unchanged objects.
  for _ in 0..length { _ = heap.settle() }

  for task in tasks { heap.end_task(task) }
  check(heap.settle().freed == 2, "all is freed when the tasks end")
}

// A slot has 2^23 generations. This goes past the last, with objects that die new and that die old.
fn check_worn_out_slots() {
  for dies_old in [false, true] {
    var heap = CountedHeap<Int>.new()
    task = heap.start_task(1)
    first = heap.allocate(0, 0)
    _ = heap.settle()
    for _ in 0..(1 << 23) + 2 {
      object = heap.allocate(1, 0)
      check(not heap.has(first), "a freed object never comes back")
      if dies_old {
        heap.set_root(task, 0, object)
        _ = heap.settle()
        heap.set_root(task, 0, none)
      }

      check(heap.settle().freed == 1 and not heap.has(object), "each object in the slot is freed")
    }
  }
}

fn main() {
  check_chains()
  check_many_tasks_and_fields()
  check_worn_out_slots()
}
