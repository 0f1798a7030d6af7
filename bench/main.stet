// Times three loads, including their settling.

import coalesced { CountedHeap, Refusal, Stats, Task }
import random

const task_count = 4
const steps_per_period = 100_000
const periods = 100

// Calls `step` for each task in turn, and settles regularly.
fn measure(
  title: Str,
  edit heap: CountedHeap<Int>,
  step: fn(edit CountedHeap<Int>, Task) fails Refusal,
) {
  tasks = List.filled_by(task_count, _ => heap.start_task(1))
  _ = heap.settle()
  var total = Stats {}
  start = Clock.monotonic()
  for _ in 0..periods {
    for number in 0..steps_per_period { step(edit heap, tasks[number % task_count]) }
    total = total.plus(heap.settle())
  }

  nanoseconds = (Clock.monotonic() - start).float_seconds() * 1e9 / F64(total.writes)
  Console.print("{title}: {nanoseconds.to_fixed(1)} ns a write\n  {total}")
}

// Swaps random fields among objects that each hold four leaves.
fn shuffle(holder_count: Size) {
  var heap = CountedHeap<Int>.new(), rng = random.new(1)
  owner = heap.start_task(holder_count)
  holders = List.filled_by(holder_count, n => heap.allocate(n, 4))
  for index, holder in holders {
    heap.set_root(owner, index, holder)
    for field in 0..4 { heap.write(owner, holder, field, heap.allocate(field, 0)) }
  }

  measure("shuffling among {holder_count} objects", edit heap, (edit busy, task) => {
    (a, i) = (holders[rng.below(holder_count)], rng.below(4))
    (b, j) = (holders[rng.below(holder_count)], rng.below(4))
    held = busy.read(a, i)
    busy.write(task, a, i, busy.read(b, j))
    busy.write(task, b, j, held)
  })
}

// Builds small trees, each of which replaces the task's last one.
fn churn() {
  var heap = CountedHeap<Int>.new()
  measure("short-lived trees", edit heap, (edit busy, task) => {
    top = busy.allocate(0, 2)
    for field in 0..2 { busy.write(task, top, field, busy.allocate(field, 0)) }
    busy.set_root(task, 0, top)
  })
}

fn main() {
  shuffle(1000)
  shuffle(1_000_000)
  churn()
}
