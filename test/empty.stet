// Gives several long-lived heaps a large batch each, and empties them in between.

import coalesced { CountedHeap, Ref }
import ./checks { check, fits_in }

const length = 2_000_000

// Returns the head of the batch's chain.
fn run_batch(edit heap: CountedHeap<Int>) -> Ref {
  task = heap.start_task(1)
  var head = heap.allocate(0, 16)
  for number in 1..length {
    object = heap.allocate(number, 16)
    heap.write(task, object, 0, head)
    head = object
  }

  heap.set_root(task, 0, head)
  check(heap.settle().increases == length, "the chain survives")
  check(heap.empty() == length, "emptying frees the whole chain")
  head
}

fn run_batches(heap_count: Size, rounds: Size) {
  var heaps = List.filled_by(heap_count, number => CountedHeap<Int>.new(u8(number)))
  for _ in 0..rounds {
    for edit heap in heaps { _ = run_batch(edit heap) }
  }
}

fn check_memory() {
  too_little = 128 << 20
  enough = 2 * too_little
  check(not fits_in(too_little, () => run_batches(heap_count: 1, rounds: 1)), "one heap needs more")
  check(fits_in(enough, () => run_batches(heap_count: 8, rounds: 2)), "eight fit in twice that")
}

// This would take many minutes if short periods paid for the pages that an emptied heap keeps.
fn check_short_periods_afterward() {
  var heap = CountedHeap<Int>.new()
  head = run_batch(edit heap)
  for period in 0..length {
    _ = heap.allocate(0, period % 100)
    check(heap.settle().freed == 1, "a period frees just its own object")
  }

  check(heap.empty() == 0 and run_batch(edit heap) != head, "the next batch has its own Refs")
}

fn check_small_batches_afterward() {
  var heap = CountedHeap<Int>.new()
  first_batch = List.filled_by(length, number => heap.allocate(number, 16))
  check(heap.empty() == length, "emptying frees the large batch")

  start = Clock.monotonic()
  for _ in 0..10_000 {
    for number in 0..10 { _ = heap.allocate(number, 2) }
    check(heap.empty() == 10, "emptying frees a small batch")
  }

  check(Clock.monotonic() - start < 500ms, "small batches don't pay for the large one")
  for number in 0..length { _ = heap.allocate(number, 16) }
  check(not first_batch.any(object => heap.has(object)), "the first batch stays freed")
  check(heap.empty() == length, "emptying frees the last batch")
}

fn main() {
  check_memory()
  check_short_periods_afterward()
  check_small_batches_afterward()
}
