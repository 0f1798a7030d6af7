// Changes the objects' size from period to period, with the largest objects and with millions.

import coalesced { CountedHeap }
import ./checks { check }

// This takes 4 GiB.
fn check_doubling_sizes() {
  var heap = CountedHeap<Int>.new()
  small = heap.allocate(0, 1)
  heap.set_root(heap.start_task(1), 0, small)
  for order in 5..=30 {
    _ = heap.allocate(order, 1 << order)
    _ = heap.settle()
  }

  check(heap.totals.allocated == 27 and heap.totals.freed == 26, "each wide object is freed")
  check(heap.count(small) == 1, "the small object is kept")
}

fn check_growing_rounds() {
  var heap = CountedHeap<Int>.new()
  task = heap.start_task(64)
  for round in 1..=64 {
    for number in 1..=1_000_000 {
      object = heap.allocate(round, round)
      if number == 500_001 { heap.set_root(task, round - 1, object) }
    }

    _ = heap.settle()
  }

  totals = heap.totals
  check(totals.allocated == 64_000_000 and totals.freed == 63_999_936, "a round leaves one object")
  check(totals.freed_uncounted == totals.freed, "the rest are never counted")
  for round in 1..=64 {
    kept = heap.root(task, round - 1) else panic("expected that the root is set")
    check(heap.value(kept) == round and heap.count(kept) == 1, "it keeps its value and count")
    check(heap.field_count(kept) == round, "it keeps its size")
    for field in 0..round {
      check(heap.read(kept, field) is none, "its fields stay empty")
    }
  }
}

// This would take hours if each change of size moved or looked at the objects that are alive.
fn check_short_periods_in_a_large_heap() {
  var heap = CountedHeap<Int>.new()
  task = heap.start_task(1_000_000)
  for index in 0..1_000_000 { heap.set_root(task, index, heap.allocate(index, index % 40)) }
  _ = heap.settle()
  for period in 0..2_000_000 {
    _ = heap.allocate(0, period % 100)
    check(heap.settle().freed == 1, "a period frees just its own object")
  }
}

fn main() {
  check_short_periods_in_a_large_heap()
  check_growing_rounds()
  check_doubling_sizes()
}
