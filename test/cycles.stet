// Finds and collects cycles in shapes that would break recursion or anything quadratic.

import coalesced { CountedHeap, Ref, Task }
import ./checks { check, fits_in }

const length = 2_000_000

port Bin {
  put(id: Int)
  is_each_dropped(times: Int) -> Bool
}

type Tally { drops: List<Int> }

Tally is Bin {
  fn put(edit self, id: Int) { @drops[id] += 1 }
  fn is_each_dropped(self, times: Int) -> Bool { @drops.all(count => count == times) }
}

unique type Token { id: Int } cleanup Bin.put(id)

fn check_ring() {
  var heap = CountedHeap<Token>.new()
  task = heap.start_task(1)
  ring = List.filled_by(length, id => heap.allocate(Token { id }, 2))
  for at, object in ring {
    heap.write(task, object, 0, ring[(at + 1) % length])
    heap.write(task, object, 1, ring[(at + length - 1) % length])
  }

  heap.set_root(task, 0, ring[0])
  check(heap.collect().freed == 0, "a ring that's held survives")

  // This would take hours if a collection left any work for later settlings.
  for _ in 0..length { _ = heap.settle() }

  heap.set_root(task, 0, none)
  groups = heap.unreachable_cycles()
  check(groups.size == 1 and groups[0].size == length, "a dropped ring is one group")
  check(Set.of(groups[0]) == Set.of(ring), "the group has each of the ring's objects")
  check(Bin.is_each_dropped(0), "no value is dropped before the collection")
  stats = heap.collect()
  check(stats.collected == length and stats.decreases == 4_000_001, "the ring is collected")
  check(Bin.is_each_dropped(1), "the collection drops each value once")

  // The same goes for the pages that it has emptied.
  for _ in 0..length {
    heap.set_root(task, 0, none)
    check(heap.settle().freed == 0 and heap.object_count() == 0, "the heap stays empty")
  }
}

// Each small cycle holds the next, and one wide object, which refers to itself, holds them all.
fn check_many_cycles() {
  var heap = CountedHeap<Int>.new()
  task = heap.start_task(0)
  wide = heap.allocate(0, length + 1)
  heap.write(task, wide, length, wide)
  chain = List.filled_by(length, number => heap.allocate(number, 2))
  for at, object in chain {
    heap.write(task, wide, at, object)
    heap.write(task, object, 0, chain[at ^ 1])
    heap.write(task, object, 1, chain.get(at + 2))
  }

  groups = heap.unreachable_cycles()
  check(groups.size == length / 2 + 1 and groups.has([wide]), "each cycle is a group")
  check(groups.count(group => group.size == 2) == length / 2, "the small ones are pairs")
  check(heap.collect().collected == length + 1, "they're all collected")
}

// Returns the top of a full binary tree. A node's fields are for its parent and its two children.
fn add_tree(edit heap: CountedHeap<Int>, task: Task, has_parents: Bool) -> Ref {
  nodes = List.filled_by(63, number => heap.allocate(number, 3))
  for at in 1..nodes.size {
    parent = nodes[(at - 1) / 2]
    heap.write(task, parent, 1 + (at - 1) % 2, nodes[at])
    if has_parents { heap.write(task, nodes[at], 0, parent) }
  }

  nodes[0]
}

fn refill_cache(has_parents: Bool) {
  var heap = CountedHeap<Int>.new()
  task = heap.start_task(1000)
  for _ in 0..200 {
    for index in 0..1000 {
      heap.set_root(task, index, add_tree(edit heap, task, has_parents))
    }

    _ = if has_parents { heap.collect() } else { heap.settle() }
  }

  totals = heap.totals
  check(totals.allocated == 12_600_000 and totals.freed == 12_537_000, "old trees are freed")
  check(totals.collected == if has_parents { totals.freed } else { 0 }, "cycles are collected")
  check(heap.object_count() == 63_000, "just the last trees are left")
}

fn check_cache_of_trees() {
  too_little = 3 << 20
  enough = 3 * too_little
  check(not fits_in(too_little, () => refill_cache(has_parents: false)), "plain trees need more")
  check(fits_in(enough, () => refill_cache(has_parents: false)), "they fit in three times that")
  check(fits_in(enough, () => refill_cache(has_parents: true)), "so do trees with parent pointers")
}

fn main() {
  with Bin = Tally { drops: List.filled(length, 0) } {
    check_ring()
    check(Bin.is_each_dropped(1), "no value is dropped again with the heap")
  }

  check_many_cycles()
  check_cache_of_trees()
}
