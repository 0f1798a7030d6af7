// Finds and collects cycles in a heap that's full, and then empties one. This needs about 16 GiB.

import coalesced { CountedHeap, Ref }
import /test/checks { check }

fn main() {
  var heap = CountedHeap<Int>.new(), objects = List<Ref>()
  task = heap.start_task(0)
  size = 1 << 20

  // Every field of each object refers to that object, so settling keeps it as a cycle.
  loop {
    object = heap.allocate(0, size) catch _ { break }
    for field in 0..size { heap.write(task, object, field, object) }
    objects.push(object)
    _ = heap.settle()
  }

  check(objects.size == 2047, "the heap fills up at 8 GiB")
  check(heap.unreachable_cycles().size == objects.size, "each object is a cycle")
  stats = heap.collect()
  check(stats.collected == objects.size and stats.decreases == objects.size * size, "all is freed")
  _ = heap.allocate(0, 1 << 30)

  // Narrow objects fill the other half. Afterward, the first batch has to fit again.
  loop {
    _ = heap.allocate(0, 16) catch _ { break }
  }

  count = heap.object_count()
  check(count > 60_000_000 and heap.empty() == count, "a full heap is emptied")
  for _ in objects { _ = heap.allocate(0, size) }
}
