// The heap's memory follows what's in use, and not how long it has been running. A test fails if
// its work goes over the limit that it sets.

import coalesced { CountedHeap }
import tasks { Limits }

// Only one large task runs at a time, and its roots take 40 KB.
test "a small task doesn't keep the memory of a large one whose place it takes" {
  is_settled_while_running = each(true, false)
  tasks.isolated(limits: Limits { memory: 1 << 20 }, () => {
    var heap = CountedHeap<Int>.new()
    for _ in 0..200 {
      large = heap.start_task(10_000)
      heap.set_root(large, 0, heap.allocate(0, 0))
      if is_settled_while_running { _ = heap.settle() }
      heap.end_task(large)
      _ = heap.start_task(1)
      _ = heap.settle()
    }
  })
}
