// Tests of how long calls take, counted in the runtime's steps. The scripts in test/ time the loads
// that are too large to run here.

import coalesced { CountedHeap }
import runtime
import ./loads { Batch, run_batch }

fn steps_for(edit heap: CountedHeap<Int>, batch: Batch) -> Int {
  before = steps_so_far()
  run_batch(edit heap, batch, scale: 1)
  steps_so_far() - before
}

fn steps_so_far() -> Int { runtime.read(:test_steps) else panic("this is a test") }

test "a batch takes about as long as in a new heap, whatever came before" (
  large: Batch,
  later: [Batch; 3],
) {
  var heap = CountedHeap<Int>.new()
  run_batch(edit heap, large, scale: 100)
  for batch in later {
    var fresh = CountedHeap<Int>.new()
    expect steps_for(edit heap, batch) <= 2 * steps_for(edit fresh, batch)
  }
}
