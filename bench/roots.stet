// A load of tasks that have many roots, for test/instructions.sh or for timing two builds. In each
// period, every task sets its first root to a new object.

import coalesced { CountedHeap }

fn main() -> u8 {
  [some(task_count), some(root_count), some(periods)] = Env.args().map(arg => arg.to_int()) else {
    Log.line("usage: roots TASKS ROOTS PERIODS")
    return 2
  }

  var heap = CountedHeap<Int>.new()
  tasks = List.filled_by(task_count, _ => heap.start_task(root_count))
  for period in 0..periods {
    for task in tasks { heap.set_root(task, 0, heap.allocate(period, 2)) }
    _ = heap.settle()
  }

  Console.print("{heap.totals}")
  0
}
