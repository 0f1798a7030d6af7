// A load of tasks that have many roots, for test/instructions.sh or for timing two builds. In each
// period, every task sets its first few roots to a new object.
//
// With `replaced`, each task first ends and gives its place to another. Those have half as many
// roots in every other period.

import coalesced { CountedHeap }

fn main() -> u8 {
  is_replaced = Env.args().any(arg => arg == "replaced")
  [task_count, root_count, periods, set_count] = Env.args().filter_map(arg => arg.to_int()) else {
    Log.line("usage: roots TASKS ROOTS PERIODS ROOTS_SET [replaced]")
    return 2
  }

  var heap = CountedHeap<Int>.new()
  var tasks = List.filled_by(task_count, _ => heap.start_task(root_count))
  for period in 0..periods {
    for edit task in tasks {
      if is_replaced {
        heap.end_task(task)
        task = heap.start_task(if period % 2 == 0 { root_count } else { root_count / 2 })
      }

      object = heap.allocate(period, 2)
      for index in 0..set_count { heap.set_root(task, index, object) }
    }

    _ = heap.settle()
  }

  Console.print("{heap.totals}")
  0
}
