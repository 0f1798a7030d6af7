// The heap's memory follows what's in use, and not how long it has been running. A test fails if
// its work goes over the limit that it sets.

import coalesced { CountedHeap, Ref, Task }
import tasks { Limits }

// Only one large task runs at a time, and its roots take 40 KB.
test "a small task doesn't keep the memory of a large one whose place it takes" {
  is_settled_while_running = each(true, false)
  freed = tasks.isolated(limits: Limits { memory: 1 << 20 }, () => {
    var heap = CountedHeap<Int>.new()
    for _ in 0..200 {
      large = heap.start_task(10_000)
      heap.set_root(large, 0, heap.allocate(0, 0))
      if is_settled_while_running { _ = heap.settle() }
      heap.end_task(large)
      _ = heap.start_task(1)
      _ = heap.settle()
    }

    heap.totals.freed
  })

  expect freed == 200
}

// A large thing takes about 8 KB. A small one is never let go of, so it keeps whatever it inherits.
type Step =
  | start_large_task
  | end_large_task
  | start_small_task
  | make_wide_object
  | make_large_value
  | drop_large_object
  | make_small_object(Bool)
  | settle

const large_size = 2048

// Never has more than one large task, and one large object that's held and one that's new.
type Load {
  heap: CountedHeap<List<u32>>,
  keeper: Task,  // Its first root holds the large object, and its second a list of the small ones.
  large_task: Task? = none,
  has_new_large_object: Bool = false,
}

fn Load.take_step(edit self, step: Step) {
  match step {
    :start_large_task => if @large_task is none { @large_task = @start_task(large_size) }
    :end_large_task => if @large_task.take() is some(task) { @heap.end_task(task) }
    :start_small_task => _ = @start_task(1)
    :make_wide_object => @make_large_object(0, large_size)
    :make_large_value => @make_large_object(large_size, 1)
    :drop_large_object => @heap.set_root(@keeper, 0, none)
    :make_small_object(is_wide) => {
      object = @heap.allocate([], if is_wide { 17 } else { 1 })
      @heap.write(@keeper, object, 0, @heap.root(@keeper, 1))
      @heap.set_root(@keeper, 1, object)

      // This logs the large object, if it's old.
      if @heap.root(@keeper, 0) is some(large) { @heap.write(@keeper, large, 0, object) }
    }
    :settle => {
      _ = @heap.settle()
      @has_new_large_object = false
    }
  }
}

fn Load.start_task(edit self, root_count: Size) -> Task {
  task = @heap.start_task(root_count)
  @heap.set_root(task, 0, @heap.allocate([], 0))
  task
}

fn Load.make_large_object(edit self, value_size: Size, field_count: Size) {
  if replace(edit @has_new_large_object, true) { return }
  @heap.set_root(@keeper, 0, @heap.allocate(List.filled(value_size, 0), field_count))
}

// The limit has room for every small thing, but not for one large thing in each round.
test "memory follows what's in use, whichever calls are repeated" (round: [Step; 8]) {
  expect tasks.isolated(limits: Limits { memory: 512 << 10 }, () => {
    var heap = CountedHeap<List<u32>>.new()
    keeper = heap.start_task(2)
    var load = Load { heap, keeper }
    for _ in 0..80 {
      for step in round { load.take_step(step) }
      load.take_step(:settle)
    }
  }) succeeds
}

// The last round needs the most. Its objects take 2 MB, and all the rounds' sizes would take 8.
test "rounds of growing objects need no more memory than rounds of the largest" {
  is_growing = each(false, true)
  freed = tasks.isolated(limits: Limits { memory: 5 << 20 }, () => {
    var heap = CountedHeap<Int>.new()
    task = heap.start_task(64)
    for round in 1..=64 {
      objects = List.filled_by(7000, _ => heap.allocate(round, if is_growing { round } else { 64 }))
      heap.set_root(task, round - 1, objects[3500])
      _ = heap.settle()
    }

    heap.totals.freed
  })

  expect freed == 64 * 6999
}

// The objects of a round take about 200 KB with their values. One of them is kept, and the rest die
// new or old.
test "memory follows what's in use, whichever sizes follow each other" (rounds: [(u8, Bool); 16]) {
  expect tasks.isolated(limits: Limits { memory: 1280 << 10 }, () => {
    var heap = CountedHeap<Int>.new()
    task = heap.start_task(rounds.size + 1)
    for round, (choice, dies_old) in rounds {
      size = if choice % 24 <= 16 { 1 + Int(choice % 24) } else { 32 << (choice % 24 - 17) }
      var last: Ref? = none
      for _ in 0..50_000 / (size + 4) {
        object = heap.allocate(round, size)
        heap.write(task, object, 0, last)
        last = object
      }

      heap.set_root(task, round + 1, heap.allocate(round, size))
      if dies_old {
        heap.set_root(task, 0, last)
        _ = heap.settle()
        heap.set_root(task, 0, none)
      }

      _ = heap.settle()
    }
  }) succeeds
}

// Each kind of batch takes over 1 MB, in few objects, so the limit has room for just a few of them.
test "an emptied heap keeps nothing for its tasks, rooms, values or log" {
  kind = each("tasks", "roots", "rooms", "values", "log")
  expect tasks.isolated(limits: Limits { memory: 8 << 20 }, () => {
    var heaps = List.filled_by(32, _ => CountedHeap<List<u32>>.new())
    for edit heap in heaps {
      for _ in 0..if kind == "tasks" { 15_000 } else { 0 } { _ = heap.start_task(0) }
      task = heap.start_task(if kind == "roots" { 300_000 } else { 1 })
      value = List.filled(if kind == "values" { 300_000 } else { 0 }, u32(0))
      object = heap.allocate(value, if kind == "rooms" or kind == "log" { 1 << 18 } else { 1 })
      heap.set_root(task, 0, object)
      _ = heap.settle()
      if kind == "log" { heap.write(task, object, 0, object) }
      expect heap.empty() == 1
    }
  }) succeeds
}
