// Holds the heap to the README's figures for memory and time, on generated loads.

import coalesced { CountedHeap, Ref, Task }
import runtime
import tasks { Limits }

const limit = 1 << 30

// Runs a load whose memory is counted.
fn metered(load: fn()) {
  tasks.isolated(limits: Limits { memory: limit }, load) catch tasks.StopReport(report) {
    panic("the load was stopped: {report}")
  }
}

// How many bytes the load has now. That includes what its lists have only reserved. A
// heap is dropped after its last use, so use it again after this.
fn used() -> Int {
  limit - (runtime.read(:memory_left) else panic("the load has a limit"))
}

type Death = new | old | collected

// Makes objects, and ends periods until they've all been freed. Returns the most memory in use.
fn churn<T: Owned + Copy>(
  edit heap: CountedHeap<T>,
  value: T,
  count: Size,
  field_count: Size,
  death: Death,
) -> Int {
  task = heap.start_task(count)
  for index in 0..count {
    object = heap.allocate(value, field_count)
    if death is not :new { heap.set_root(task, index, object) }
    if death is :collected and field_count > 0 { heap.write(task, object, 0, object) }
  }

  _ = heap.settle()
  most = used()
  heap.end_task(task)
  _ = if death is :collected { heap.collect() } else { heap.settle() }
  most
}

// The living object has 2 MB of fields, and its list has reserved enough for all the rest.
fn check_idle_room<T: Owned + Copy>(value: T, value_size: Size, rounds: [(u8, Death)]) {
  metered(() => {
    var heap = CountedHeap<T>.new()
    living = 2 << 20
    heap.set_root(heap.start_task(1), 0, heap.allocate(value, living / 4))
    _ = churn(edit heap, value, 1, 1, :new)
    at_first = used()
    count = 256
    for (choice, death) in rounds {
      size = Int(choice % 20)
      needed = count * (value_size + 1 + 4 + 4 * size)
      expect churn(edit heap, value, count, size, death) - at_first <= needed + living / 4
    }

    expect heap.object_count() == 1
  })
}

test "idle room is at most a quarter of what's in use, with values" (rounds: [(u8, Death); 20]) {
  check_idle_room([u8(0); 256], 256, rounds)
  check_idle_room([u8(0); 1024], 1024, rounds)
}

// What settling may need for itself, and keep, whatever the heap holds.
const fixed_room = 100 << 10

// Ends the period with only this much memory to spare.
fn end_period_within(room: Int, edit heap: CountedHeap<Int>, collects: Bool) {
  var ballast = List<u8>()
  ballast.reserve_exact(limit - used() - room)
  _ = if collects { heap.collect() } else { heap.settle() }
  expect ballast.is_empty()
}

// Where all of an object's fields point.
type Links = nowhere | itself | first | next | each_in_turn

data Shape { width: u8, links: Links, is_rooted: Bool }

// The objects have 2^17 fields in all, so a copy of those would take 512 KB.
test "only logged fields are ever copied" (shape: Shape, collects: Bool) {
  metered(() => {
    var heap = CountedHeap<Int>.new()
    count = 1 << (shape.width % 11)
    field_count = (1 << 17) / count
    task = heap.start_task(count)
    objects = List.filled_by(count, number => heap.allocate(number, field_count))
    for at, object in objects {
      if shape.is_rooted { heap.set_root(task, at, object) }
      for field in 0..field_count {
        heap.write(task, object, field, match shape.links {
          :nowhere => none
          :itself => object
          :first => objects[0]
          :next => objects.get(at + 1)
          :each_in_turn => objects[field % count]
        })
      }
    }

    room = fixed_room + 64 * count
    end_period_within(room, edit heap, collects)
    heap.end_task(task)
    end_period_within(room, edit heap, collects)
    expect heap.totals.objects_logged == 0
  })
}

const most_roots = 100_000

// A number picks among the tasks, or says how many roots. Each step sets every root or every other.
type TaskStep = start(u8) | set(u8, Bool) | clear(u8) | end(u8) | settle | collect

test "only running tasks' roots take memory after a period, at 8 bytes each" (
  steps: [TaskStep; 10],
) {
  metered(() => {
    var heap = CountedHeap<Int>.new(), running = List<(Task, Size)>()
    at_first = used()
    for step in steps {
      match step {
        :start(size) => {
          root_count = most_roots >> (size % 4)
          running.push((heap.start_task(root_count), root_count))
          set_roots(edit heap, running[running.size - 1], heap.allocate(0, 0), 1)
        }
        :set(pick, is_all) if not running.is_empty() => {
          spacing = if is_all { 1 } else { 2 }
          set_roots(edit heap, running[pick % running.size], heap.allocate(0, 0), spacing)
        }
        :clear(pick) if not running.is_empty() => {
          set_roots(edit heap, running[pick % running.size], none, 1)
        }
        :end(pick) if not running.is_empty() => heap.end_task(running.remove(pick % running.size).0)
        else => {
          _ = if step is :collect { heap.collect() } else { heap.settle() }
          expect used() - at_first <= fixed_room + 8 * running.sum(task => task.1)
        }
      }
    }

    for (task, _) in running { heap.end_task(task) }
    _ = heap.settle()
    expect used() - at_first <= fixed_room and heap.object_count() == 0
  })
}

fn set_roots(edit heap: CountedHeap<Int>, task: (Task, Size), target: Ref?, spacing: Size) {
  for index in 0..task.1 by spacing { heap.set_root(task.0, index, target) }
}

// Every object is a new cycle, or a link in one ring that the search has to follow to its end.
test "a period that logs nothing keeps no memory for the objects that it handled" {
  metered(() => {
    (is_ring, is_rooted) = (each(false, true), each(false, true))
    count = 50_000
    var heap = CountedHeap<Int>.new()
    _ = churn(edit heap, 0, count, 1, :new)
    at_first = used()
    task = heap.start_task(count)
    objects = List.filled_by(count, number => heap.allocate(number, 1))
    for at, object in objects {
      if is_rooted { heap.set_root(task, at, object) }
      heap.write(task, object, 0, if is_ring { objects[(at + 1) % count] } else { object })
    }

    _ = heap.settle()
    heap.end_task(task)
    expect heap.collect().collected == count
    expect used() - at_first <= fixed_room and heap.object_count() == 0
  })
}

data Batch { object_count: u8, field_count: u8, task_count: u8, ending: Ending }

type Ending = cut_short | settled | collected

// Every root refers to the last object, whose count can outgrow its tag.
fn run_batch(edit heap: CountedHeap<Int>, batch: Batch, scale: Size) {
  objects = List.filled_by(scale * (1 + Int(batch.object_count)), number => {
    heap.allocate(number, (number % 2) * Int(batch.field_count % 24))
  })

  for _ in 0..scale * Int(batch.task_count % 8) {
    set_roots(edit heap, (heap.start_task(20), 20), objects[objects.size - 1], 1)
  }

  match batch.ending {
    :cut_short => {}
    :settled => _ = heap.settle()
    :collected => _ = heap.collect()
  }

  expect heap.object_count() == heap.empty()
}

fn steps_for(edit heap: CountedHeap<Int>, batch: Batch) -> Int {
  before = steps_so_far()
  run_batch(edit heap, batch, scale: 1)
  steps_so_far() - before
}

fn steps_so_far() -> Int { runtime.read(:test_steps) else panic("this is a test") }

test "a batch takes about as long as in a new heap, whatever came before" (
  large: Batch,
  later: [Batch; 3],
) {
  var heap = CountedHeap<Int>.new()
  run_batch(edit heap, large, scale: 100)
  for batch in later {
    var fresh = CountedHeap<Int>.new()
    expect steps_for(edit heap, batch) <= 2 * steps_for(edit fresh, batch)
  }
}

test "an emptied heap keeps no more than its tags" (batch: Batch) {
  metered(() => {
    var heap = CountedHeap<Int>.new()
    at_first = used()
    run_batch(edit heap, batch, scale: 100)
    places = 100 * (1 + Int(batch.object_count)) + 2 * 64
    expect used() - at_first <= 4 * places + 100 and heap.object_count() == 0
  })
}
