// How much memory a heap needs and keeps, as a program that imports the package sees it. Each test
// runs its load under a limit, and those that check one of the README's figures also count its
// bytes. The scripts in test/ measure the loads that are too large to run here.

import coalesced { CountedHeap, Ref, Task }
import runtime
import /test/checks { fits_in }
import ./loads { Batch, run_batch, set_roots }

// The limit for a load whose bytes are counted.
const ample = 1 << 30

// How many bytes such a load has now. That includes what its lists have only reserved. A heap is
// dropped after its last use, so use it again after this.
fn used() -> Int {
  ample - (runtime.read(:memory_left) else panic("the load has a limit"))
}

// What settling may need for itself, and keep, whatever the heap holds.
const fixed_room = 100 << 10

// Objects and their values

// A large thing takes about 8 KB. A small one is never let go of, so it keeps whatever it inherits.
type Step =
  | start_large_task
  | end_large_task
  | start_small_task
  | make_wide_object
  | make_large_value
  | drop_large_object
  | make_small_object(Bool)
  | settle

const large_size = 2048

// Never has more than one large task, and one large object that's held and one that's new.
type Load {
  heap: CountedHeap<List<u32>>,
  keeper: Task,  // Its first root holds the large object, and its second a list of the small ones.
  large_task: Task? = none,
  has_new_large_object: Bool = false,
}

fn Load.take_step(edit self, step: Step) {
  match step {
    :start_large_task => if @large_task is none { @large_task = @start_task(large_size) }
    :end_large_task => if @large_task.take() is some(task) { @heap.end_task(task) }
    :start_small_task => _ = @start_task(1)
    :make_wide_object => @make_large_object(0, large_size)
    :make_large_value => @make_large_object(large_size, 1)
    :drop_large_object => @heap.set_root(@keeper, 0, none)
    :make_small_object(is_wide) => {
      object = @heap.allocate([], if is_wide { 17 } else { 1 })
      @heap.write(@keeper, object, 0, @heap.root(@keeper, 1))
      @heap.set_root(@keeper, 1, object)

      // This logs the large object, if it's old.
      if @heap.root(@keeper, 0) is some(large) { @heap.write(@keeper, large, 0, object) }
    }
    :settle => {
      _ = @heap.settle()
      @has_new_large_object = false
    }
  }
}

fn Load.start_task(edit self, root_count: Size) -> Task {
  task = @heap.start_task(root_count)
  @heap.set_root(task, 0, @heap.allocate([], 0))
  task
}

fn Load.make_large_object(edit self, value_size: Size, field_count: Size) {
  if replace(edit @has_new_large_object, true) { return }
  @heap.set_root(@keeper, 0, @heap.allocate(List.filled(value_size, 0), field_count))
}

// The limit has room for every small thing, but not for one large thing in each round.
test "memory follows what's in use, whichever calls are repeated" (round: [Step; 8]) {
  expect fits_in(512 << 10, () => {
    var heap = CountedHeap<List<u32>>.new()
    keeper = heap.start_task(2)
    var load = Load { heap, keeper }
    for _ in 0..80 {
      for step in round { load.take_step(step) }
      load.take_step(:settle)
    }
  })
}

// The last round needs the most. Its objects take 2 MB, and all the rounds' sizes would take 8.
test "rounds of growing objects need no more memory than rounds of the largest" {
  is_growing = each(false, true)
  expect fits_in(5 << 20, () => {
    var heap = CountedHeap<Int>.new()
    task = heap.start_task(64)
    for round in 1..=64 {
      objects = List.filled_by(7000, _ => heap.allocate(round, if is_growing { round } else { 64 }))
      heap.set_root(task, round - 1, objects[3500])
      _ = heap.settle()
    }

    expect heap.totals.freed == 64 * 6999
  })
}

// The objects of a round take about 200 KB with their values. One of them is kept, and the rest die
// new or old.
test "memory follows what's in use, whichever sizes follow each other" (rounds: [(u8, Bool); 16]) {
  expect fits_in(1280 << 10, () => {
    var heap = CountedHeap<Int>.new()
    task = heap.start_task(rounds.size + 1)
    for round, (choice, dies_old) in rounds {
      size = if choice % 24 <= 16 { 1 + Int(choice % 24) } else { 32 << (choice % 24 - 17) }
      var last: Ref? = none
      for _ in 0..50_000 / (size + 4) {
        object = heap.allocate(round, size)
        heap.write(task, object, 0, last)
        last = object
      }

      heap.set_root(task, round + 1, heap.allocate(round, size))
      if dies_old {
        heap.set_root(task, 0, last)
        _ = heap.settle()
        heap.set_root(task, 0, none)
      }

      _ = heap.settle()
    }
  })
}

type Death = new | old | collected

// Makes objects, and ends periods until they've all been freed. Returns the most memory in use.
fn churn<T: Owned + Copy>(
  edit heap: CountedHeap<T>,
  value: T,
  count: Size,
  field_count: Size,
  death: Death,
) -> Int {
  task = heap.start_task(count)
  for index in 0..count {
    object = heap.allocate(value, field_count)
    if death is not :new { heap.set_root(task, index, object) }
    if death is :collected and field_count > 0 { heap.write(task, object, 0, object) }
  }

  _ = heap.settle()
  most = used()
  heap.end_task(task)
  _ = if death is :collected { heap.collect() } else { heap.settle() }
  most
}

// The living object has 2 MB of fields, and its list has reserved enough for all the rest.
fn check_idle_room<T: Owned + Copy>(value: T, value_size: Size, rounds: [(u8, Death)]) {
  expect fits_in(ample, () => {
    var heap = CountedHeap<T>.new()
    living = 2 << 20
    heap.set_root(heap.start_task(1), 0, heap.allocate(value, living / 4))
    _ = churn(edit heap, value, 1, 1, :new)
    at_first = used()
    count = 256
    for (choice, death) in rounds {
      size = Int(choice % 20)
      needed = count * (value_size + 1 + 4 + 4 * size)
      expect churn(edit heap, value, count, size, death) - at_first <= needed + living / 4
    }

    expect heap.object_count() == 1
  })
}

test "idle room is at most a quarter of what's in use, with values" (rounds: [(u8, Death); 20]) {
  check_idle_room([u8(0); 256], 256, rounds)
  check_idle_room([u8(0); 1024], 1024, rounds)
}

// Roots

// Only one large task runs at a time, and its roots take 40 KB.
test "a small task doesn't keep the memory of a large one whose place it takes" {
  is_settled_while_running = each(true, false)
  expect fits_in(1 << 20, () => {
    var heap = CountedHeap<Int>.new()
    for _ in 0..200 {
      large = heap.start_task(10_000)
      heap.set_root(large, 0, heap.allocate(0, 0))
      if is_settled_while_running { _ = heap.settle() }
      heap.end_task(large)
      _ = heap.start_task(1)
      _ = heap.settle()
    }

    expect heap.totals.freed == 200
  })
}

const most_roots = 100_000

// A number picks among the tasks, or says how many roots. Each step sets every root or every other.
type TaskStep = start(u8) | set(u8, Bool) | clear(u8) | end(u8) | settle | collect

test "only running tasks' roots take memory after a period, at 8 bytes each" (
  steps: [TaskStep; 10],
) {
  expect fits_in(ample, () => {
    var heap = CountedHeap<Int>.new(), running = List<(Task, Size)>()
    at_first = used()
    for step in steps {
      match step {
        :start(size) => {
          root_count = most_roots >> (size % 4)
          running.push((heap.start_task(root_count), root_count))
          set_roots(edit heap, running[running.size - 1], heap.allocate(0, 0), 1)
        }
        :set(pick, is_all) if not running.is_empty() => {
          spacing = if is_all { 1 } else { 2 }
          set_roots(edit heap, running[pick % running.size], heap.allocate(0, 0), spacing)
        }
        :clear(pick) if not running.is_empty() => {
          set_roots(edit heap, running[pick % running.size], none, 1)
        }
        :end(pick) if not running.is_empty() => heap.end_task(running.remove(pick % running.size).0)
        else => {
          _ = if step is :collect { heap.collect() } else { heap.settle() }
          expect used() - at_first <= fixed_room + 8 * running.sum(task => task.1)
        }
      }
    }

    for (task, _) in running { heap.end_task(task) }
    _ = heap.settle()
    expect used() - at_first <= fixed_room and heap.object_count() == 0
  })
}

// Settling and collecting

// Ends the period with only this much memory to spare.
fn end_period_within(room: Int, edit heap: CountedHeap<Int>, collects: Bool) {
  var ballast = List<u8>()
  ballast.reserve_exact(ample - used() - room)
  _ = if collects { heap.collect() } else { heap.settle() }
  expect ballast.is_empty()
}

// Where all of an object's fields point.
type Links = nowhere | itself | first | next | each_in_turn

data Shape { width: u8, links: Links, is_rooted: Bool }

// The objects have 2^17 fields in all, so a copy of those would take 512 KB.
test "only logged fields are ever copied" (shape: Shape, collects: Bool) {
  expect fits_in(ample, () => {
    var heap = CountedHeap<Int>.new()
    count = 1 << (shape.width % 11)
    field_count = (1 << 17) / count
    task = heap.start_task(count)
    objects = List.filled_by(count, number => heap.allocate(number, field_count))
    for at, object in objects {
      if shape.is_rooted { heap.set_root(task, at, object) }
      for field in 0..field_count {
        heap.write(task, object, field, match shape.links {
          :nowhere => none
          :itself => object
          :first => objects[0]
          :next => objects.get(at + 1)
          :each_in_turn => objects[field % count]
        })
      }
    }

    room = fixed_room + 64 * count
    end_period_within(room, edit heap, collects)
    heap.end_task(task)
    end_period_within(room, edit heap, collects)
    expect heap.totals.objects_logged == 0
  })
}

// Every object is a new cycle, or a link in one ring that the search has to follow to its end.
test "a period that logs nothing keeps no memory for the objects that it handled" {
  expect fits_in(ample, () => {
    (is_ring, is_rooted) = (each(false, true), each(false, true))
    count = 50_000
    var heap = CountedHeap<Int>.new()
    _ = churn(edit heap, 0, count, 1, :new)
    at_first = used()
    task = heap.start_task(count)
    objects = List.filled_by(count, number => heap.allocate(number, 1))
    for at, object in objects {
      if is_rooted { heap.set_root(task, at, object) }
      heap.write(task, object, 0, if is_ring { objects[(at + 1) % count] } else { object })
    }

    _ = heap.settle()
    heap.end_task(task)
    expect heap.collect().collected == count
    expect used() - at_first <= fixed_room and heap.object_count() == 0
  })
}

// Emptying

// Each kind of batch takes over 1 MB, in few objects, so the limit has room for just a few of them.
test "an emptied heap keeps nothing for its tasks, rooms, values or log" {
  kind = each("tasks", "roots", "rooms", "values", "log")
  expect fits_in(8 << 20, () => {
    var heaps = List.filled_by(32, _ => CountedHeap<List<u32>>.new())
    for edit heap in heaps {
      for _ in 0..if kind == "tasks" { 15_000 } else { 0 } { _ = heap.start_task(0) }
      task = heap.start_task(if kind == "roots" { 300_000 } else { 1 })
      value = List.filled(if kind == "values" { 300_000 } else { 0 }, u32(0))
      object = heap.allocate(value, if kind == "rooms" or kind == "log" { 1 << 18 } else { 1 })
      heap.set_root(task, 0, object)
      _ = heap.settle()
      if kind == "log" { heap.write(task, object, 0, object) }
      expect heap.empty() == 1
    }
  })
}

test "an emptied heap keeps no more than its tags" (batch: Batch) {
  expect fits_in(ample, () => {
    var heap = CountedHeap<Int>.new()
    at_first = used()
    run_batch(edit heap, batch, scale: 100)
    places = 100 * (1 + Int(batch.object_count)) + 2 * 64
    expect used() - at_first <= 4 * places + 100 and heap.object_count() == 0
  })
}
