// Measures the whole program's memory, as the system reports it. The script runs itself again for
// each load, so that each has a process of its own.

import coalesced { CountedHeap, Stats }
import exec
import io
import ./checks { check }

const status_file = "/proc/self/status"

fn check_stats(stats: Stats, expected: Str) {
  check("{stats}" == expected, "\"{stats}\" is \"{expected}\"")
}

// Reads one of the system's figures for this process.
fn megabytes(name: Str) -> Int {
  status = io.read_text(status_file)
  line = status.lines().first_where(line => line.starts_with(name)) else panic("it's reported")
  (line.words().get(1)?.to_int() else panic("it's in kilobytes")) / 1024
}

type Load =
  | same_sizes
  | changing_sizes
  | values_then_fields
  | wide_objects
  | wide_objects_one_by_one
  | wide_objects_collected
  | one_wide_object
  | huge_task
  | replaced_roots
  | one_heap_of_roots
  | eight_heaps_of_roots

fn Load.run(self) {
  match self {
    :same_sizes => churn_beside_wide_objects(_ => 16)
    :changing_sizes => churn_beside_wide_objects(round => round)
    :values_then_fields => follow_values_with_fields()
    :wide_objects => root_wide_objects(is_one_by_one: false, collects: false)
    :wide_objects_one_by_one => root_wide_objects(is_one_by_one: true, collects: false)
    :wide_objects_collected => root_wide_objects(is_one_by_one: false, collects: true)
    :one_wide_object => root_one_wide_object()
    :huge_task => run_huge_task()
    :replaced_roots => replace_every_root()
    :one_heap_of_roots => run_tasks_in_heaps(heap_count: 1)
    :eight_heaps_of_roots => run_tasks_in_heaps(heap_count: 8)
  }
}

// In megabytes.
fn Load.peak(self) -> Int {
  printed = exec.output("/proc/self/exe {exec.any_argument(@name)}")
  Console.print("{@name}: {printed.trim()} MB")
  printed.trim().to_int() else panic("a load prints its peak")
}

type Kilobyte = [u8; 1024]

fn numbered(number: Size) -> Kilobyte {
  var value = [u8(number % 256); 1024]
  value[0] = u8(number / 256)
  value
}

fn churn_beside_wide_objects(size_in: fn(Size) -> Size) {
  var heap = CountedHeap<Kilobyte>.new()
  task = heap.start_task(1024)
  for index in 0..1024 {
    heap.set_root(task, index, heap.allocate(numbered(index), 65_536))
    _ = heap.settle()
  }

  for round in 0..=16 {
    for _ in 0..100_000 { _ = heap.allocate(numbered(9999), size_in(round)) }
    _ = heap.settle()
  }

  check_stats(
    heap.totals,
    "1024 writes, 0 logged, 1701024 allocated, 1700000 freed (1700000 uncounted), "
      + "0 of 1024 count changes avoided",
  )
  for index in 0..1024 {
    wide = heap.root(task, index) else panic("expected that the root is set")
    check(heap.value(wide) == numbered(index), "a wide object keeps its value")
  }
}

// Each period takes 128 MB, in values or in fields.
fn follow_values_with_fields() {
  var heap = CountedHeap<Kilobyte>.new()
  for (count, field_count) in [(1 << 17, 0), (1, 1 << 25)] {
    for _ in 0..count { _ = heap.allocate(numbered(0), field_count) }
    check(heap.settle().freed == count, "a period keeps nothing")
  }
}

fn root_wide_objects(is_one_by_one: Bool, collects: Bool) {
  var heap = CountedHeap<Int>.new()
  task = heap.start_task(1024)
  for index in 0..1024 {
    heap.set_root(task, index, heap.allocate(index, 65_536))
    if is_one_by_one or index == 1023 {
      _ = if collects { heap.collect() } else { heap.settle() }
    }
  }

  check_stats(
    heap.totals,
    "1024 writes, 0 logged, 1024 allocated, 0 freed (0 uncounted), 0 of 1024 count changes avoided",
  )
  heap.end_task(task)
  check_stats(
    if collects { heap.collect() } else { heap.settle() },
    "0 writes, 0 logged, 0 allocated, 1024 freed (0 uncounted), 0 of 1024 count changes avoided",
  )
}

fn root_one_wide_object() {
  var heap = CountedHeap<Int>.new()
  task = heap.start_task(1)
  (hub, wide) = (heap.allocate(0, 0), heap.allocate(1, 1 << 26))
  for field in 0..1 << 26 { heap.write(task, wide, field, hub) }
  heap.set_root(task, 0, wide)
  check_stats(
    heap.settle(),
    "67108865 writes, 0 logged, 2 allocated, 0 freed (0 uncounted), "
      + "0 of 67108865 count changes avoided",
  )
  check(heap.count(hub) == 67_108_864, "each field is counted")
  heap.end_task(task)
  check_stats(
    heap.settle(),
    "0 writes, 0 logged, 0 allocated, 2 freed (0 uncounted), 0 of 67108865 count changes avoided",
  )
}

// Sets all of a new task's roots, and then ends it.
fn run_task(edit heap: CountedHeap<Int>, root_count: Size) {
  task = heap.start_task(root_count)
  object = heap.allocate(0, 0)
  for index in 0..root_count { heap.set_root(task, index, object) }
  _ = heap.settle()
  check(heap.count(object) == root_count, "each root is counted")
  heap.end_task(task)
  check_stats(
    heap.settle(),
    "0 writes, 0 logged, 0 allocated, 1 freed (0 uncounted), "
      + "0 of {root_count} count changes avoided",
  )
}

fn run_huge_task() {
  var heap = CountedHeap<Int>.new()
  run_task(edit heap, 50_000_000)
  check(megabytes("VmRSS:") < 20, "the roots' memory is given back")
  check(heap.collect().freed == 0, "the heap is still in use")
}

fn run_tasks_in_heaps(heap_count: Size) {
  var heaps = List.filled_by(heap_count, _ => CountedHeap<Int>.new())
  for edit heap in heaps { run_task(edit heap, 10_000_000) }
  for edit heap in heaps { check(heap.collect().freed == 0, "the heap is still in use") }
}

fn replace_every_root() {
  var heap = CountedHeap<Int>.new()
  task = heap.start_task(50_000_000)
  for round in 0..3 {
    object = heap.allocate(round, 0)
    for index in 0..50_000_000 { heap.set_root(task, index, object) }
    _ = if round == 2 { heap.collect() } else { heap.settle() }
    check(heap.object_count() == 1, "the roots let go of the last object")
  }
}

fn main() {
  if not io.exists(status_file) {
    return io.save("{Env.get("SKIP_FILE") else panic("it's set")}", "this system has no /proc")
  }

  if Env.args() is [name] {
    (Load.from_name("{name}") else panic("it names a load")).run()
    return Console.print("{megabytes("VmHWM:")}")
  }

  check(Load.changing_sizes.peak() <= 2 * Load.same_sizes.peak(), "freed values serve any size")
  check(Load.values_then_fields.peak() < 160, "freed values serve later fields")
  for load in [
    Load.wide_objects,
    :wide_objects_one_by_one,
    :wide_objects_collected,
    :one_wide_object,
  ] {
    check(load.peak() < 320, "settling makes no copy of 256 MB of fields")
  }

  check(Load.huge_task.peak() < 8 * 50_000_000 / (1 << 20) + 20, "a root takes 8 bytes")
  check(Load.replaced_roots.peak() < 12 * 50_000_000 / (1 << 20) + 20, "letting go takes 4 more")
  check(2 * Load.eight_heaps_of_roots.peak() <= 3 * Load.one_heap_of_roots.peak(), "heaps reuse it")
}
