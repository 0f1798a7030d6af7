// Times a mixed load: 8 tasks swap references, build short-lived lists and trees, and replace old
// objects, on a heap of a million. The statistics go to standard output and the times to standard
// error, so that two builds can be compared.
//
// With `sparse`, the heap is a tree, so most fields are empty. With `varied`, the short-lived
// objects have 2 to 8 fields, and not just the ones that they need.

import coalesced { CountedHeap, Ref, Task }
import random

const task_count = 8
const root_count = 16
const object_count = 1_000_000
const busy_count = 10_000
const shared_count = 200_000
const steps_per_period = 100_000
const periods = 200

// This root holds what its task built last. The others take part in the swaps.
const scratch_root = 0

// An object's value is its position in `objects`.
type World { heap: CountedHeap<Int>, tasks: List<Task>, objects: List<Ref>, rng: random.Rng }

type Place = root(Int) | field(Ref, Int)

// Each object is held by a root or by one field of an earlier object. Unless the heap is to be
// sparse, the fields that are left over refer to the shared objects.
fn World.new(is_sparse: Bool) -> World {
  var heap = CountedHeap<Int>.new(), rng = random.new(1)
  tasks = List.filled_by(task_count, _ => heap.start_task(root_count))
  var objects = List.filled_by(object_count, number => heap.allocate(number, rng.below(9)))
  var held = 0
  for task in tasks {
    for index in 1..root_count {
      heap.set_root(task, index, objects[held])
      held += 1
    }
  }

  for number, object in objects {
    for field in 0..(heap.field_count(object) else 0) {
      if held < object_count and (held < number + 100 or rng.below(4) == 0) {
        heap.write(tasks[0], object, field, objects[held])
        held += 1
      } else if not is_sparse {
        heap.write(tasks[0], object, field, objects[object_count - 1 - rng.below(shared_count)])
      }
    }
  }

  // The busy objects are the first in the list, so this spreads them over the heap.
  rng.shuffle(edit objects)
  for number, object in objects {
    if edit heap.value(object) is some(value) { value = number }
  }

  _ = heap.settle()
  World { heap, tasks, objects, rng }
}

// Picks one of the task's roots, or a field of one of the first `among` objects.
inline fn World.pick_place(edit self, among: Int) -> Place {
  object = @objects[@rng.below(among)]
  field_count = @heap.field_count(object) else panic("every listed object is held")
  if field_count == 0 { return :root(1 + @rng.below(root_count - 1)) }
  :field(object, @rng.below(field_count))
}

inline fn World.get(self, task: Task, place: Place) -> Ref? {
  match place {
    :root(index) => @heap.root(task, index)
    :field(object, field) => @heap.read(object, field)
  }
}

inline fn World.set(edit self, task: Task, place: Place, target: Ref?) {
  match place {
    :root(index) => @heap.set_root(task, index, target)
    :field(object, field) => @heap.write(task, object, field, target)
  }
}

fn World.swap_references(edit self, task: Task, among: Int) {
  (first, second) = (@pick_place(among), @pick_place(among))
  (from_first, from_second) = (@get(task, first), @get(task, second))
  @set(task, first, from_second)
  @set(task, second, from_first)
}

// Builds a list from its end.
fn World.build_list(edit self, task: Task, size: Int, is_varied: Bool) {
  var head: Ref? = none
  for _ in 0..size {
    node = @heap.allocate(-1, if is_varied { 2 + @rng.below(7) } else { 1 })
    @heap.write(task, node, 0, head)
    head = node
  }

  @heap.set_root(task, scratch_root, head)
}

// Builds a binary tree from its top.
fn World.build_tree(edit self, task: Task, size: Int, is_varied: Bool) {
  var nodes = [@heap.allocate(-1, 2); 10]
  for at in 1..size {
    nodes[at] = @heap.allocate(-1, if is_varied { 2 + @rng.below(7) } else { 2 })
    @heap.write(task, nodes[(at - 1) / 2], (at - 1) % 2, nodes[at])
  }

  @heap.set_root(task, scratch_root, nodes[0])
}

// Looks for a field whose target has no other holder, and puts a copy of the target in its place.
fn World.replace_object(edit self, task: Task) {
  loop {
    holder = @objects[@rng.below(object_count)]
    for field in 0..(@heap.field_count(holder) else 0) {
      if @heap.read(holder, field) is some(target) and @heap.count(target) == 1 {
        return @replace_target(task, holder, field, target)
      }
    }
  }
}

fn World.replace_target(edit self, task: Task, holder: Ref, field: Int, target: Ref) {
  number = @heap.value(target) else panic("a field's target is alive")
  field_count = @heap.field_count(target) else 0
  heir = @heap.allocate(number, field_count)
  @heap.write(task, holder, field, heir)
  for index in 0..field_count { @heap.write(task, heir, index, @heap.read(target, index)) }
  @objects[number] = heir
}

fn World.step(edit self, task: Task, is_varied: Bool) {
  roll = @rng.below(200)
  match roll {
    0..=139 => @swap_references(task, if roll < 126 { busy_count } else { object_count })
    140..=164 => @build_list(task, 3 + @rng.below(8), is_varied)
    165..=189 => @build_tree(task, 3 + @rng.below(8), is_varied)
    else => @replace_object(task)
  }
}

fn main() {
  is_varied = Env.args().any(arg => arg == "varied")
  start = Clock.monotonic()
  var world = World.new(Env.args().any(arg => arg == "sparse"))
  built = Clock.monotonic()
  var settling = 0s
  for _ in 0..periods {
    for number in 0..steps_per_period { world.step(world.tasks[number % task_count], is_varied) }
    stepped = Clock.monotonic()
    _ = world.heap.settle()
    settling += Clock.monotonic() - stepped
  }

  stepping = Clock.monotonic() - built - settling
  Log.line("building {(built - start).ms()} ms, steps {stepping.ms()}, settling {settling.ms()}")
  totals = world.heap.totals
  Console.print("{totals}\n{totals.allocated - totals.freed} objects are alive")
}
