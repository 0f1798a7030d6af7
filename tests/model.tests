import coalesced { CountedHeap, Refusal }
import random
import ./pair { Pair }

// A number picks among the tasks, objects or fields that there are at the time.
type Step =
  | allocate(u8)
  | write(u8, u8, u8, u8?)
  | set_root(u8, u8, u8?)
  | replace_task(u8)
  | replace_two_tasks(u8, u8, u8)
  | settle
  | collect
  | empty

const field_counts = [2, 1, 0, 3, 2, 1, 17, 20]

fn pick(items: [Int], number: u8?) -> Int? {
  if items.is_empty() { none } else { items[items.size - 1 - Int(try number) % items.size] }
}

// Takes the steps on a new pair of heaps, and calls `after_step` after each, and while an ended
// task's place is free.
fn run(heap_number: u8, steps: [Step], after_step: fn(edit Pair) fails Refusal) -> Pair {
  var pair = Pair { heap: CountedHeap<Int>.new(heap_number) }
  var running = List.filled_by(3, _ => pair.start_task())
  for step in steps {
    alive = pair.alive()
    match step {
      :allocate(size) => _ = pair.allocate(field_counts[size % 8])
      :write(task, holder, field, target) => {
        object = pick(alive, holder) else continue
        size = pair.plain.objects[object].fields.size
        if size > 0 {
          pair.write(running[task % 3], object, Int(field) % size, pick(alive, target))
        }
      }
      :set_root(task, index, target) => {
        size = pair.plain.roots[running[task % 3]].size
        if size > 0 {
          pair.set_root(running[task % 3], Int(index) % size, pick(alive, target))
        }
      }
      :replace_task(task) => {
        pair.end_task(running[task % 3])
        after_step(edit pair)
        running[task % 3] = pair.start_task()
      }
      :replace_two_tasks(task, first_roots, second_roots) => {
        (first, second) = (task % 3, (task % 3 + 1) % 3)
        pair.end_task(running[first])
        pair.end_task(running[second])
        after_step(edit pair)
        running[first] = pair.start_task(first_roots % 5)
        running[second] = pair.start_task(second_roots % 5)
      }
      :settle => pair.settle()
      :collect => pair.collect()
      :empty => {
        pair.empty()
        running = List.filled_by(3, _ => pair.start_task())
      }
    }

    after_step(edit pair)
    pair.check_figures()
  }

  pair.settle()
  for task in running { pair.end_task(task) }
  pair.settle()
  pair.collect()
  expect pair.heap.object_count() == 0
  pair
}

test "it agrees with counting every write" (steps: List<Step>) {
  _ = run(0, steps, (edit _) => {})
}

// Generated lists are short, so this makes long runs with dense graphs. `reach` sets how far back
// among the objects a step looks, and `period` how many steps a period has on average. In half of
// the runs, some periods end with a collection.
fn long_run(edit rng: random.Rng) -> List<Step> {
  reach = rng.between(2, 40)
  period = rng.between(3, 80)
  collects = rng.chance(0.5)
  List.filled_by(300, _ => {
    task = u8(rng.below(3))
    target: u8? = if rng.chance(0.25) { none } else { u8(rng.below(reach)) }
    if rng.below(period) == 0 {
      return if collects and rng.chance(0.4) { Step.collect } else { Step.settle }
    }

    match rng.below(20) {
      0..=4 => Step.allocate(u8(rng.below(8)))
      5..=15 => Step.write(task, u8(rng.below(reach)), u8(rng.below(20)), target)
      16..=18 => Step.set_root(task, u8(rng.below(4)), target)
      _ if rng.chance(0.5) => Step.replace_task(task)
      else => Step.replace_two_tasks(task, u8(rng.below(5)), u8(rng.below(5)))
    }
  })
}

test "it agrees with counting every write over long runs" (seed: u64) {
  var rng = random.new(seed)
  _ = run(0, long_run(edit rng), (edit _) => {})
}

test "each batch goes as in a new heap, wherever the one before it was cut off" (seed: u64) {
  var rng = random.new(seed), steps = long_run(edit rng)
  number = u8(rng.below(256))
  other = run(number ^ 1, steps[..100], (edit _) => {})
  for _ in 0..4 { steps.insert(rng.below(steps.size), :empty) }
  _ = run(number, steps, (edit pair) => pair.mix_in_names_of(other, edit rng))
}

// Each batch takes over the pages of earlier ones that had other sizes, and pools them in its turn.
test "batches of many pages go as in a new heap" (seed: u64) {
  var rng = random.new(seed), pair = Pair {}
  for _ in 0..3 {
    task = pair.start_task(1)
    for _ in 0..rng.below(4) {
      size = 1 + rng.below(24)
      for _ in 0..rng.below(150) {
        object = pair.allocate(size)
        pair.write(task, object, size - 1, pair.plain.roots[task][0])
        if rng.chance(0.9) { pair.set_root(task, 0, object) }
      }

      if rng.chance(0.3) { pair.set_root(task, 0, none) }
      if rng.chance(0.7) { pair.end_period(collects: rng.chance(0.3)) }
    }

    pair.empty()
  }
}

test "it finds the same cycles as the plain heap after every step" (seed: u64) {
  var rng = random.new(seed)
  _ = run(u8(rng.below(256)), long_run(edit rng), (edit pair) => pair.check_cycles())
}

// With few fields and roots, and links that mostly stay close, there are many groups, and they lie
// in many pages among reachable objects.
test "it finds and collects the same cycles as the plain heap when there are many" (seed: u64) {
  var rng = random.new(seed), pair = Pair {}
  task = pair.start_task(4)
  for _ in 0..3 {
    for _ in 0..rng.below(300) { _ = pair.allocate(field_counts[rng.below(8)]) }
    alive = pair.alive()
    for at, holder in alive {
      field_count = pair.plain.objects[holder].fields.size
      for _ in 0..min(field_count, 2) {
        target =
          alive.get(if rng.chance(0.03) { rng.below(alive.size) } else { at + 3 - rng.below(7) })
        pair.write(task, holder, rng.below(field_count), target)
      }
    }

    for index in 0..4 {
      pair.set_root(task, index, alive.get(rng.below(alive.size + 1)))
    }

    pair.end_period(collects: rng.chance(0.5))
  }
}

test "the names of a heap with the same number are refused, or act as this one's own" (seed: u64) {
  var rng = random.new(seed)
  number = u8(rng.below(256))
  other = run(number, long_run(edit rng), (edit _) => {})
  _ = run(number, long_run(edit rng), (edit pair) => {
    task = other.tasks[rng.below(other.tasks.size)]
    object = other.refs[rng.below(other.refs.size)]
    pair.use_strangers(task, object, other.refs[rng.below(other.refs.size)])
  })
}

// Twins take the same steps, so nothing but their numbers tells their names apart.
test "a heap with another number has its names refused, in the arguments' order" (seed: u64) {
  var rng = random.new(seed)
  number = u8(rng.below(256))
  difference = if rng.chance(0.5) { 1 << rng.below(8) } else { 1 + rng.below(255) }
  steps = long_run(edit rng)
  are_twins = rng.chance(0.5)
  other =
    run(number ^ u8(difference), if are_twins { steps } else { long_run(edit rng) }, (edit _) => {})
  _ = run(number, steps, (edit pair) => pair.mix_in_names_of(other, edit rng))
}

// The runs above seldom fill a page or push a count past what a tag holds. Here a few hundred
// objects of two sizes refer to each other, and most often to the oldest one.
test "it agrees with counting every write on a crowded heap" (seed: u64) {
  var rng = random.new(seed), pair = Pair {}
  collects = each(false, true)
  task = pair.start_task()
  sizes = [1 + rng.below(20), 1 + rng.below(9)]
  pair.set_root(task, 0, pair.allocate(100))
  for _ in 0..4 {
    for _ in 0..rng.below(200) { _ = pair.allocate(sizes[rng.below(2)]) }
    alive = pair.alive()
    for _ in 0..rng.below(600) {
      holder = if rng.chance(0.2) { 0 } else { alive[rng.below(alive.size)] }
      target: Int? = if rng.chance(0.4) { 0 } else { alive.get(rng.below(alive.size + 20)) }
      pair.write(task, holder, rng.below(pair.plain.objects[holder].fields.size), target)
    }

    pair.end_period(collects and rng.chance(0.6))
  }
}

// Each burst has its own size, so room is pooled in the middle of periods, while some objects are
// logged and others are new. The survivors are held by older objects, whose words have to move.
test "it agrees with counting every write while the sizes keep changing" (seed: u64) {
  var rng = random.new(seed), pair = Pair {}
  collects = each(false, true)
  task = pair.start_task(4)
  for _ in 0..12 {
    size = if rng.chance(0.6) { rng.below(17) } else { 17 + rng.below(60) }
    for _ in 0..rng.below(100) { _ = pair.allocate(size) }
    alive = pair.alive()
    for _ in 0..min(alive.size, 10) {
      (holder, target) = (alive[rng.below(min(alive.size, 10))], alive[rng.below(alive.size)])
      field_count = pair.plain.objects[holder].fields.size
      if field_count > 0 and rng.chance(0.8) {
        pair.write(task, holder, rng.below(field_count), target)
      } else {
        pair.set_root(task, rng.below(4), target)
      }
    }

    if rng.chance(0.6) { pair.end_period(collects and rng.chance(0.5)) }
  }

  pair.settle()
}

// Three objects with two fields each make 4^6 graphs. Each is built in one period, and then shifted
// by one field in the next.
test "it agrees with counting every write on every graph of three objects" {
  is_rooted = each(false, true)
  collects = each(false, true)
  for graph in 0..4096 {
    var pair = Pair {}
    task = pair.start_task()
    for _ in 0..3 { _ = pair.allocate(2) }
    if is_rooted { pair.set_root(task, 0, 0) }
    for shift in 0..2 {
      alive = pair.alive()
      for link in 0..6 {
        target = (graph >> (2 * ((link + shift) % 6))) & 3
        if alive.has(link / 2) {
          pair.write(task, link / 2, link % 2, if alive.has(target) { target } else { none })
        }
      }

      pair.end_period(collects)
    }
  }
}

// Settling reads at most 8,192 fields in a chunk. These objects fill one, or need two or three.
test "it agrees with counting every write when an object has more fields than a chunk" {
  var rng = random.new(1), pair = Pair {}
  size = each(8191, 8192, 8193, 16_385)
  collects = each(false, true)
  task = pair.start_task()
  for _ in 0..2 {
    // Each object only refers to later ones, so the first one takes them all with it.
    objects = List.filled_by(40, at => pair.allocate(if at % 14 == 0 { size } else { at % 3 }))
    for at, holder in objects {
      field_count = pair.plain.objects[holder].fields.size
      for field in 0..field_count {
        if field % 8192 is 0 | 8191 or field == field_count - 1 or rng.chance(0.05) {
          pair.write(task, holder, field, objects.get(at + 1 + rng.below(40 - at)))
        }
      }
    }

    pair.set_root(task, 0, objects[0])
    pair.end_period(collects)
  }

  pair.end_task(task)
  pair.end_period(collects)
  expect pair.alive().is_empty()
}

// Settling takes 1,024 objects at a time. Here more than that survive, are logged and die at once.
test "it agrees with counting every write when a settling takes several chunks" {
  var rng = random.new(1), pair = Pair {}
  task = pair.start_task()
  size = 1100
  top = pair.allocate(size)
  pair.set_root(task, 0, top)
  for field in 0..size { pair.write(task, top, field, pair.allocate(1 + field % 10)) }
  for _ in 0..2 {
    for holder in 1..=size {
      field = rng.below(pair.plain.objects[holder].fields.size)
      pair.write(task, holder, field, pair.allocate(0))
    }

    pair.settle()
  }

  pair.end_task(task)
  pair.settle()
  expect pair.alive().is_empty()
}
