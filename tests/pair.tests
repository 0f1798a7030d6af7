// Makes each call on both the real heap and the plain one, and compares them as each period ends.

import coalesced { CountedHeap, Ref, Refusal, Stats, Task, TaskStats }
import random
import ./plain { PlainHeap }

// Objects and tasks go by the plain heap's numbers, and an object's value is its number.
pub data Pair {
  heap: CountedHeap<Int> = CountedHeap<Int>.new(),
  plain: PlainHeap = PlainHeap {},
  refs: List<Ref> = [],
  tasks: List<Task> = [],
  running: List<Int> = [],

  // What the statistics are checked against.
  at_start: PlainHeap = PlainHeap {},  // The plain heap as it was when this period began.
  changed: Set<Int> = Set(),           // The older objects that have changed in this period.
  shares: List<TaskStats> = [],
  freed_uncounted: Int = 0,
  collected: Int = 0,
  increases: Int = 0,

  // A task takes the place of the last one to end whose place is free, as NOTES.md says. This has
  // the first task that each one's place had.
  places: List<Int> = [],
  free_places: List<Int> = [],

  // The names from before the heap was last emptied.
  earlier_refs: Set<Ref> = Set(),
  earlier_tasks: Set<Task> = Set(),
}

pub fn Pair.start_task(edit self, root_count: Size = 2) -> Int {
  @places.push(@free_places.pop() else @tasks.size)
  @running.push(@tasks.size)
  @tasks.push(@heap.start_task(root_count))
  @shares.push(TaskStats {})
  @plain.start_task(root_count)
}

pub fn Pair.end_task(edit self, task: Int) {
  expect @heap.task_stats(@tasks[task]) == @shares[task]
  @heap.end_task(@tasks[task])
  @plain.end_task(task)
  @running.retain(id => id != task)
  @free_places.push(@places[task])
}

pub fn Pair.allocate(edit self, field_count: Size) -> Int {
  id = @plain.allocate(field_count)
  @refs.push(@heap.allocate(id, field_count))
  id
}

pub fn Pair.set_root(edit self, task: Int, index: Int, target: Int?) {
  @heap.set_root(@tasks[task], index, @ref_of(target))
  @plain.set_root(task, index, target)
  @shares[task].writes += 1
  expect @heap.root(@tasks[task], index) == @ref_of(target)
}

pub fn Pair.write(edit self, task: Int, object: Int, field: Int, target: Int?) {
  is_change = @plain.objects[object].fields[field] != target
  if is_change and object < @at_start.objects.size and not @changed.has(object) {
    @changed.add(object)
    @shares[task].objects_logged += 1
  }

  @shares[task].writes += 1
  @heap.write(@tasks[task], @refs[object], field, @ref_of(target))
  @plain.write(object, field, target)
  expect @heap.read(@refs[object], field) == @ref_of(target)
}

// Makes calls with a Task and Refs from a heap with the same number. One that names a running task
// or a live object here has to act as that one does. Any other has to be refused, and change
// nothing.
pub fn Pair.use_strangers(edit self, task: Task, object: Ref, target: Ref) {
  own_task = @running.first_where(id => @tasks[id] == task)
  alive = @alive()
  own_object = alive.first_where(id => @refs[id] == object)
  own_target = alive.first_where(id => @refs[id] == target)
  expect @heap.has(object) == (own_object is not none) and @heap.value(object) == own_object
  if own_object is none {
    expect @heap.count(object) is none and @heap.field_count(object) is none
    expect @heap.read(object, 0) fails :freed
  }

  writer = own_task else {
    expect @heap.write(task, object, 0, target) fails :task_ended
    expect @heap.set_root(task, 0, target) fails :task_ended
    expect @heap.root(task, 0) fails :task_ended
    expect @heap.task_stats(task) fails :task_ended
    expect @heap.end_task(task) fails :task_ended
    return
  }

  if @plain.roots[writer].is_empty() {
    expect @heap.set_root(task, 0, target) fails :no_such_root
  } else if own_target is none {
    expect @heap.set_root(task, 0, target) fails :freed
  } else {
    @set_root(writer, 0, own_target)
  }

  if own_object is some(holder) and @plain.objects[holder].fields.is_empty() {
    expect @heap.write(task, object, 0, target) fails :no_such_field
  } else if own_object is some(holder) and own_target is not none {
    @write(writer, holder, 0, own_target)
  } else {
    expect @heap.write(task, object, 0, target) fails :freed
  }
}

// Makes calls whose arguments are each this heap's or the other's, and are current or stale. The
// first that's at fault has to decide the refusal. The next settling shows that nothing changed.
pub fn Pair.mix_in_names_of(edit self, other: Pair, edit rng: random.Rng) {
  if @refs.is_empty() { return }
  index = rng.below(3)
  (task, task_fault, root_count) = @pick_task(other, edit rng)
  (object, object_fault, field_count) = @pick_object(other, edit rng)
  (target, target_fault, _) = @pick_object(other, edit rng)
  root_fault: Refusal? = task_fault else if index < root_count { none } else { :no_such_root }
  field_fault: Refusal? = object_fault else if index < field_count { none } else { :no_such_field }

  is_refused = object_fault is not none
  expect @heap.has(object) != is_refused and (@heap.value(object) is none) == is_refused
  expect (@heap.count(object) is none) == is_refused
  expect (@heap.field_count(object) is none) == is_refused
  expect refusal_of(() => { _ = @heap.read(object, index) }) == field_fault
  expect refusal_of(() => { _ = @heap.root(task, index) }) == root_fault
  expect refusal_of(() => { _ = @heap.task_stats(task) }) == task_fault
  if task_fault is some(fault) { expect refusal_of(() => @heap.end_task(task)) == fault }
  if (root_fault else target_fault) is some(fault) {
    expect refusal_of(() => @heap.set_root(task, index, target)) == fault
  }

  if (task_fault else field_fault else target_fault) is some(fault) {
    expect refusal_of(() => @heap.write(task, object, index, target)) == fault
  }
}

// Returns a Task, what's wrong with it and its number of roots.
fn Pair.pick_task(self, other: Pair, edit rng: random.Rng) -> (Task, Refusal?, Size) {
  id = @tasks.size - 1 - rng.below(min(@tasks.size, 5))
  if rng.chance(0.3) {
    stranger = other.tasks[id % other.tasks.size]
    expect stranger != @tasks[id]
    return (stranger, :wrong_heap, 0)
  }

  (@tasks[id], if @running.has(id) { none } else { :task_ended }, @plain.roots[id].size)
}

// The same, for a Ref and its fields.
fn Pair.pick_object(self, other: Pair, edit rng: random.Rng) -> (Ref, Refusal?, Size) {
  id = @refs.size - 1 - rng.below(min(@refs.size, 10))
  if rng.chance(0.3) {
    stranger = other.refs[id % other.refs.size]
    expect stranger != @refs[id]
    return (stranger, :wrong_heap, 0)
  }

  object = @plain.objects[id]
  (@refs[id], if object.is_freed { :freed } else { none }, object.fields.size)
}

fn refusal_of(call: fn() fails Refusal) -> Refusal? {
  call() catch refusal { return refusal }
  none
}

pub fn Pair.check_figures(self) {
  expect @heap.object_count() == @plain.objects.size - @plain.freed()
  expect @heap.allocated_this_period() == @plain.objects.size - @at_start.objects.size
  expect @heap.logged_this_period() == @changed.size
}

pub fn Pair.check_cycles(self) {
  groups = @heap.unreachable_cycles().map(group => {
    group.map(ref => @heap.value(ref) else panic("a listed object is in the heap")).sorted()
  })

  expect groups.sorted() == @plain.unreachable_cycles()
}

// From here on, the emptied heap is compared with a plain one that's new.
pub fn Pair.empty(edit self) {
  number = @heap.number
  expect @heap.empty() == @alive().size and @heap.number == number
  @earlier_refs.extend(@refs)
  @earlier_tasks.extend(@tasks)
  self = Pair { heap: @heap, earlier_refs: @earlier_refs, earlier_tasks: @earlier_tasks }
  expect @heap.totals == Stats {}
  @check_figures()
  @check_cycles()
  @check_earlier_names()
}

fn Pair.check_earlier_names(self) {
  for ref in @earlier_refs { expect @heap.read(ref, 0) fails :freed }
  for task in @earlier_tasks { expect @heap.task_stats(task) fails :task_ended }
  expect not @refs.any(ref => @earlier_refs.has(ref))
  expect not @tasks.any(task => @earlier_tasks.has(task))
}

pub fn Pair.settle(edit self) { @end_period(collects: false) }

pub fn Pair.collect(edit self) { @end_period(collects: true) }

pub fn Pair.end_period(edit self, collects: Bool) {
  expect @alive().all(id => @heap.value(@refs[id]) == id)
  @check_cycles()
  @check_earlier_names()
  reachable = @plain.reachable()
  unsettled = @plain
  stats = if collects { @heap.collect() } else { @heap.settle() }
  @plain.settle()
  collected = if collects { @plain.free_unreachable() } else { 0 }
  expect reachable.all(id => @heap.has(@refs[id]))

  for id, object in @plain.objects {
    ref = @refs[id]
    if object.is_freed {
      expect not @heap.has(ref)
      continue
    }

    expect @heap.count(ref) == object.count and @heap.value(ref) == id
    for field, target in object.fields { expect @heap.read(ref, field) == @ref_of(target) }
  }

  for task in @running {
    expect @heap.task_stats(@tasks[task]) == @shares[task]
    for index, target in @plain.roots[task] {
      expect @heap.root(@tasks[task], index) == @ref_of(target)
    }
  }

  @check_period(stats, unsettled, collected)
  @freed_uncounted += stats.freed_uncounted
  @collected += collected
  @increases += stats.increases
  @check_totals()
  @at_start = @plain
  @changed.clear()
}

fn Pair.check_period(self, stats: Stats, unsettled: PlainHeap, collected: Int) {
  old_size = @at_start.objects.size

  // A new object may only be counted if it's still held once the new ones that nothing holds are
  // gone. To find those, keep every older object alive.
  var trial = copy unsettled
  for edit object in trial.objects[..old_size] { object.count += 1 }
  trial.settle()

  // Only the references that differ from the period's start are added to the counts.
  (before, now) = (@references_in(@at_start), @references_in(trial))
  gained = now.count(reference => not before.has(reference))
  lost = before.count(reference => not now.has(reference))
  held_by_the_dead = now.size - @references_in(@plain).size

  expect stats == Stats {
    writes: @plain.writes - @at_start.writes,
    objects_logged: @changed.size,
    allocated: @plain.objects.size - old_size,
    freed: @plain.freed() - @at_start.freed(),
    freed_uncounted: trial.objects[old_size..].count(object => object.is_freed),
    collected,
    increases: gained,
    decreases: lost + held_by_the_dead,
    eager_increases: @plain.increases - @at_start.increases,
    eager_decreases: @plain.decreases - @at_start.decreases,
  }
}

type Holder = object(Int) | place(Int)

// Each reference's holder, its position there and its target.
fn Pair.references_in(self, plain: PlainHeap) -> Set<(Holder, Int, Int)> {
  var found = Set<(Holder, Int, Int)>()
  for id, object in plain.objects {
    for field, target in object.fields {
      if target is some(held) { found.add((:object(id), field, held)) }
    }
  }

  for task, roots in plain.roots {
    for index, target in roots {
      if target is some(held) { found.add((:place(@places[task]), index, held)) }
    }
  }

  found
}

fn Pair.check_totals(self) {
  totals = @heap.totals
  expect totals.writes == @shares.sum(share => share.writes)
  expect totals.objects_logged == @shares.sum(share => share.objects_logged)
  expect totals.allocated == @plain.objects.size
  expect totals.freed == @plain.freed() and totals.collected == @collected
  expect totals.freed_uncounted == @freed_uncounted and totals.increases == @increases
  expect totals.increases - totals.decreases == @plain.objects.sum(object => object.count)
  expect totals.eager_increases == @plain.increases and totals.eager_decreases == @plain.decreases
}

// The objects that haven't been freed, oldest first.
pub fn Pair.alive(self) -> List<Int> {
  var ids = List<Int>()
  for id, object in @plain.objects {
    if not object.is_freed { ids.push(id) }
  }

  ids
}

fn Pair.ref_of(self, id: Int?) -> Ref? { @refs[try id] }
