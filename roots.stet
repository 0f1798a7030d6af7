// The simulated tasks, and the references that they hold from outside the heap.

import ./stats { TaskStats }
import ./tags { Slot, nowhere }

// How many different numbers a heap can have. A Task's generation and a Ref's seal are each a
// multiple of this plus their heap's number, so no heap with a different one ever has the same.
pub const heap_numbers = 256

// Names a task. Two Tasks of one heap are equal just when they came from the same `start_task`. A
// heap with a different number refuses it.
pub type Task { index: Size, generation: Int }
  // So not even a Task from another heap with the same number can name an entry that's vacant.
  claim is_odd_step(@generation)

Task is Equal

internal inline fn Task.heap_number(self) -> Int { @generation % heap_numbers }

// An entry is reused once its task has ended. Its generation takes a step of `heap_numbers` at each
// start and each end, so it's at an odd step while a task is running. Its lists are replaced and
// never just cleared, or each task would keep the memory of the largest one that had it before.
type Entry {
  generation: Int,
  roots: List<Slot> = [],
  counted: List<Slot> = [],  // The roots as they were at the last settling.
  is_changed: Bool = false,
  stats: TaskStats = TaskStats {},
}

pub type Roots {
  pub readonly heap_number: u8,
  first_generation: Int,  // A new entry's. It's later than that of any task whose entry is gone.
  entries: List<Entry> = [],
  vacant: List<Size> = [],
  changed: List<Size> = [],
}
  claim @first_generation >= 0 and @first_generation % (2 * heap_numbers) == @heap_number
  claim every entry in @entries {
    entry.generation >= 0 and entry.generation % heap_numbers == @heap_number
  }
  claim every entry in @entries { is_odd_step(entry.generation) or entry.roots.is_empty() }
  claim every index in @vacant {
    index < @entries.size and not is_odd_step(@entries[index].generation)
  }
  claim every index in @changed { index < @entries.size }
  claim every j in 0..@vacant.size {
    every i in 0..j { @vacant[i] != @vacant[j] }
  }
  claim every index, entry in @entries {
    if entry.is_changed { @changed.has(index) } else { entry.is_counted() }
  }
  // A task that has ended never runs again.
  claim every pub method except [stats] {
    every task: Task {
      if (old self).has_ended(task) { @has_ended(task) }
    }
  }

pub fn Roots.new(heap_number: u8) -> Roots {
  claim result.heap_number == heap_number
  claim every target: Slot {
    result.references(target) == 0 and result.counted(target) == 0
  }

  Roots { heap_number, first_generation: heap_number }
}

pub fn Roots.start(edit self, root_count: Size) -> Task {
  claim @is_running(result)
  claim not (old self).is_running(result) and not (old self).has_ended(result)
  claim @held_by(result).size == root_count and every root in @held_by(result) { root == nowhere }
  claim every other: Task { other == result or @is_as_in(old self, other) }
  claim every target: Slot {
    @counted(target) == (old self).counted(target)
      and (target == nowhere or @references(target) == (old self).references(target))
  }

  index = @vacant.pop() else {
    @entries.push(Entry { generation: @first_generation })
    @entries.size - 1
  }

  edit entry = @entries[index]
  entry.generation += heap_numbers
  entry.roots = List.filled(root_count, nowhere)
  entry.stats = TaskStats {}
  Task { index, generation: entry.generation }
}

// Ends every task, forgets what the roots held at the last settling, and keeps no memory.
pub fn Roots.end_all(edit self) {
  claim @heap_number == old @heap_number
  claim every task: Task {
    not @is_running(task) and (@has_ended(task) or not (old self).is_running(task))
  }

  claim every target: Slot { @references(target) == 0 and @counted(target) == 0 }

  var latest = @first_generation
  for entry in @entries { latest = max(latest, entry.generation) }
  first_generation = latest.round_up(2 * heap_numbers) + @heap_number
  self = Roots { heap_number: @heap_number, first_generation }
}

pub fn Roots.is_running(self, task: Task) -> Bool {
  claim if result { task.heap_number() == @heap_number }

  task.index < @entries.size and @entries[task.index].generation == task.generation
}

// The roots of all the running tasks, as they are now.
pub fn Roots.all(self) -> List<Slot> {
  claim every target: Slot { result.count_of(target) == @references(target) }

  var all = List<Slot>()
  for entry in @entries { all.extend(entry.roots) }

  all
}

// Whether a task has set a root or ended since its roots were last counted.
pub inline fn Roots.has_changes(self) -> Bool {
  claim result or @are_counted()

  not @changed.is_empty()
}

// One place's roots, as they were counted and as they are now. The sizes differ if a task has
// started or ended there.
pub data Change { before: [Slot], now: [Slot] }

pub inline fn Roots.last_change(self) -> Change {
  require @has_changes()
  claim every root in result.now { @references(root) > 0 }

  entry = @entries[@changed[@changed.size - 1]]
  Change { before: entry.counted, now: entry.roots }
}

// Call this once the last change has been compared.
pub inline fn Roots.forget_last_change(edit self) {
  spec change = (old self).last_change()

  require @has_changes()
  claim @has_roots_of(old self)
  claim every target: Slot {
    @counted(target)
      == (old self).counted(target) - change.before.count_of(target) + change.now.count_of(target)
  }

  edit entry = @entries[@changed.pop() else panic("there's a change")]
  entry.is_changed = false

  // The old copy goes first, or a root would briefly take 12 bytes.
  entry.counted = []

  // For a task with few roots, copying a slice is quicker than copying the list.
  if not entry.roots.is_empty() { entry.counted = copy entry.roots[..] }
}

// The methods below are for a task that's running.

pub fn Roots.of(self, task: Task) -> [Slot] {
  claim result == @held_by(task)

  @entries[task.index].roots
}

pub fn Roots.stats(self, task: Task) -> edit TaskStats { @entries[task.index].stats }

internal fn Roots.set(edit self, task: Task, index: Size, target: Slot) {
  proved require @is_running(task)
  claim @is_running(task) and @held_by(task) == (old self).held_by(task).with_item_at(index, target)
  claim every other: Task { other == task or @is_as_in(old self, other) }
  claim every other: Slot { @counted(other) == (old self).counted(other) }
  claim every other: Slot {
    @references(other)
      == (old self).references(other)
        - Int(other == (old self).held_by(task)[index])
        + Int(other == target)
  }

  @mark_changed(task)
  @entries[task.index].roots[index] = target
}

internal fn Roots.end(edit self, task: Task) {
  proved require @is_running(task)
  claim @has_ended(task)
  claim every other: Task { other == task or @is_as_in(old self, other) }
  claim every target: Slot { @counted(target) == (old self).counted(target) }
  claim every target: Slot {
    @references(target) == (old self).references(target) - (old self).held_by(task).count_of(target)
  }

  @mark_changed(task)
  edit entry = @entries[task.index]
  entry.generation += heap_numbers
  entry.roots = []
  @vacant.push(task.index)
}

fn Roots.mark_changed(edit self, task: Task) {
  if @entries[task.index].is_changed { return }
  @entries[task.index].is_changed = true
  @changed.push(task.index)
}

// The claims are written in terms of these definitions, which are never compiled.

spec fn is_odd_step(generation: Int) -> Bool { generation % (2 * heap_numbers) >= heap_numbers }

// Whether the task's entry has moved on to a later generation.
pub spec fn Roots.has_ended(self, task: Task) -> Bool {
  task.heap_number() == @heap_number
    and task.generation < (@entries.get(task.index)?.generation else @first_generation)
}

// What `of` returns. Claims use this, since it can't panic.
pub spec fn Roots.held_by(self, task: Task) -> [Slot] {
  claim every root in result { @references(root) > 0 }

  if task.index < @entries.size { @entries[task.index].roots } else { [] }
}

// Whether the task is running in both or in neither, and has the same roots.
pub spec fn Roots.is_as_in(self, before: Roots, task: Task) -> Bool {
  @is_running(task) == before.is_running(task)
    and (not @is_running(task) or @held_by(task) == before.held_by(task))
}

pub spec fn Roots.has_roots_of(self, before: Roots) -> Bool {
  (every task: Task {
    @is_as_in(before, task) and (@has_ended(task) or not before.has_ended(task))
  }) and every target: Slot { @references(target) == before.references(target) }
}

pub spec fn Roots.are_counted(self) -> Bool {
  every target: Slot { target == nowhere or @counted(target) == @references(target) }
}

// How many roots refer to the target.
pub spec fn Roots.references(self, target: Slot) -> Int {
  opaque

  claim result >= 0

  @entries.sum(entry => entry.roots.count_of(target))
}

// How many referred to it at the last settling.
pub spec fn Roots.counted(self, target: Slot) -> Int {
  opaque

  @entries.sum(entry => entry.counted.count_of(target))
}

spec fn Entry.is_counted(self) -> Bool {
  every target: Slot {
    target == nowhere or @counted.count_of(target) == @roots.count_of(target)
  }
}

pub proof fn Roots.some_task_holds(self, target: Slot) {
  require @references(target) > 0
  claim any task: Task { @is_running(task) and @held_by(task).has(target) }

  if @entries.find_where(entry => entry.roots.has(target)) is some(index) {
    task = Task { index, generation: @entries[index].generation }
    prove @is_running(task) and @held_by(task).has(target)
  }
}
