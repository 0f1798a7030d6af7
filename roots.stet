// The simulated tasks, and the references that they hold from outside the heap.

import ./stats { TaskStats }
import ./tags { Slot, nowhere }

// Names a task. Use it only with the heap that started it.
pub type Task { index: Size, generation: Int }

// An entry is reused once its task has ended. Its generation goes up at each start and each end.
type Entry {
  generation: Int = 0,
  roots: List<Slot> = [],
  counted: List<Slot> = [],  // The roots as they were at the last settling.
  is_changed: Bool = false,
  stats: TaskStats = TaskStats {},
}

pub type Roots { entries: List<Entry> = [], vacant: List<Size> = [], changed: List<Size> = [] }

pub fn Roots.new() -> Roots { Roots {} }

pub fn Roots.start(edit self, root_count: Size) -> Task {
  index = @vacant.pop() else {
    @entries.push(Entry {})
    @entries.size - 1
  }

  edit entry = @entries[index]
  entry.generation += 1
  entry.roots.grow_to(root_count, nowhere)
  entry.stats = TaskStats {}
  Task { index, generation: entry.generation }
}

pub fn Roots.is_running(self, task: Task) -> Bool {
  task.index < @entries.size and @entries[task.index].generation == task.generation
}

// Reports what each root held at the last settling and what it holds now, for just the tasks that
// have set a root or ended since then.
pub fn Roots.drain_changes(edit self, report: fn(Slot, Slot)) {
  for index in @changed {
    edit entry = @entries[index]

    // The sizes differ if a task has started or ended. A root that doesn't exist holds nothing.
    for root in 0..max(entry.counted.size, entry.roots.size) {
      report(entry.counted.get(root) else nowhere, entry.roots.get(root) else nowhere)
    }

    entry.counted.clear()
    entry.counted.extend(entry.roots)
    entry.is_changed = false
  }

  @changed.clear()
}

// The methods below are for a task that's running.

pub fn Roots.of(self, task: Task) -> [Slot] { @entries[task.index].roots }

pub fn Roots.stats(self, task: Task) -> edit TaskStats { @entries[task.index].stats }

pub fn Roots.set(edit self, task: Task, index: Size, target: Slot) {
  @entries[task.index].roots[index] = target
  @mark_changed(task)
}

pub fn Roots.end(edit self, task: Task) {
  edit entry = @entries[task.index]
  entry.generation += 1
  entry.roots.clear()
  @vacant.push(task.index)
  @mark_changed(task)
}

fn Roots.mark_changed(edit self, task: Task) {
  if @entries[task.index].is_changed { return }
  @entries[task.index].is_changed = true
  @changed.push(task.index)
}
