// The simulated tasks, and the references that they hold from outside the heap.

import ./blocks { Address, nowhere }

// Names a task. Use it only with the heap that started it.
pub type Task { index: Size, generation: Int }

// An entry is reused once its task has ended. Its generation goes up at each start and each end.
type Entry { generation: Int = 0, roots: List<Address> = [] }

pub type Roots { entries: List<Entry> = [], vacant: List<Size> = [] }

pub fn Roots.new() -> Roots { Roots {} }

pub fn Roots.start(edit self, root_count: Size) -> Task {
  index = @vacant.pop() else {
    @entries.push(Entry {})
    @entries.size - 1
  }

  edit entry = @entries[index]
  entry.generation += 1
  entry.roots.grow_to(root_count, nowhere)
  Task { index, generation: entry.generation }
}

pub fn Roots.is_running(self, task: Task) -> Bool {
  task.index < @entries.size and @entries[task.index].generation == task.generation
}

// The methods below are for a task that's running.

pub fn Roots.of(self, task: Task) -> [Address] { @entries[task.index].roots }

pub fn Roots.set(edit self, task: Task, index: Size, target: Address) {
  @entries[task.index].roots[index] = target
}

pub fn Roots.end(edit self, task: Task) {
  edit entry = @entries[task.index]
  entry.generation += 1
  entry.roots.clear()
  @vacant.push(task.index)
}
