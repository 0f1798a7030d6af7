// Generated loads that both memory.tests and speed.tests run.

import coalesced { CountedHeap, Ref, Task }

pub fn set_roots(edit heap: CountedHeap<Int>, task: (Task, Size), target: Ref?, spacing: Size) {
  for index in 0..task.1 by spacing { heap.set_root(task.0, index, target) }
}

pub data Batch { object_count: u8, field_count: u8, task_count: u8, ending: Ending }

pub type Ending = cut_short | settled | collected

// Every root refers to the last object, whose count can outgrow its tag.
pub fn run_batch(edit heap: CountedHeap<Int>, batch: Batch, scale: Size) {
  objects = List.filled_by(scale * (1 + Int(batch.object_count)), number => {
    heap.allocate(number, (number % 2) * Int(batch.field_count % 24))
  })

  for _ in 0..scale * Int(batch.task_count % 8) {
    set_roots(edit heap, (heap.start_task(20), 20), objects[objects.size - 1], 1)
  }

  match batch.ending {
    :cut_short => {}
    :settled => _ = heap.settle()
    :collected => _ = heap.collect()
  }

  expect heap.object_count() == heap.empty()
}
