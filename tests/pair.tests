// Makes each call on both the real heap and the plain one, and compares them at each settling.

import coalesced { CountedHeap, Ref, Task }
import ./plain { PlainHeap }

pub const root_count = 2

// Objects and tasks go by the plain heap's numbers, and an object's value is its number.
pub data Pair {
  heap: CountedHeap<Int> = CountedHeap<Int>.new(),
  plain: PlainHeap = PlainHeap {},
  refs: List<Ref> = [],
  tasks: List<Task> = [],
}

pub fn Pair.start_task(edit self) -> Int {
  @tasks.push(@heap.start_task(root_count))
  @plain.start_task(root_count)
}

pub fn Pair.end_task(edit self, task: Int) {
  @heap.end_task(@tasks[task])
  @plain.end_task(task)
}

pub fn Pair.allocate(edit self, field_count: Size) -> Int {
  id = @plain.allocate(field_count)
  @refs.push(@heap.allocate(id, field_count))
  id
}

pub fn Pair.set_root(edit self, task: Int, index: Int, target: Int?) {
  @heap.set_root(@tasks[task], index, @ref_of(target))
  @plain.set_root(task, index, target)
  expect @heap.root(@tasks[task], index) == @ref_of(target)
}

pub fn Pair.write(edit self, task: Int, object: Int, field: Int, target: Int?) {
  @heap.write(@tasks[task], @refs[object], field, @ref_of(target))
  @plain.write(object, field, target)
  expect @heap.read(@refs[object], field) == @ref_of(target)
}

pub fn Pair.settle(edit self) {
  reachable = @plain.reachable()
  _ = @heap.settle()
  @plain.settle()
  expect reachable.all(id => @heap.has(@refs[id]))

  for id, object in @plain.objects {
    ref = @refs[id]
    if object.is_freed {
      expect not @heap.has(ref)
      continue
    }

    expect @heap.count(ref) == object.count and @heap.value(ref) == id
    for field, target in object.fields { expect @heap.read(ref, field) == @ref_of(target) }
  }
}

// The objects that haven't been freed, oldest first.
pub fn Pair.alive(self) -> List<Int> {
  var ids = List<Int>()
  for id, object in @plain.objects {
    if not object.is_freed { ids.push(id) }
  }

  ids
}

fn Pair.ref_of(self, id: Int?) -> Ref? { @refs[try id] }
