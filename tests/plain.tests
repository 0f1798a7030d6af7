// A plain heap that counts every write, written from the spec's words. It shares no code with the
// package. Objects and tasks are numbered in the order that they're made, and are never reused.

pub data Object { fields: List<Int?>, count: Int = 0, is_freed: Bool = false }

pub data PlainHeap {
  objects: List<Object> = [],
  roots: List<List<Int?>> = [],
  writes: Int = 0,
  increases: Int = 0,
  decreases: Int = 0,
}

pub fn PlainHeap.start_task(edit self, root_count: Size) -> Int {
  @roots.push(List<Int?>.filled(root_count, none))
  @roots.size - 1
}

pub fn PlainHeap.end_task(edit self, task: Int) {
  for index in 0..@roots[task].size {
    before = replace(edit @roots[task][index], none)
    @count_write(before, none)
  }
}

pub fn PlainHeap.allocate(edit self, field_count: Size) -> Int {
  @objects.push(Object { fields: List<Int?>.filled(field_count, none) })
  @objects.size - 1
}

pub fn PlainHeap.set_root(edit self, task: Int, index: Int, target: Int?) {
  @writes += 1
  before = replace(edit @roots[task][index], target)
  @count_write(before, target)
}

pub fn PlainHeap.write(edit self, object: Int, field: Int, target: Int?) {
  @writes += 1
  before = replace(edit @objects[object].fields[field], target)
  @count_write(before, target)
}

fn PlainHeap.count_write(edit self, before: Int?, now: Int?) {
  if before == now { return }
  if now is some(id) {
    @objects[id].count += 1
    @increases += 1
  }

  if before is some(id) {
    @objects[id].count -= 1
    @decreases += 1
  }
}

// The counts are already right, so this only frees.
pub fn PlainHeap.settle(edit self) {
  while @objects.find_where(object => object.count == 0 and not object.is_freed) is some(id) {
    @free(id)
  }
}

// Frees every object that isn't reachable, and returns how many there were.
pub fn PlainHeap.free_unreachable(edit self) -> Int {
  (reachable, freed_before) = (@reachable(), @freed())
  for id in 0..@objects.size {
    if not reachable.has(id) { @free(id) }
  }

  @freed() - freed_before
}

fn PlainHeap.free(edit self, id: Int) {
  @objects[id].is_freed = true
  for field in 0..@objects[id].fields.size {
    before = replace(edit @objects[id].fields[field], none)
    @count_write(before, none)
  }
}

pub fn PlainHeap.freed(self) -> Int { @objects.count(object => object.is_freed) }

// Every object that some task can reach. This looks at no count.
pub fn PlainHeap.reachable(self) -> Set<Int> {
  @reached_from(@roots.flat_map(roots => roots.filter_map(root => root)))
}

// The groups of unreachable objects that lead to each other. It's all in ascending order.
pub fn PlainHeap.unreachable_cycles(self) -> List<List<Int>> {
  reachable = @reachable()
  var leads_to = Map<Int, Set<Int>>()
  for id, object in @objects {
    if not reachable.has(id) {
      leads_to[id] = @reached_from(object.fields.filter_map(field => field))
    }
  }

  var groups = List<List<Int>>()
  for id, targets in leads_to {
    group = targets.keys().filter(other => leads_to.get(other) is some(back) and back.has(id))
    if group.min() == id { groups.push(group.sorted()) }
  }

  groups
}

fn PlainHeap.reached_from(self, take waiting: List<Int>) -> Set<Int> {
  var found = Set<Int>()
  while waiting.pop() is some(id) {
    if found.has(id) { continue }
    found.add(id)
    waiting.extend(@objects[id].fields.filter_map(field => field))
  }

  found
}
