// A heap with coalesced reference counting.
//
// Tasks write references freely, and no write touches a count. The first time that an object
// changes in a period, its old fields are logged. `settle` ends the period: it compares old and
// current fields, applies the differences to the counts, and frees what has fallen to zero. As with
// any reference counting, that keeps cycles. `collect` settles, and then frees whatever no task can
// reach, and `empty` frees everything. Nothing is freed at any other time.

pub module

part proofs/coalesced

import ./collect { free_unreachable }
import ./counts {
  is_held_up, keeps_what_is_held_up, only_frees, references_in, write_moves_a_reference,
}
import ./period { Period }
import ./reach { Route, end_of, is_reachable, same_are_reachable, unreachable_objects }
import ./roots { Roots, heap_numbers }
import ./slots { Slots }
import ./stats
import ./tags { Slot, is_stamp, nowhere, page_of }
import ./unreachable_cycles { cycles_among }
import ./values { Values }

pub type Task = roots.Task
pub type Stats = stats.Stats
pub type TaskStats = stats.TaskStats

// Refers to an object. Holding a Ref doesn't keep its object alive: only roots and fields do. Once
// the object is freed, its Ref is refused, even after its memory has been reused. A heap with a
// different number refuses it too.
pub type Ref {
  slot: Slot,
  seal: u32,  // The object's stamp, whose low byte is free to hold the heap's number.
}
  // So not even a Ref from another heap with the same number can name a slot that's free.
  claim is_stamp(@stamp())

Ref is Equal

inline fn Ref.heap_number(self) -> u8 { u8(@seal % heap_numbers) }

spec fn Ref.stamp(self) -> u32 { @seal - @seal % heap_numbers }

// Why a call was refused. A refused call changes nothing.
pub type Refusal = freed | no_such_field | no_such_root | task_ended | full | wrong_heap

Refusal is Shown {
  fn text(self) -> Text {
    match self {
      :freed => "the object has been freed"
      :no_such_field => "the object has no such field"
      :no_such_root => "the task has no such root"
      :task_ended => "the task has ended"
      :full => "the object doesn't fit in the heap's 8 GiB"
      :wrong_heap => "the object or the task belongs to another heap"
    }
  }
}

// Each object has a value of type T, and a fixed number of fields that may refer to other objects.
pub type CountedHeap<T: Owned> {
  pub readonly number: u8,
  slots: Slots,
  values: Values<T>,
  roots: Roots,
  period: Period,

  // The sum of the periods that have been settled since the heap was made or last emptied.
  pub readonly totals: Stats = Stats {},
}
  // A heap's number never changes, and its tasks have the same one.
  claim @roots.heap_number == @number
  claim every pub method except [value] { @number == old @number }

  // An object is logged at most once in a period.
  claim every slot: Slot { @period.log().count_of(slot) <= 1 }

  // The counts and the log account for every reference, and none refers to a freed object.
  claim @period.is_valid(@slots) and @period.agrees_with(@slots, @roots)

  // A task that has ended never runs again, and an object that has been freed never comes back.
  claim every pub method except [value] {
    (every task: Task {
      if (old self).has_ended(task) { @has_ended(task) }
    })
      and every object: Ref {
        if (old self).has_freed(object) { @has_freed(object) }
      }
  }

  // An object keeps its number of fields, and a task its number of roots.
  claim every pub method except [value] {
    (every object: Ref {
      if (old self).has(object) and @has(object) {
        @field_count(object) == (old self).field_count(object)
      }
    })
      and every task: Task {
        if (old self).is_running(task) and @is_running(task) {
          @roots.held_by(task).size == (old @roots).held_by(task).size
        }
      }
  }

  // Only settling, collecting and emptying free an object, change its count or unlog it.
  claim every pub method except [value, settle, collect, empty] {
    (old self).log().is_prefix_of(@log()) and every object: Ref {
      if (old self).has(object) { @count(object) == (old self).count(object) }
    }
  }

// Give each heap its own number, and they'll refuse each other's Refs and Tasks.
pub fn CountedHeap.new(number: u8 = 0) -> CountedHeap<T> {
  claim result.number == number
  claim result.log().is_empty() and every object: Ref { not result.has(object) }

  (slots, period) = (Slots.new(), Period.new())
  proof period.starts_valid(slots)
  CountedHeap { number, slots, values: Values<T>.new(), roots: Roots.new(number), period }
}

// Tasks

// Starts a task whose roots are all empty. Roots are the task's variables: each one keeps an object
// alive, and counts as a reference to it.
pub fn CountedHeap.start_task(edit self, root_count: Size) -> Task {
  claim result.heap_number() == @number

  // It's never a task that this heap has started before.
  claim @is_running(result)
    and not (old self).is_running(result)
    and not (old self).has_ended(result)
  claim @roots.held_by(result).size == root_count
    and every root in @roots.held_by(result) { root == nowhere }
  claim every other: Task { other == result or @roots.is_as_in(old @roots, other) }
  claim identical(self, CountedHeap { ..old self, roots: @roots })
  claim every object: Ref {
    if @has(object) { @eager_count(object) == (old self).eager_count(object) }
  }

  @roots.start(root_count)
}

// Ends a task, and lets go of what its roots held.
pub fn CountedHeap.end_task(edit self, task: Task) fails Refusal {
  claim fails == not (old self).is_running(task)
  claim if task.heap_number() != @number { fails :wrong_heap }
  claim if succeeds {
    @has_ended(task) and not @is_running(task)
  } else {
    identical(self, old self)
  }

  claim every other: Task { other == task or @roots.is_as_in(old @roots, other) }
  claim identical(self, CountedHeap { ..old self, roots: @roots })
  claim every object: Ref {
    if succeeds {
      @eager_count(object)
        == (old self).eager_count(object) - (old @roots).held_by(task).count_of(object.slot)
    }
  }

  @check_task(task)
  @roots.end(task)
}

pub inline fn CountedHeap.root(self, task: Task, index: Int) -> Ref? fails Refusal {
  claim succeeds == @has_root(task, index)
  claim if task.heap_number() != @number { fails :wrong_heap }
  claim if succeeds { result == @in_root(task, index) }

  @check_root(task, index)
  @ref_to(@roots.of(task)[index])
}

pub inline fn CountedHeap.set_root(edit self, task: Task, index: Int, target: Ref?) fails Refusal {
  claim succeeds == ((old self).has_root(task, index) and (old self).can_store(target))
  claim if task.heap_number() != @number
      or ((old self).has_root(task, index) and @is_foreign(target)) {
    fails :wrong_heap
  }

  claim if @is_foreign(target) { fails }
  claim if succeeds { @in_root(task, index) == target } else { identical(self, old self) }
  claim every other: Task {
    @is_running(other) == (old self).is_running(other) and every at: Int {
      (other == task and at == index) or @in_root(other, at) == (old self).in_root(other, at)
    }
  }

  claim identical(@slots, old @slots) and @log() == (old self).log()
  claim if succeeds {
    @has_counted_write(old self, (old self).in_root(task, index), target)
  }

  @check_root(task, index)
  slot = @slot_of(target)
  before = @roots.of(task)[index]
  if @period.note_write(edit @roots.stats(task), before, slot) { @roots.set(task, index, slot) }
}

pub fn CountedHeap.task_stats(self, task: Task) -> TaskStats fails Refusal {
  claim succeeds == @is_running(task)
  claim if task.heap_number() != @number { fails :wrong_heap }

  @check_task(task)
  @roots.stats(task)
}

// Objects

// Makes an object whose fields are all empty. It's freed at the end of this period, unless a root
// or a field holds it by then.
pub inline fn CountedHeap.allocate(edit self, take value: T, field_count: Size) -> Ref
    fails Refusal {
  claim if succeeds { result.heap_number() == @number }

  // It's never an object that this heap has made before.
  claim if succeeds {
    @has(result) and not (old self).has(result) and not (old self).has_freed(result)
  }

  claim if succeeds {
    @field_count(result) == field_count and @count(result) == 0 and @eager_count(result) == 0
  } else {
    identical(self, old self)
  }

  claim if succeeds {
    every field: Int { @in_field(result, field) is none }
  }

  claim every other: Ref {
    if (old self).has(other) {
      @has_fields_of(old self, other) and @eager_count(other) == (old self).eager_count(other)
    }
  }

  claim if succeeds {
    every other: Ref { other == result or @has(other) == (old self).has(other) }
  }

  claim identical(@roots, old @roots) and @log() == (old self).log()

  slot = @slots.allocate_in_open_page(field_count)
    else allocate_slowly(edit @slots, edit @values, field_count)
  proof @period.allows_allocating(old @slots, @slots, slot, field_count)
  @period.note_allocation()
  @values.add(slot, value)
  @ref_in(slot)
}

fn allocate_slowly<T: Owned>(edit slots: Slots, edit values: Values<T>, field_count: Size) -> Slot
    fails Refusal {
  proved require slots.is_valid()
  claim if succeeds {
    slots.is_valid() and slots.has_allocated(old slots, result, field_count)
  }

  claim if fails {
    identical(slots, old slots) and identical(values, old values)
  }

  field_words = slots.make_room(field_count) else fail :full
  values.make_way_for_fields(field_words)
  slot = slots.allocate(field_count)
  values.cover(page_of(slot))
  values.prefetch_for_adding(slots.upcoming_pages(field_count))
  slot
}

// Whether the object is this heap's, and is still there.
pub fn CountedHeap.has(self, object: Ref) -> Bool {
  claim result
    == (not @is_foreign(object) and @slots.tags.state(object.slot).stamp() == object.stamp())
  claim if @has_freed(object) { not result }

  // Another heap's number leaves something in the low byte, and then no stamp matches.
  @slots.tags.holds(object.slot, object.seal ^ u32(@number))
}

// Returns the value itself, so "if edit heap.value(object) is some(value)" can change it in place.
// It's none unless the heap has the object. A Ref that's kept inside a value isn't counted.
pub fn CountedHeap.value(self, object: Ref) -> edit T? {
  if not @has(object) { return none }
  @values.of(object.slot)
}

// This is none unless the heap has the object.
pub inline fn CountedHeap.field_count(self, object: Ref) -> Size? {
  claim result == if @has(object) { @slots.fields.of(object.slot).size } else { none }

  if not @has(object) { return none }

  // Whoever asks this is usually about to use a field.
  span = @slots.fields.span(object.slot)
  @slots.fields.words.prefetch(span.start)
  span.size
}

pub inline fn CountedHeap.read(self, object: Ref, field: Int) -> Ref? fails Refusal {
  claim succeeds == @has_field(object, field)
  claim if @is_foreign(object) { fails :wrong_heap }
  claim if succeeds { result == @in_field(object, field) }

  @ref_to(@slots.fields.words[@word_of(object, field)])
}

// Points a field at the target, or empties it.
pub inline fn CountedHeap.write(edit self, task: Task, object: Ref, field: Int, target: Ref?)
    fails Refusal {
  claim succeeds
    == ((old self).is_running(task)
      and (old self).has_field(object, field)
      and (old self).can_store(target))
  claim if task.heap_number() != @number or @is_foreign(object) or @is_foreign(target) { fails }
  claim if task.heap_number() != @number
      or ((old self).is_running(task)
        and (@is_foreign(object)
          or ((old self).has_field(object, field) and @is_foreign(target)))) {
    fails :wrong_heap
  }

  claim if succeeds { @in_field(object, field) == target } else { identical(self, old self) }
  claim every other: Ref {
    @has(other) == (old self).has(other) and every at: Int {
      (other == object and at == field) or @in_field(other, at) == (old self).in_field(other, at)
    }
  }

  claim @roots.has_roots_of(old @roots)
  claim if succeeds {
    @has_counted_write(old self, (old self).in_field(object, field), target)
  }

  // It logs just the first change to an object that's older than this period.
  claim if succeeds {
    is_first_change = (old self).in_field(object, field) != target
      and (old self).count(object) != 0
      and not (old self).log().has(object.slot)
    @log() == (old self).log() + if is_first_change { [object.slot] } else { [] }
  }

  @check_task(task)
  word = @word_of(object, field)
  slot = @slot_of(target)
  @period.write(edit @slots, edit @roots.stats(task), object.slot, word, slot)
  proof write_moves_a_reference(old @slots, @slots, object.slot, field, slot)
}

// Counts

// Ends the period, and returns its statistics. Afterward, each object's count is the number of
// roots and fields that refer to it, and the objects with none are gone.
pub fn CountedHeap.settle(edit self) -> Stats {
  // The counts are those that counting every write would give, and nothing is left at zero.
  claim every object: Ref {
    if @has(object) {
      @count(object) == @eager_count(object) and @eager_count(object) > 0
    }
  }

  // It frees nothing that counting every write would keep, not even a cycle.
  claim every group: List<Ref> {
    if (old self).are_held_up(group) {
      every object in group { @has(object) }
    }
  }

  // Every root and every survivor's fields refer to what they did, and that's still there.
  claim @roots.has_roots_of(old @roots)
  claim every task: Task {
    every index: Int { @in_root(task, index) == (old self).in_root(task, index) }
  }

  claim every object: Ref {
    if @has(object) { @has_fields_of(old self, object) }
  }

  claim every object: Ref {
    if (old self).has(object) { @has(object) or @has_freed(object) }
  }

  // The next period starts with an empty log.
  claim result.objects_logged == (old self).log().size and @log().is_empty()

  settled = @period.settle(edit @slots, edit @roots, edit @values)
  @totals = @totals.plus(settled)
  proof @keeps_groups(old self)
  settled
}

// Ends the period as `settle` does, and then frees every object that no task can reach. It returns
// the statistics of both parts, and takes time in proportion to the heap.
pub fn CountedHeap.collect(edit self) -> Stats {
  // It keeps exactly the objects that were reachable, and frees the rest for good.
  claim every object: Ref { @has(object) == (old self).is_reachable(object) }
  claim every object: Ref {
    if (old self).has(object) { @has(object) or @has_freed(object) }
  }

  // Each count is the number of roots and survivors' fields that refer to the object.
  claim every object: Ref {
    if @has(object) {
      @count(object) == @eager_count(object) and @eager_count(object) > 0
    }
  }

  // Every root and every survivor's fields refer to what they did, and that's still there.
  claim @roots.has_roots_of(old @roots)
  claim every task: Task {
    every index: Int { @in_root(task, index) == (old self).in_root(task, index) }
  }

  claim every object: Ref {
    if @has(object) { @has_fields_of(old self, object) }
  }

  // It adds no logging, and the next period starts with an empty log.
  claim result.objects_logged == (old self).log().size and @log().is_empty()

  settled = @period.settle(edit @slots, edit @roots, edit @values)
  proof same_are_reachable(old @slots, old @roots, @slots, @roots)
  stats = settled.plus(free_unreachable(edit @slots, @roots, edit @values))
  proof @period.starts_settled(@slots, @roots)
  @totals = @totals.plus(stats)
  stats
}

// Ends every task and frees every object, and returns how many objects there were. The statistics
// start again, but earlier Refs and Tasks stay refused, so it keeps 4 bytes for each place in a
// page. It gives back the rest of the memory, and takes time in proportion to what the heap has
// held since it was last emptied.
pub fn CountedHeap.empty(edit self) -> Int {
  // No object and no running task is left, and those that there were are gone for good.
  claim every object: Ref {
    not @has(object) and (@has_freed(object) or not (old self).has(object))
  }

  claim every task: Task {
    not @is_running(task) and (@has_ended(task) or not (old self).is_running(task))
  }

  // The totals and this period's figures start again.
  claim @totals == Stats {} and @allocated_this_period() == 0 and @log().is_empty()

  freed = @object_count()
  @totals = Stats {}
  @period = Period.new()
  @roots.end_all()
  @values = Values<T>.new()
  @slots.free_all()
  proof @period.starts_valid(@slots)
  freed
}

// Lists the cycles that no task can reach, by the roots and fields as they are now. Two objects are
// in one group just when each leads to the other, and one is a group by itself only if it refers to
// itself. No order is promised. It takes time in proportion to the heap.
pub fn CountedHeap.unreachable_cycles(self) -> List<List<Ref>> {
  // It never lists an object that a task can reach, or one that has been freed.
  claim every cycle in result {
    every object in cycle { @has(object) and not @is_reachable(object) }
  }

  cycles = cycles_among(@slots.fields, unreachable_objects(@slots, @roots))
  cycles.map(cycle => cycle.map(slot => @ref_in(slot)))
}

// The object's count after the last settling or collection, which is 0 if it's newer than that.
// It's none unless the heap has the object.
pub fn CountedHeap.count(self, object: Ref) -> Int? {
  claim (result is not none) == @has(object)

  if @has(object) { @slots.tags.count(object.slot) } else { none }
}

// Figures for deciding when to end a period. Each takes constant time.

// How many objects the heap has, including new ones and unreachable ones that aren't yet freed.
pub fn CountedHeap.object_count(self) -> Int {
  @totals.allocated - @totals.freed + @allocated_this_period()
}

pub fn CountedHeap.allocated_this_period(self) -> Int { @period.allocated_count() }

pub fn CountedHeap.logged_this_period(self) -> Int {
  claim result == @log().size

  @period.logged_count()
}

// Checks and conversions

fn CountedHeap.check_task(self, task: Task) fails Refusal {
  if @roots.is_running(task) { return }
  fail if task.heap_number() == @number { :task_ended } else { :wrong_heap }
}

inline fn CountedHeap.check_object(self, object: Ref) fails Refusal {
  if @has(object) { return }
  fail if object.heap_number() == @number { :freed } else { :wrong_heap }
}

fn CountedHeap.check_root(self, task: Task, index: Int) fails Refusal {
  @check_task(task)
  if not 0 <= index < @roots.of(task).size { fail :no_such_root }
}

// Returns a field's position among the words.
inline fn CountedHeap.word_of(self, object: Ref, field: Int) -> Size fails Refusal {
  @check_object(object)
  @slots.fields.word_of(object.slot, field) else fail :no_such_field
}

fn CountedHeap.slot_of(self, target: Ref?) -> Slot fails Refusal {
  object = target else return nowhere
  @check_object(object)
  object.slot
}

fn CountedHeap.ref_to(self, slot: Slot) -> Ref? {
  proved require slot == nowhere or @slots.tags.is_held(slot)

  if slot == nowhere { none } else { @ref_in(slot) }
}

inline fn CountedHeap.ref_in(self, slot: Slot) -> Ref {
  proved require @slots.tags.is_held(slot)

  Ref { slot, seal: @slots.tags.stamp(slot) + u32(@number) }
}

// The claims above are written in terms of these definitions, which are never compiled.

pub spec fn CountedHeap.is_running(self, task: Task) -> Bool { @roots.is_running(task) }

pub spec fn CountedHeap.has_ended(self, task: Task) -> Bool { @roots.has_ended(task) }

// Whether it's a Ref from a heap with a different number.
pub spec fn CountedHeap.is_foreign(self, target: Ref?) -> Bool {
  target is some(object) and object.heap_number() != @number
}

// Whether the object's slot has moved on to a later generation.
pub spec fn CountedHeap.has_freed(self, object: Ref) -> Bool {
  not @is_foreign(object) and @slots.tags.has_outlived(object.slot, object.stamp())
}

pub spec fn CountedHeap.has_root(self, task: Task, index: Int) -> Bool {
  @is_running(task) and 0 <= index < @roots.held_by(task).size
}

pub spec fn CountedHeap.has_field(self, object: Ref, field: Int) -> Bool {
  @has(object) and 0 <= field < @slots.fields.of(object.slot).size
}

pub spec fn CountedHeap.can_store(self, target: Ref?) -> Bool {
  if target is some(object) { @has(object) } else { true }
}

// What `root` returns, or none if it's refused. It's never an object that has been freed.
pub spec fn CountedHeap.in_root(self, task: Task, index: Int) -> Ref? {
  claim @can_store(result)

  if @has_root(task, index) { @ref_at(@roots.held_by(task)[index]) } else { none }
}

// The same, for `read`.
pub spec fn CountedHeap.in_field(self, object: Ref, field: Int) -> Ref? {
  claim @can_store(result)

  if @has_field(object, field) { @ref_at(@slots.fields.of(object.slot)[field]) } else { none }
}

spec fn CountedHeap.ref_at(self, slot: Slot) -> Ref? {
  if not @slots.tags.is_held(slot) { return none }
  Ref { slot, seal: u32(@slots.tags.state(slot).stamp() + @number) }
}

// Whether the object is in both heaps, with the same fields.
pub spec fn CountedHeap.has_fields_of(self, before: CountedHeap<T>, object: Ref) -> Bool {
  @has(object)
    and before.has(object)
    and @slots.fields.of(object.slot).size == before.slots.fields.of(object.slot).size
    and every field: Int { @in_field(object, field) == before.in_field(object, field) }
}

// Whether a running task's root refers to it, or a field of a reachable object does.
pub spec fn CountedHeap.is_reachable(self, object: Ref) -> Bool {
  opaque

  claim result == (@has(object) and is_reachable(@slots.fields, @roots, object.slot)) by {
    @routes_agree()
  }

  any route: Route { @reached(route.task, route.root, route.path) == object }
}

// The object that's found by starting at a root, and reading each of these fields in turn.
pub spec fn CountedHeap.reached(self, task: Task, root: Int, path: [Int]) -> Ref? {
  claim @can_store(result)

  field = path.last() else return @in_root(task, root)
  @in_field(try @reached(task, root, path[..path.size - 1]), field)
}

// The slots of the objects that have been logged in this period.
pub spec fn CountedHeap.log(self) -> [Slot] { @period.log() }

pub spec fn CountedHeap.is_only_one_logged(self, object: Ref) -> Bool { @log() == [object.slot] }

// The count that counting every write would give an object: how many roots and fields refer to it.
pub spec fn CountedHeap.eager_count(self, object: Ref) -> Int {
  @roots.references(object.slot) + references_in(@slots.tags, @slots.fields, object.slot)
}

// Whether those counts have lost one reference and gained another.
spec fn CountedHeap.has_counted_write(
  self,
  before: CountedHeap<T>,
  lost: Ref?,
  gained: Ref?,
) -> Bool {
  every object: Ref {
    not @has(object)
      or @eager_count(object)
        == before.eager_count(object) - Int(lost == object) + Int(gained == object)
  }
}

// Whether each of these objects is in a root, or in a field of one of them. Counting every write
// never brings any of them to zero.
pub spec fn CountedHeap.are_held_up(self, group: [Ref]) -> Bool {
  every object in group {
    @has(object)
      and (@roots.references(object.slot) > 0
        or any holder in group { @slots.fields.of(holder.slot).has(object.slot) })
  }
}
