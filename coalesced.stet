// A heap with coalesced reference counting.
//
// Tasks write references freely, and no write touches a count. The first time that an object
// changes in a period, its old fields are logged. `settle` ends the period: it compares old and
// current fields, applies the differences to the counts, and frees what has fallen to zero. Nothing
// is freed at any other time. As with any reference counting, cycles aren't collected.

pub module

import ./period { Period }
import ./roots { Roots }
import ./slots { Slots }
import ./stats
import ./tags { Slot, nowhere, page_of }
import ./values { Values }

pub type Task = roots.Task
pub type Stats = stats.Stats
pub type TaskStats = stats.TaskStats

// Refers to an object. Holding a Ref doesn't keep its object alive: only roots and fields do. Once
// the object is freed, its Ref is refused, even after its memory has been reused. Nothing ties a
// Ref to one heap, so use it only with the heap that it came from.
pub type Ref { slot: Slot, stamp: u32 }

Ref is Equal

// Why a call was refused. A refused call changes nothing.
pub type Refusal = freed | no_such_field | no_such_root | task_ended | full

Refusal is Shown {
  fn text(self) -> Text {
    match self {
      :freed => "the object has been freed"
      :no_such_field => "the object has no such field"
      :no_such_root => "the task has no such root"
      :task_ended => "the task has ended"
      :full => "the object doesn't fit in the heap's 8 GiB"
    }
  }
}

// Each object has a value of type T, and a fixed number of fields that may refer to other objects.
pub type CountedHeap<T: Owned> {
  slots: Slots,
  values: Values<T>,
  roots: Roots,
  period: Period,
  pub readonly totals: Stats = Stats {},  // The sum of all the periods that have been settled.
}
  // A task that has ended never runs again.
  claim every pub method except [value] {
    every task: Task {
      if (old self).has_ended(task) { @has_ended(task) }
    }
  }

pub fn CountedHeap.new() -> CountedHeap<T> {
  CountedHeap {
    slots: Slots.new(),
    values: Values<T>.new(),
    roots: Roots.new(),
    period: Period.new(),
  }
}

// Tasks

// Starts a task whose roots are all empty. Roots are the task's variables: each one keeps an object
// alive, and counts as a reference to it.
pub fn CountedHeap.start_task(edit self, root_count: Size) -> Task {
  // It's never a task that this heap has started before.
  claim @is_running(result)
    and not (old self).is_running(result)
    and not (old self).has_ended(result)
  claim @roots.of(result).size == root_count and every root in @roots.of(result) { root == nowhere }
  claim every other: Task { other == result or @roots.is_as_in(old @roots, other) }

  @roots.start(root_count)
}

// Ends a task, and lets go of what its roots held.
pub fn CountedHeap.end_task(edit self, task: Task) fails Refusal {
  claim fails == not (old self).is_running(task)
  claim if succeeds {
    @has_ended(task) and not @is_running(task)
  } else {
    identical(self, old self)
  }

  claim every other: Task { other == task or @roots.is_as_in(old @roots, other) }

  @check_task(task)
  @roots.end(task)
}

pub inline fn CountedHeap.root(self, task: Task, index: Int) -> Ref? fails Refusal {
  @check_root(task, index)
  @ref_to(@roots.of(task)[index])
}

pub inline fn CountedHeap.set_root(edit self, task: Task, index: Int, target: Ref?) fails Refusal {
  claim succeeds == ((old self).has_root(task, index) and (old self).can_store(target))
  claim if fails { identical(self, old self) }

  @check_root(task, index)
  slot = @slot_of(target)
  before = @roots.of(task)[index]
  if @period.note_write(edit @roots.stats(task), before, slot) { @roots.set(task, index, slot) }
}

pub fn CountedHeap.task_stats(self, task: Task) -> TaskStats fails Refusal {
  @check_task(task)
  @roots.stats(task)
}

// Objects

// Makes an object whose fields are all empty. It's freed at the end of this period, unless a root
// or a field holds it by then.
pub inline fn CountedHeap.allocate(edit self, take value: T, field_count: Size) -> Ref
    fails Refusal {
  claim if fails { identical(self, old self) }

  slot = @slots.allocate_in_open_page(field_count) else @allocate_slowly(field_count)
  @values.add(slot, value)
  Ref { slot, stamp: @slots.tags.stamp(slot) }
}

fn CountedHeap.allocate_slowly(edit self, field_count: Size) -> Slot fails Refusal {
  slot = @slots.allocate(field_count) else fail :full
  @values.cover(page_of(slot))
  @values.prefetch_for_adding(@slots.upcoming_pages(field_count))
  slot
}

// Whether the object is still there.
pub fn CountedHeap.has(self, object: Ref) -> Bool { @slots.tags.holds(object.slot, object.stamp) }

// Returns the value itself, so "if edit heap.value(object) is some(value)" can change it in place.
// It's none if the object has been freed. A Ref that's kept inside a value isn't counted.
pub fn CountedHeap.value(self, object: Ref) -> edit T? {
  if not @has(object) { return none }
  @values.of(object.slot)
}

// This is none if the object has been freed.
pub inline fn CountedHeap.field_count(self, object: Ref) -> Size? {
  claim result == if @has(object) { @slots.fields.of(object.slot).size } else { none }

  if not @has(object) { return none }

  // Whoever asks this is usually about to use a field.
  span = @slots.fields.span(object.slot)
  @slots.fields.words.prefetch(span.start)
  span.size
}

pub inline fn CountedHeap.read(self, object: Ref, field: Int) -> Ref? fails Refusal {
  @ref_to(@slots.fields.words[@word_of(object, field)])
}

// Points a field at the target, or empties it.
pub inline fn CountedHeap.write(edit self, task: Task, object: Ref, field: Int, target: Ref?)
    fails Refusal {
  claim succeeds
    == ((old self).is_running(task)
      and (old self).has_field(object, field)
      and (old self).can_store(target))
  claim if fails { identical(self, old self) }

  @check_task(task)
  word = @word_of(object, field)
  slot = @slot_of(target)
  @period.write(edit @slots, edit @roots.stats(task), object.slot, word, slot)
}

// Counts

// Ends the period, and returns its statistics. Afterward, each object's count is the number of
// roots and fields that refer to it, and the objects with none are gone.
pub fn CountedHeap.settle(edit self) -> Stats {
  settled = @period.settle(edit @slots, edit @roots, edit @values)
  @totals = @totals.plus(settled)
  settled
}

// The object's count at the last settling, which is 0 if it's newer than that. It's none if the
// object has been freed.
pub fn CountedHeap.count(self, object: Ref) -> Int? {
  if @has(object) { @slots.tags.count(object.slot) } else { none }
}

// Checks and conversions

fn CountedHeap.check_task(self, task: Task) fails Refusal {
  if not @roots.is_running(task) { fail :task_ended }
}

fn CountedHeap.check_root(self, task: Task, index: Int) fails Refusal {
  @check_task(task)
  if not 0 <= index < @roots.of(task).size { fail :no_such_root }
}

// Returns a field's position among the words.
inline fn CountedHeap.word_of(self, object: Ref, field: Int) -> Size fails Refusal {
  if not @has(object) { fail :freed }
  @slots.fields.word_of(object.slot, field) else fail :no_such_field
}

fn CountedHeap.slot_of(self, target: Ref?) -> Slot fails Refusal {
  object = target else return nowhere
  if not @has(object) { fail :freed }
  object.slot
}

fn CountedHeap.ref_to(self, slot: Slot) -> Ref? {
  if slot == nowhere { none } else { Ref { slot, stamp: @slots.tags.stamp(slot) } }
}

// The claims above are written in terms of these definitions, which are never compiled.

pub spec fn CountedHeap.is_running(self, task: Task) -> Bool { @roots.is_running(task) }

pub spec fn CountedHeap.has_ended(self, task: Task) -> Bool { @roots.has_ended(task) }

spec fn CountedHeap.has_root(self, task: Task, index: Int) -> Bool {
  @is_running(task) and 0 <= index < @roots.of(task).size
}

spec fn CountedHeap.has_field(self, object: Ref, field: Int) -> Bool {
  @has(object) and 0 <= field < @slots.fields.of(object.slot).size
}

spec fn CountedHeap.can_store(self, target: Ref?) -> Bool {
  if target is some(object) { @has(object) } else { true }
}
