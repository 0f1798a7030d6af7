// Records what changes during a period, and settles the counts at its end.
//
// Counts always describe the heap as it was at the last settling. Writes leave them alone.

import ./blocks { Address, Blocks, nowhere }
import ./cycles { CycleFinder }
import ./flags { is_logged, is_new }
import ./roots { Roots }
import ./stats { Stats }

// The lists are emptied at each settling, but keep their memory.
pub type Period {
  log: List<u32> = [],  // Each entry is an object's address, and then its old fields.
  born: List<Address> = [],
  cycles: CycleFinder = CycleFinder.new(),
  stats: Stats = Stats {},

  // These two are only used while settling.
  to_scan: List<Address> = [],  // New objects that survive, and whose fields aren't counted yet.
  to_decrease: List<Address> = [],
}

pub fn Period.new() -> Period { Period {} }

// Returns none if there's no room.
pub inline fn Period.allocate(edit self, edit blocks: Blocks, field_count: Size) -> Address? {
  object = try blocks.allocate(field_count, is_new)
  @born.push(object)
  object
}

// Keeps the statistics for a write to a field or a root.
pub inline fn Period.note_write(edit self, before: Address, target: Address) {
  @stats.writes += 1
  @stats.eager_increases += Int((target != before) & (target != nowhere))
}

// The write barrier, which returns whether it logged the object. A new object is never logged,
// since all of its old fields are empty.
pub inline fn Period.write(
  edit self,
  edit blocks: Blocks,
  object: Address,
  field: Size,
  target: Address,
) -> Bool {
  before = blocks.field(object, field)
  @note_write(before, target)
  if before == target { return false }

  is_first_change = not blocks.has_flag(object, is_new | is_logged)
  if is_first_change {
    @save_fields(edit blocks, object)
  } else if blocks.has_flag(object, is_new) and target != nowhere {
    if blocks.has_flag(target, is_new) { @cycles.note_link(edit blocks, object, target) }
  }

  blocks.field(object, field) = target
  is_first_change
}

fn Period.save_fields(edit self, edit blocks: Blocks, object: Address) {
  blocks.set_flags(object, is_logged)
  @log.push(object)
  @log.extend(blocks.fields(object))
  @stats.objects_logged += 1
}

// Brings the counts up to date, and frees the objects whose count is zero, along with their values.
pub fn Period.settle<T: Owned>(
  edit self,
  edit blocks: Blocks,
  edit roots: Roots,
  edit values: [T?],
) -> Stats {
  @stats.allocated = @born.size

  // Every increase comes first. After that a count only falls, so one that reaches zero stays
  // there.
  roots.drain_changes((before, now) => @replace_reference(edit blocks, before, now))
  @compare_logged(edit blocks)
  @count_survivors(edit blocks)
  @count_new_cycles(edit blocks)

  @free_uncounted(edit blocks, edit values)
  @apply_decreases(edit blocks, edit values)

  // Both ways of counting end with the same counts, so each increase that was avoided also avoided
  // a decrease. That saves reading the fields of the objects that were never counted.
  @stats.eager_decreases = @stats.decreases + (@stats.eager_increases - @stats.increases)
  replace(edit @stats, Stats {})
}

fn Period.compare_logged(edit self, edit blocks: Blocks) {
  var at = 0
  while at < @log.size {
    object = @log[at]
    field_count = blocks.field_count(object)
    blocks.clear_flags(object)
    for field in 0..field_count {
      @replace_reference(edit blocks, @log[at + 1 + field], blocks.field(object, field))
    }

    at += 1 + field_count
  }

  @log.clear()
}

// Applies the increase now, and keeps the decrease for later.
inline fn Period.replace_reference(edit self, edit blocks: Blocks, before: Address, now: Address) {
  if before == now { return }
  if now != nowhere { @increase(edit blocks, now) }
  if before != nowhere { @to_decrease.push(before) }
}

inline fn Period.increase(edit self, edit blocks: Blocks, object: Address) {
  blocks.count(object) += 1
  @stats.increases += 1
  if blocks.has_flag(object, is_new) { @mark_survivor(edit blocks, object) }
}

inline fn Period.mark_survivor(edit self, edit blocks: Blocks, object: Address) {
  blocks.clear_flags(object)
  @to_scan.push(object)
}

// Counts the references that surviving new objects hold, which may make more of them survive.
fn Period.count_survivors(edit self, edit blocks: Blocks) {
  while @to_scan.pop() is some(object) {
    for field in 0..blocks.field_count(object) {
      target = blocks.field(object, field)
      if target != nowhere { @increase(edit blocks, target) }
    }
  }
}

fn Period.count_new_cycles(edit self, edit blocks: Blocks) {
  for object in @cycles.drain(edit blocks) {
    if blocks.has_flag(object, is_new) { @mark_survivor(edit blocks, object) }
  }

  @count_survivors(edit blocks)
}

// An object that's still new got no increase and gave none, so its fields needn't even be read.
// Going backward lets the next period reuse the blocks in the same order.
fn Period.free_uncounted<T: Owned>(edit self, edit blocks: Blocks, edit values: [T?]) {
  for object in reverse @born {
    if not blocks.has_flag(object, is_new) { continue }
    free(edit blocks, edit values, object)
    @stats.freed += 1
    @stats.freed_uncounted += 1
  }

  @born.clear()
}

fn Period.apply_decreases<T: Owned>(edit self, edit blocks: Blocks, edit values: [T?]) {
  while @to_decrease.pop() is some(object) {
    blocks.count(object) -= 1
    @stats.decreases += 1
    if blocks.count(object) > 0 { continue }
    for target in blocks.fields(object) {
      if target != nowhere { @to_decrease.push(target) }
    }

    free(edit blocks, edit values, object)
    @stats.freed += 1
  }
}

inline fn free<T: Owned>(edit blocks: Blocks, edit values: [T?], object: Address) {
  values[blocks.slot(object)] = none
  blocks.release(object)
}
