// Records what changes during a period, and settles the counts at its end.
//
// Counts always describe the heap as it was at the last settling. Writes leave them alone.

import ./blocks { Address, Blocks, nowhere }
import ./cycles { CycleFinder }
import ./flags { is_logged, is_new }
import ./roots { Roots }

// The lists are emptied at each settling, but keep their memory.
pub type Period {
  log: List<u32> = [],  // Each entry is an object's address, and then its old fields.
  born: List<Address> = [],
  cycles: CycleFinder = CycleFinder.new(),

  // These two are only used while settling.
  to_scan: List<Address> = [],  // New objects that survive, and whose fields aren't counted yet.
  to_decrease: List<Address> = [],
}

pub fn Period.new() -> Period { Period {} }

// Returns none if there's no room.
pub inline fn Period.allocate(edit self, edit blocks: Blocks, field_count: Size) -> Address? {
  object = try blocks.allocate(field_count, is_new)
  @born.push(object)
  object
}

// The write barrier. A new object is never logged, since all of its old fields are empty.
pub inline fn Period.write(
  edit self,
  edit blocks: Blocks,
  object: Address,
  field: Size,
  target: Address,
) {
  if blocks.field(object, field) == target { return }
  if blocks.has_flag(object, is_new) {
    if target != nowhere and blocks.has_flag(target, is_new) {
      @cycles.note_link(edit blocks, object, target)
    }
  } else if not blocks.has_flag(object, is_logged) {
    @save_fields(edit blocks, object)
  }

  blocks.field(object, field) = target
}

fn Period.save_fields(edit self, edit blocks: Blocks, object: Address) {
  blocks.set_flags(object, is_logged)
  @log.push(object)
  @log.extend(blocks.fields(object))
}

// Brings the counts up to date, and frees the objects whose count is zero, along with their values.
pub fn Period.settle<T: Owned>(
  edit self,
  edit blocks: Blocks,
  edit roots: Roots,
  edit values: [T?],
) {
  // Every increase comes first. After that a count only falls, so one that reaches zero stays
  // there.
  roots.drain_changes((before, now) => @replace_reference(edit blocks, before, now))
  @compare_logged(edit blocks)
  @count_survivors(edit blocks)
  @count_new_cycles(edit blocks)

  @free_uncounted(edit blocks, edit values)
  @apply_decreases(edit blocks, edit values)
}

fn Period.compare_logged(edit self, edit blocks: Blocks) {
  var at = 0
  while at < @log.size {
    object = @log[at]
    field_count = blocks.field_count(object)
    blocks.clear_flags(object)
    for field in 0..field_count {
      @replace_reference(edit blocks, @log[at + 1 + field], blocks.field(object, field))
    }

    at += 1 + field_count
  }

  @log.clear()
}

// Applies the increase now, and keeps the decrease for later.
inline fn Period.replace_reference(edit self, edit blocks: Blocks, before: Address, now: Address) {
  if before == now { return }
  if now != nowhere { @increase(edit blocks, now) }
  if before != nowhere { @to_decrease.push(before) }
}

inline fn Period.increase(edit self, edit blocks: Blocks, object: Address) {
  blocks.count(object) += 1
  if blocks.has_flag(object, is_new) { @mark_survivor(edit blocks, object) }
}

inline fn Period.mark_survivor(edit self, edit blocks: Blocks, object: Address) {
  blocks.clear_flags(object)
  @to_scan.push(object)
}

// Counts the references that surviving new objects hold, which may make more of them survive.
fn Period.count_survivors(edit self, edit blocks: Blocks) {
  while @to_scan.pop() is some(object) {
    for field in 0..blocks.field_count(object) {
      target = blocks.field(object, field)
      if target != nowhere { @increase(edit blocks, target) }
    }
  }
}

fn Period.count_new_cycles(edit self, edit blocks: Blocks) {
  for object in @cycles.drain(edit blocks) {
    if blocks.has_flag(object, is_new) { @mark_survivor(edit blocks, object) }
  }

  @count_survivors(edit blocks)
}

// An object that's still new got no increase and gave none, so its fields needn't even be read.
// Going backward lets the next period reuse the blocks in the same order.
fn Period.free_uncounted<T: Owned>(edit self, edit blocks: Blocks, edit values: [T?]) {
  for object in reverse @born {
    if blocks.has_flag(object, is_new) { free(edit blocks, edit values, object) }
  }

  @born.clear()
}

fn Period.apply_decreases<T: Owned>(edit self, edit blocks: Blocks, edit values: [T?]) {
  while @to_decrease.pop() is some(object) {
    blocks.count(object) -= 1
    if blocks.count(object) > 0 { continue }
    for target in blocks.fields(object) {
      if target != nowhere { @to_decrease.push(target) }
    }

    free(edit blocks, edit values, object)
  }
}

inline fn free<T: Owned>(edit blocks: Blocks, edit values: [T?], object: Address) {
  values[blocks.slot(object)] = none
  blocks.release(object)
}
