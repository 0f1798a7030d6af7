// Records what changes during a period, and settles the counts at its end.
//
// Counts always describe the heap as it was at the last settling. Writes leave them alone.

import ./blocks { Address, Blocks, nowhere }
import ./cycles { CycleFinder }
import ./flags { is_logged, is_new }
import ./roots { Roots }
import ./stats { Stats }

// In a large heap, nearly every object that settling visits is a cache miss, so it asks for each
// one this many items early.
const lookahead = 16

// The lists are emptied at each settling, but keep their memory.
pub type Period {
  logged: List<Address> = [],
  old_fields: List<Address> = [],  // Those of each logged object, in the same order.
  born: List<Address> = [],
  cycles: CycleFinder = CycleFinder.new(),
  stats: Stats = Stats {},

  // These two are only used while settling.
  to_increase: List<Address> = [],
  to_decrease: List<Address> = [],
}

pub fn Period.new() -> Period { Period {} }

// Returns none if there's no room.
pub inline fn Period.allocate(edit self, edit blocks: Blocks, field_count: Size) -> Address? {
  object = try blocks.allocate(field_count, is_new)
  @born.push(object)
  object
}

// Keeps the statistics for a write to a field or a root.
pub inline fn Period.note_write(edit self, before: Address, target: Address) {
  @stats.writes += 1
  @stats.eager_increases += Int((target != before) & (target != nowhere))
}

// The write barrier, which returns whether it logged the object. A new object is never logged,
// since all of its old fields are empty.
pub inline fn Period.write(
  edit self,
  edit blocks: Blocks,
  object: Address,
  field: Size,
  target: Address,
) -> Bool {
  // It logs just the first change of an object that isn't new, and marks it so as not to again.
  claim result
    == ((old blocks).field(object, field) != target
      and not (old blocks).has_flag(object, is_new | is_logged))
  claim @logged == if result { old @logged + [object] } else { old @logged }
  claim if result { blocks.has_flag(object, is_logged) }

  before = blocks.field(object, field)
  @note_write(before, target)
  if before == target { return false }

  is_first_change = not blocks.has_flag(object, is_new | is_logged)
  if is_first_change {
    @save_fields(edit blocks, object)
  } else if blocks.has_flag(object, is_new) and target != nowhere {
    if blocks.has_flag(target, is_new) { @cycles.note_link(edit blocks, object, target) }
  }

  blocks.field(object, field) = target
  is_first_change
}

fn Period.save_fields(edit self, edit blocks: Blocks, object: Address) {
  blocks.set_flags(object, is_logged)
  @logged.push(object)
  @old_fields.extend(blocks.fields(object))
  @stats.objects_logged += 1
}

// Brings the counts up to date, and frees the objects whose count is zero, along with their values.
pub fn Period.settle<T: Owned>(
  edit self,
  edit blocks: Blocks,
  edit roots: Roots,
  edit values: [T?],
) -> Stats {
  @stats.allocated = @born.size

  // Every increase comes first. After that a count only falls, so one that reaches zero stays
  // there.
  roots.drain_changes((before, now) => @note_difference(before, now))
  @compare_logged(edit blocks)
  @apply_increases(edit blocks)
  for object in @cycles.drain(edit blocks) { @admit_if_new(edit blocks, object) }
  @apply_increases(edit blocks)

  @free_uncounted(edit blocks, edit values)
  @apply_decreases(edit blocks, edit values)

  // Both ways of counting end with the same counts, so each increase that was avoided also avoided
  // a decrease. That saves reading the fields of the objects that were never counted.
  @stats.eager_decreases = @stats.decreases + (@stats.eager_increases - @stats.increases)
  replace(edit @stats, Stats {})
}

fn Period.compare_logged(edit self, edit blocks: Blocks) {
  var at = 0
  for position in 0..@logged.size {
    if @logged.get(position + lookahead) is some(ahead) { blocks.prefetch(ahead) }
    object = @logged[position]
    blocks.clear_flags(object)
    for now in blocks.fields(object) {
      @note_difference(@old_fields[at], now)
      at += 1
    }
  }

  @logged.clear()
  @old_fields.clear()
}

inline fn Period.note_difference(edit self, before: Address, now: Address) {
  if before == now { return }
  if now != nowhere { @to_increase.push(now) }
  if before != nowhere { @to_decrease.push(before) }
}

fn Period.apply_increases(edit self, edit blocks: Blocks) {
  while pop_prefetching(edit @to_increase, blocks) is some(object) {
    blocks.count(object) += 1
    @stats.increases += 1
    @admit_if_new(edit blocks, object)
  }
}

// A new object that survives has its own references counted, which may make more of them survive.
inline fn Period.admit_if_new(edit self, edit blocks: Blocks, object: Address) {
  if not blocks.has_flag(object, is_new) { return }
  blocks.clear_flags(object)
  push_targets(edit @to_increase, blocks, object)
}

// An object that's still new got no increase and gave none, so its fields needn't even be read.
// Going backward lets the next period reuse the blocks in the same order.
fn Period.free_uncounted<T: Owned>(edit self, edit blocks: Blocks, edit values: [T?]) {
  for object in reverse @born {
    if not blocks.has_flag(object, is_new) { continue }
    free(edit blocks, edit values, object)
    @stats.freed += 1
    @stats.freed_uncounted += 1
  }

  @born.clear()
}

fn Period.apply_decreases<T: Owned>(edit self, edit blocks: Blocks, edit values: [T?]) {
  while pop_prefetching(edit @to_decrease, blocks) is some(object) {
    blocks.count(object) -= 1
    @stats.decreases += 1
    if blocks.count(object) > 0 { continue }
    push_targets(edit @to_decrease, blocks, object)
    free(edit blocks, edit values, object)
    @stats.freed += 1
  }
}

inline fn free<T: Owned>(edit blocks: Blocks, edit values: [T?], object: Address) {
  values[blocks.slot(object)] = none
  blocks.release(object)
}

inline fn push_targets(edit pending: List<Address>, blocks: Blocks, object: Address) {
  for target in blocks.fields(object) {
    if target != nowhere { pending.push(target) }
  }
}

inline fn pop_prefetching(edit pending: List<Address>, blocks: Blocks) -> Address? {
  if pending.get(pending.size - lookahead) is some(ahead) { blocks.prefetch(ahead) }
  pending.pop()
}
