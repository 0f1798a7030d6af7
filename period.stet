// Records what changes during a period, and settles the counts at its end.
//
// Counts always describe the heap as it was at the last settling. Writes leave them alone.

import ./cycles { CycleFinder }
import ./roots { Roots }
import ./slots { Slots }
import ./stats { Stats }
import ./tags { Slot, is_logged, is_new, nowhere }
import ./values { Values }

// In a large heap, nearly every object that settling visits is a cache miss, so it asks for each
// one this many items early.
const lookahead = 16

// The lists are emptied at each settling, but keep their memory.
pub type Period {
  logged: List<Slot> = [],
  old_fields: List<Slot> = [],  // Those of each logged object, in the same order.
  cycles: CycleFinder = CycleFinder.new(),
  stats: Stats = Stats {},

  // These two are only used while settling.
  to_increase: List<Slot> = [],
  to_decrease: List<Slot> = [],
}

pub fn Period.new() -> Period { Period {} }

// Keeps the statistics for a write to a field or a root.
pub inline fn Period.note_write(edit self, before: Slot, target: Slot) {
  @stats.writes += 1
  @stats.eager_increases += Int((target != before) & (target != nowhere))
}

// The write barrier, which returns whether it logged the object. A new object is never logged,
// since all of its old fields are empty.
pub inline fn Period.write(
  edit self,
  edit slots: Slots,
  object: Slot,
  word: Size,
  target: Slot,
) -> Bool {
  // It logs just the first change of an object that isn't new, and marks it so as not to again.
  tested claim result
    == ((old slots.words)[word] != target
      and not (old slots.tags).has_flag(object, is_new | is_logged))
  tested claim @logged == if result { old @logged + [object] } else { old @logged }
  tested claim if result { slots.tags.has_flag(object, is_logged) }

  before = slots.words[word]
  @note_write(before, target)
  if before == target { return false }

  is_first_change = not slots.tags.has_flag(object, is_new | is_logged)
  if is_first_change {
    @save_fields(edit slots, object)
  } else if slots.tags.has_flag(object, is_new) and target != nowhere {
    if slots.tags.has_flag(target, is_new) { @cycles.note_link(edit slots.tags, object, target) }
  }

  slots.words[word] = target
  is_first_change
}

fn Period.save_fields(edit self, edit slots: Slots, object: Slot) {
  slots.tags.set_flags(object, is_logged)
  @logged.push(object)
  @old_fields.extend(slots.fields(object))
  @stats.objects_logged += 1
}

// Brings the counts up to date, and frees the objects whose count is zero, along with their values.
pub fn Period.settle<T: Owned>(
  edit self,
  edit slots: Slots,
  edit roots: Roots,
  edit values: Values<T>,
) -> Stats {
  // Every increase comes first. After that a count only falls, so one that reaches zero stays
  // there.
  roots.drain_changes((before, now) => @note_difference(before, now))
  @compare_logged(edit slots)
  @apply_increases(edit slots)
  for object in @cycles.drain(edit slots) { @admit_if_new(edit slots, object) }
  @apply_increases(edit slots)

  @free_uncounted(edit slots, edit values)
  @apply_decreases(edit slots, edit values)

  // Both ways of counting end with the same counts, so each increase that was avoided also avoided
  // a decrease. That saves reading the fields of the objects that were never counted.
  @stats.eager_decreases = @stats.decreases + (@stats.eager_increases - @stats.increases)
  replace(edit @stats, Stats {})
}

fn Period.compare_logged(edit self, edit slots: Slots) {
  var at = 0
  for position in 0..@logged.size {
    if @logged.get(position + lookahead) is some(ahead) { slots.tags.prefetch(ahead) }
    object = @logged[position]
    slots.tags.clear_flags(object, is_logged)
    for now in slots.fields(object) {
      @note_difference(@old_fields[at], now)
      at += 1
    }
  }

  @logged.clear()
  @old_fields.clear()
}

inline fn Period.note_difference(edit self, before: Slot, now: Slot) {
  if before == now { return }
  if now != nowhere { @to_increase.push(now) }
  if before != nowhere { @to_decrease.push(before) }
}

fn Period.apply_increases(edit self, edit slots: Slots) {
  while pop_prefetching(edit @to_increase, slots) is some(object) {
    @admit_if_new(edit slots, object)
    slots.tags.increase(object)
    @stats.increases += 1
  }
}

// A new object that survives has its own references counted, which may make more of them survive.
inline fn Period.admit_if_new(edit self, edit slots: Slots, object: Slot) {
  if not slots.tags.has_flag(object, is_new) { return }
  slots.tags.admit(object)
  push_targets(edit @to_increase, slots, object)
}

// An object that's still new got no increase and gave none, so its fields needn't even be read.
fn Period.free_uncounted<T: Owned>(edit self, edit slots: Slots, edit values: Values<T>) {
  var kept = 0
  @stats.allocated = slots.sweep((birth, slot) => {
    values.keep(birth, slot)
    kept += 1
  })

  if kept < @stats.allocated { values.drop_new() }
  @stats.freed_uncounted = @stats.allocated - kept
  @stats.freed = @stats.freed_uncounted
}

fn Period.apply_decreases<T: Owned>(edit self, edit slots: Slots, edit values: Values<T>) {
  while pop_prefetching(edit @to_decrease, slots) is some(object) {
    @stats.decreases += 1
    if not slots.tags.decrease(object) { continue }
    push_targets(edit @to_decrease, slots, object)
    values.drop_old(object)
    slots.release(object)
    @stats.freed += 1
  }
}

inline fn push_targets(edit pending: List<Slot>, slots: Slots, object: Slot) {
  for target in slots.fields(object) {
    if target != nowhere { pending.push(target) }
  }
}

inline fn pop_prefetching(edit pending: List<Slot>, slots: Slots) -> Slot? {
  if pending.get(pending.size - lookahead) is some(ahead) { slots.tags.prefetch(ahead) }
  pending.pop()
}
