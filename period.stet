// Records what changes during a period, and settles the counts at its end.
//
// Counts always describe the heap as it was at the last settling. Writes leave them alone.

import ./cycles { CycleFinder }
import ./fields { Fields }
import ./roots { Roots }
import ./slots { Slots }
import ./stats { Stats, TaskStats }
import ./tags { Slot, Tags, is_logged, is_new, nowhere }
import ./values { Values }

// In a large heap, nearly every object that settling visits is a cache miss. So it works on batches
// of objects, and asks for the memory of each one this many items early.
const batch_size = 1024
const lookahead = 24

// The lists are emptied at each settling, but keep their memory.
pub type Period {
  logged: List<Slot> = [],
  old_fields: List<Slot> = [],  // Those of each logged object, in the same order.
  cycles: CycleFinder = CycleFinder.new(),
  stats: Stats = Stats {},

  // The writes that counting every write would make no increase for. There are usually fewer of
  // these, so they're the ones that are tallied.
  writes_without_increase: Int = 0,

  // These two are only used while settling.
  targets: List<Slot> = [],  // References that are about to be counted or discounted.
  to_scan: List<Slot> = [],  // Objects just found to survive or to die, whose fields are next.
}

pub fn Period.new() -> Period { Period {} }

// Keeps the statistics for a write to a field or a root, and returns whether it's a change.
pub inline fn Period.note_write(
  edit self,
  edit share: TaskStats,
  before: Slot,
  target: Slot,
) -> Bool {
  share.writes += 1
  @stats.writes += 1
  if target == before {
    @writes_without_increase += 1
    return false
  }

  if target == nowhere { @writes_without_increase += 1 }
  true
}

// The write barrier. A new object is never logged, since all of its old fields are empty.
pub inline fn Period.write(
  edit self,
  edit slots: Slots,
  edit share: TaskStats,
  object: Slot,
  word: Size,
  target: Slot,
) {
  spec is_first_change = (old slots.fields.words)[word] != target
    and not (old slots.tags).has_flag(object, is_new | is_logged)

  // It logs just the first change of an object that isn't new, and marks it so as not to again.
  claim @logged == if is_first_change { old @logged + [object] } else { old @logged }
  claim share.objects_logged == old share.objects_logged + Int(is_first_change)
  claim if is_first_change { slots.tags.has_flag(object, is_logged) }

  if not @note_write(edit share, slots.fields.words[word], target) { return }
  if not slots.tags.has_flag(object, is_logged) {
    if not slots.tags.has_flag(object, is_new) {
      return @log_and_write(edit slots, edit share, object, word, target)
    }

    if slots.tags.has_flag(target, is_new) { @cycles.note_link(edit slots.tags, object, target) }
  }

  slots.fields.store(object, word, target)
}

fn Period.log_and_write(
  edit self,
  edit slots: Slots,
  edit share: TaskStats,
  object: Slot,
  word: Size,
  target: Slot,
) {
  slots.tags.log(object)
  @logged.push(object)
  slots.fields.append(object, edit @old_fields)
  share.objects_logged += 1
  slots.fields.store(object, word, target)
}

// Brings the counts up to date, and frees the objects whose count is zero, along with their values.
pub fn Period.settle<T: Owned>(
  edit self,
  edit slots: Slots,
  edit roots: Roots,
  edit values: Values<T>,
) -> Stats {
  @stats.objects_logged = @logged.size
  @stats.eager_increases = @stats.writes - replace(edit @writes_without_increase, 0)

  // Every increase comes first. After that a count only falls, so one that reaches zero stays
  // there.
  if not @logged.is_empty() { @compare_logged(edit slots.tags, slots.fields) }
  @compare_roots(edit slots.tags, edit roots)
  @count_survivors(edit slots.tags, slots.fields)
  for object in @cycles.drain(edit slots.tags, slots.fields) {
    @admit_if_new(edit slots.tags, object)
  }

  @count_survivors(edit slots.tags, slots.fields)

  @free_uncounted(edit slots, edit values)
  @apply_decreases(edit slots, edit values)

  // Both ways of counting end with the same counts, so each increase that was avoided also avoided
  // a decrease. That saves reading the fields of the objects that were never counted.
  @stats.eager_decreases = @stats.decreases + (@stats.eager_increases - @stats.increases)
  replace(edit @stats, Stats {})
}

// Counts the references that logged objects have gained, and leaves the ones that they've lost in
// `old_fields`.
fn Period.compare_logged(edit self, edit tags: Tags, fields: Fields) {
  var compared = 0, lost = 0
  for first in 0..@logged.size by batch_size {
    batch = @logged[first..min(first + batch_size, @logged.size)]
    for object in batch { tags.unlog(object) }
    gather_fields(fields, batch, edit @targets)
    size = @targets.size
    lost += keep_differences(edit @old_fields[lost..], compared - lost, edit @targets)
    compared += size
    @increase_targets(edit tags)
  }

  @logged.clear()
  @old_fields.truncate(lost)
}

// Compares `now` with the fields in `before` from `start` on, and moves the references that differ
// to the front of each. Drops the rest of `now`, and returns how many `before` has.
fn keep_differences(edit before: [Slot], start: Size, edit now: List<Slot>) -> Size {
  var gained = 0, lost = 0
  for at in 0..now.size {
    (old_target, new_target) = (before[start + at], now[at])
    before[lost] = old_target
    now[gained] = new_target
    lost += Int((old_target != new_target) & (old_target != nowhere))
    gained += Int((old_target != new_target) & (new_target != nowhere))
  }

  now.truncate(gained)
  lost
}

// Counts the references that roots have gained, and adds the ones that they've lost to
// `old_fields`.
inline fn Period.compare_roots(edit self, edit tags: Tags, edit roots: Roots) {
  roots.drain_changes(edit @targets, edit @old_fields)
  @increase_targets(edit tags)
}

// A new object that survives has its own references counted, which may make more of them survive.
inline fn Period.count_survivors(edit self, edit tags: Tags, fields: Fields) {
  while not @to_scan.is_empty() {
    @to_scan.truncate(@scan_last_batch(fields))
    @increase_targets(edit tags)
  }
}

inline fn Period.increase_targets(edit self, edit tags: Tags) {
  for at in 0..@targets.size {
    if @targets.get(at + lookahead) is some(ahead) { tags.prefetch(ahead) }
    object = @targets[at]
    @admit_if_new(edit tags, object)
    tags.increase(object)
  }

  @stats.increases += @targets.size
  @targets.clear()
}

inline fn Period.admit_if_new(edit self, edit tags: Tags, object: Slot) {
  if not tags.has_flag(object, is_new) { return }
  tags.admit(object)
  @to_scan.push(object)
}

// An object that's still new got no increase and gave none, so its fields needn't even be read.
fn Period.free_uncounted<T: Owned>(edit self, edit slots: Slots, edit values: Values<T>) {
  slots.sweep((page, born, survivors) => {
    values.keep_only(page, survivors)
    @stats.allocated += born.count_ones()
    @stats.freed_uncounted += (born & ~survivors).count_ones()
  })

  @stats.freed = @stats.freed_uncounted
}

fn Period.apply_decreases<T: Owned>(edit self, edit slots: Slots, edit values: Values<T>) {
  @stats.decreases += decrease_all(edit slots.tags, edit @old_fields, edit @to_scan)
  while not @to_scan.is_empty() {
    first = @scan_last_batch(slots.fields)
    values.drop_all(@to_scan[first..])
    for object in @to_scan[first..] { slots.release(object) }
    @stats.freed += @to_scan.size - first
    @to_scan.truncate(first)
    @stats.decreases += decrease_all(edit slots.tags, edit @targets, edit @to_scan)
  }
}

// Empties `targets`, and returns how many it had. Those whose counts reach zero are added to
// `dead`.
inline fn decrease_all(edit tags: Tags, edit targets: List<Slot>, edit dead: List<Slot>) -> Size {
  for at, object in targets {
    if targets.get(at + lookahead) is some(ahead) { tags.prefetch(ahead) }
    if tags.decrease(object) { dead.push(object) }
  }

  size = targets.size
  targets.clear()
  size
}

// Puts what the last objects of `to_scan` refer to in `targets`, and returns where they start.
inline fn Period.scan_last_batch(edit self, fields: Fields) -> Size {
  first = max(0, @to_scan.size - batch_size)
  gather_fields(fields, @to_scan[first..], edit @targets)
  var kept = 0
  for at in 0..@targets.size {
    target = @targets[at]
    @targets[kept] = target
    kept += Int(target != nowhere)
  }

  @targets.truncate(kept)
  first
}

inline fn gather_fields(fields: Fields, objects: [Slot], edit out: List<Slot>) {
  for at, object in objects {
    if objects.get(at + lookahead) is some(ahead) { fields.prefetch(ahead) }
    fields.append(object, edit out)
  }
}
