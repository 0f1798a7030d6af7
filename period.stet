// Records what changes during a period, and at its end has the counts settled. The two halves of a
// settling are in increases.stet and decreases.stet.
//
// Counts always describe the heap as it was at the last settling. Writes leave them alone.

part proofs/period

import ./chunks { Work, chunk_objects }
import ./counts {
  all_references_are_counted, exact_counts_are_settled, field_total, has_counts_of, has_no_zeros,
  holds_all_roots, is_log, is_settled, is_sound, keeps_what_is_held_up, lists_the_logged,
  nothing_held_up_is_freed, one_more_is_counted, one_object_differs, only_frees, references_in,
  same_counted_fields, settled_counts_are_exact, sums_step, surplus,
}
import ./decreases { apply_decreases, free_uncounted }
import ./fields { Fields }
import ./increases { apply_increases }
import ./new_cycles { NewCycleFinder }
import ./roots { Roots }
import ./slots { Slots }
import ./stats { Stats, TaskStats }
import ./tags { Slot, State, Tags, is_logged, is_new, nowhere }
import ./values { Values }

pub type Period {
  logged: List<Slot> = [],
  old_fields: List<Slot> = [],  // Those of each logged object, in the same order.
  cycles: NewCycleFinder = NewCycleFinder.new(),
  allocated: Int = 0,
  writes: Int = 0,

  // The writes that counting every write would make no increase for. There are usually fewer of
  // these, so they're the ones that are tallied.
  writes_without_increase: Int = 0,

  // This is only used while settling. It's kept so that a short period needn't allocate its lists.
  work: Work = Work {},
}

pub fn Period.new() -> Period { Period {} }

pub fn Period.allocated_count(self) -> Int { @allocated }

pub fn Period.logged_count(self) -> Int { @logged.size }

pub inline fn Period.note_allocation(edit self) { @allocated += 1 }

// Keeps the statistics for a write to a field or a root, and returns whether it's a change.
pub inline fn Period.note_write(
  edit self,
  edit share: TaskStats,
  before: Slot,
  target: Slot,
) -> Bool {
  share.writes += 1
  @writes += 1
  if target == before {
    @writes_without_increase += 1
    return false
  }

  if target == nowhere { @writes_without_increase += 1 }
  true
}

// The write barrier. A new object is never logged, since all of its old fields are empty.
internal inline fn Period.write(
  edit self,
  edit slots: Slots,
  edit share: TaskStats,
  object: Slot,
  word: Size,
  target: Slot,
) {
  spec field = word - (old slots.fields).start_of(object)
  spec before = (old slots.fields).of(object)
  spec is_first_change =
    before[field] != target and (old slots.tags).state(object).phase is :counted

  proved require @is_valid(slots) and slots.tags.is_held(object) and 0 <= field < before.size
  proved require target == nowhere or slots.tags.is_held(target)
  claim @is_valid(slots) and slots.fields.of(object) == before.with_item_at(field, target)
  claim every other: Slot {
    other == object or slots.fields.is_as_in(old slots.fields, other)
  }

  claim has_counts_of(slots.tags, old slots.tags)
  claim every other: Slot {
    @from_roots(slots, other) == (old self).from_roots(old slots, other)
  }

  // It logs just the first change of an object that isn't new, and marks it so as not to again.
  claim @logged == if is_first_change { old @logged + [object] } else { old @logged }
  claim share.objects_logged == old share.objects_logged + Int(is_first_change)
  claim if is_first_change { slots.tags.state(object).phase is :logged }

  if not @note_write(edit share, slots.fields.words[word], target) { return }
  if not slots.tags.has_flag(object, is_logged) {
    if not slots.tags.has_flag(object, is_new) {
      return @log_and_write(edit slots, edit share, object, word, target)
    }

    if slots.tags.has_flag(target, is_new) { @cycles.note_link(edit slots.tags, object, target) }
  }

  slots.fields.store(object, word, target)
  proof write_keeps_period(old self, old slots, self, slots, object, field, target)
}

fn Period.log_and_write(
  edit self,
  edit slots: Slots,
  edit share: TaskStats,
  object: Slot,
  word: Size,
  target: Slot,
) {
  spec field = word - (old slots.fields).start_of(object)
  spec before = (old slots.fields).of(object)

  proved require @is_valid(slots) and slots.tags.state(object).phase is :counted
  proved require 0 <= field < before.size and (target == nowhere or slots.tags.is_held(target))
  claim @is_valid(slots) and slots.fields.of(object) == before.with_item_at(field, target)
  claim every other: Slot {
    other == object or slots.fields.is_as_in(old slots.fields, other)
  }

  claim has_counts_of(slots.tags, old slots.tags) and slots.tags.state(object).phase is :logged
  claim every other: Slot {
    @from_roots(slots, other) == (old self).from_roots(old slots, other)
  }

  claim @logged == old @logged + [object] and share.objects_logged == old share.objects_logged + 1

  slots.tags.log(object)
  @logged.push(object)
  slots.fields.append(object, edit @old_fields)
  share.objects_logged += 1
  proof logging_keeps_period(old self, old slots, self, slots, object)
  spec once_logged = slots
  slots.fields.store(object, word, target)
  proof slots.stays_valid(once_logged)
  proof write_keeps_period(self, once_logged, self, slots, object, field, target)
}

// Brings the counts up to date, and frees the objects whose count is zero, along with their values.
internal fn Period.settle<T: Owned>(
  edit self,
  edit slots: Slots,
  edit roots: Roots,
  edit values: Values<T>,
) -> Stats {
  proved require @is_valid(slots) and @agrees_with(slots, roots)
  claim @is_valid(slots) and @agrees_with(slots, roots)
  claim result.objects_logged == old @logged.size and @logged.is_empty()
  claim is_settled(slots, roots) and only_frees(slots, old slots) and @is_at_start(slots, roots)
  claim keeps_what_is_held_up(slots, old slots, roots) and roots.has_roots_of(old roots)

  logged_fields = @old_fields.size

  // Every increase comes first. After that a count only falls, so one that reaches zero stays
  // there.
  lost = apply_increases(
    edit @work,
    @logged,
    @old_fields.take(),
    edit @cycles,
    edit slots.tags,
    slots.fields,
    edit roots,
  )
  spec increased = slots
  free_uncounted(edit @work, edit slots, edit values)
  proof same_counted_fields(increased.tags, increased.fields, slots.tags, slots.fields)
  proof nothing_held_up_is_freed(increased, slots, roots)
  apply_decreases(edit @work, lost, edit slots, roots, edit values)
  proof exact_counts_are_settled(slots, roots)

  @give_back_memory(lost, logged_fields)
  stats = @start_next()
  proof @starts_settled(slots, roots)
  stats
}

// The next period keeps the memory that a log or a chunk needed, and the rest is given back.
inline fn Period.give_back_memory(edit self, take lost: List<Slot>, logged_fields: Size) {
  // The lost references were listed in the old fields' memory, which lost roots may have grown.
  if lost.size <= logged_fields + chunk_objects {
    lost.clear()
    @old_fields = lost
  }

  // These lists have had no objects but the new ones and the freed ones.
  if @allocated + @work.done.freed > chunk_objects {
    @work.to_scan = []
    @cycles = NewCycleFinder.new()
  }
}

// Empties the log and the tallies, and returns the statistics of the period that has been settled.
inline fn Period.start_next(edit self) -> Stats {
  var stats = replace(edit @work.done, Stats {})
  stats.objects_logged = @logged.size
  @logged.clear()
  stats.allocated = replace(edit @allocated, 0)
  stats.writes = replace(edit @writes, 0)
  stats.eager_increases = stats.writes - replace(edit @writes_without_increase, 0)

  // Both ways of counting end with the same counts, so each increase that was avoided also avoided
  // a decrease. That saves reading the fields of the objects that were never counted.
  stats.eager_decreases = stats.decreases + (stats.eager_increases - stats.increases)
  stats
}
