// Records what changes during a period, and settles the counts at its end.
//
// Counts always describe the heap as it was at the last settling. Writes leave them alone.

part proofs/period

import ./chunks {
  Work, chunk_fields, chunk_objects, gather_fields, is_last_too_large, lookahead, scan_last_chunk,
  scan_part,
}
import ./counts {
  all_references_are_counted, count_steps, counted_references, counts_all_references,
  exact_counts_are_settled, field_total, has_counts_of, has_no_logged, has_no_zeros, holds_all,
  holds_all_roots, is_increased, is_settled, is_sound, keeps_what_is_held_up,
  nothing_held_up_is_freed, one_more_is_counted, one_object_differs, only_frees,
  only_held_are_referred_to, overwriting_extends, references_from, references_in,
  same_counted_fields, settled_counts_are_exact, sums_split, sums_step,
}
import ./decreases { apply_decreases, free_uncounted }
import ./fields { Fields }
import ./new_cycles { NewCycleFinder, meets_every_cycle }
import ./roots { Change, Roots }
import ./slots { Slots }
import ./stats { Stats, TaskStats }
import ./tags { Slot, State, Tags, is_logged, is_new, nowhere }
import ./values { Values }

// The lists are emptied at each settling. They keep the memory that the log and a chunk need.
pub type Period {
  logged: List<Slot> = [],
  old_fields: List<Slot> = [],  // Those of each logged object, in the same order.
  cycles: NewCycleFinder = NewCycleFinder.new(),
  stats: Stats = Stats {},

  // The writes that counting every write would make no increase for. There are usually fewer of
  // these, so they're the ones that are tallied.
  writes_without_increase: Int = 0,

  work: Work = Work {},
}

pub fn Period.new() -> Period { Period {} }

pub fn Period.allocated_count(self) -> Int { @stats.allocated }

pub fn Period.logged_count(self) -> Int { @logged.size }

pub inline fn Period.note_allocation(edit self) { @stats.allocated += 1 }

// Keeps the statistics for a write to a field or a root, and returns whether it's a change.
pub inline fn Period.note_write(
  edit self,
  edit share: TaskStats,
  before: Slot,
  target: Slot,
) -> Bool {
  share.writes += 1
  @stats.writes += 1
  if target == before {
    @writes_without_increase += 1
    return false
  }

  if target == nowhere { @writes_without_increase += 1 }
  true
}

// The write barrier. A new object is never logged, since all of its old fields are empty.
internal inline fn Period.write(
  edit self,
  edit slots: Slots,
  edit share: TaskStats,
  object: Slot,
  word: Size,
  target: Slot,
) {
  spec field = word - (old slots.fields).start_of(object)
  spec before = (old slots.fields).of(object)
  spec is_first_change =
    before[field] != target and (old slots.tags).state(object).phase is :counted

  proved require @is_valid(slots) and slots.tags.is_held(object) and 0 <= field < before.size
  proved require target == nowhere or slots.tags.is_held(target)
  claim @is_valid(slots) and slots.fields.of(object) == before.with_item_at(field, target)
  claim every other: Slot {
    other == object or slots.fields.is_as_in(old slots.fields, other)
  }

  claim has_counts_of(slots.tags, old slots.tags)
  claim every other: Slot {
    @from_roots(slots, other) == (old self).from_roots(old slots, other)
  }

  // It logs just the first change of an object that isn't new, and marks it so as not to again.
  claim @logged == if is_first_change { old @logged + [object] } else { old @logged }
  claim share.objects_logged == old share.objects_logged + Int(is_first_change)
  claim if is_first_change { slots.tags.state(object).phase is :logged }

  if not @note_write(edit share, slots.fields.words[word], target) { return }
  if not slots.tags.has_flag(object, is_logged) {
    if not slots.tags.has_flag(object, is_new) {
      return @log_and_write(edit slots, edit share, object, word, target)
    }

    if slots.tags.has_flag(target, is_new) { @cycles.note_link(edit slots.tags, object, target) }
  }

  slots.fields.store(object, word, target)
  proof write_keeps_period(old self, old slots, self, slots, object, field, target)
}

fn Period.log_and_write(
  edit self,
  edit slots: Slots,
  edit share: TaskStats,
  object: Slot,
  word: Size,
  target: Slot,
) {
  spec field = word - (old slots.fields).start_of(object)
  spec before = (old slots.fields).of(object)

  proved require @is_valid(slots) and slots.tags.state(object).phase is :counted
  proved require 0 <= field < before.size and (target == nowhere or slots.tags.is_held(target))
  claim @is_valid(slots) and slots.fields.of(object) == before.with_item_at(field, target)
  claim every other: Slot {
    other == object or slots.fields.is_as_in(old slots.fields, other)
  }

  claim has_counts_of(slots.tags, old slots.tags) and slots.tags.state(object).phase is :logged
  claim every other: Slot {
    @from_roots(slots, other) == (old self).from_roots(old slots, other)
  }

  claim @logged == old @logged + [object] and share.objects_logged == old share.objects_logged + 1

  slots.tags.log(object)
  @logged.push(object)
  slots.fields.append(object, edit @old_fields)
  share.objects_logged += 1
  proof logging_keeps_period(old self, old slots, self, slots, object)
  spec once_logged = slots
  slots.fields.store(object, word, target)
  proof slots.stays_valid(once_logged)
  proof write_keeps_period(self, once_logged, self, slots, object, field, target)
}

// Brings the counts up to date, and frees the objects whose count is zero, along with their values.
internal fn Period.settle<T: Owned>(
  edit self,
  edit slots: Slots,
  edit roots: Roots,
  edit values: Values<T>,
) -> Stats {
  proved require @is_valid(slots) and @agrees_with(slots, roots)
  claim @is_valid(slots) and @agrees_with(slots, roots)
  claim result.objects_logged == old @logged.size and @logged.is_empty()
  claim is_settled(slots, roots) and only_frees(slots, old slots) and @is_at_start(slots, roots)
  claim keeps_what_is_held_up(slots, old slots, roots) and roots.has_roots_of(old roots)

  @stats.objects_logged = @logged.size
  @stats.eager_increases = @stats.writes - replace(edit @writes_without_increase, 0)
  logged_fields = @old_fields.size

  // Every increase comes first. After that a count only falls, so one that reaches zero stays
  // there.
  @apply_increases(edit slots.tags, slots.fields, edit roots)
  has_outgrown_log = @old_fields.size > logged_fields + chunk_objects
  spec increased = slots
  free_uncounted(edit @work, edit slots, edit values)
  proof same_counted_fields(increased.tags, increased.fields, slots.tags, slots.fields)
  proof nothing_held_up_is_freed(increased, slots, roots)
  apply_decreases(edit @work, @old_fields, edit slots, roots, edit values)
  @old_fields.clear()
  @stats = @stats.plus(replace(edit @work.done, Stats {}))

  // Many lost roots, or many objects, would otherwise leave these lists large for good.
  if has_outgrown_log { @old_fields = [] }
  if @stats.allocated + @stats.freed > chunk_objects {
    @work.to_scan = []
    @cycles = NewCycleFinder.new()
  }

  proof exact_counts_are_settled(slots, roots)
  proof @starts_settled(slots, roots)

  // Both ways of counting end with the same counts, so each increase that was avoided also avoided
  // a decrease. That saves reading the fields of the objects that were never counted.
  @stats.eager_decreases = @stats.decreases + (@stats.eager_increases - @stats.increases)
  replace(edit @stats, Stats {})
}

// Counts every reference that has been gained, and leaves the lost ones in `old_fields`. An object
// that's still new afterward is one that counting every write would free.
inline fn Period.apply_increases(edit self, edit tags: Tags, fields: Fields, edit roots: Roots) {
  proved require @has_valid_log(tags, fields) and is_sound(tags, fields) and has_no_zeros(tags)
  proved require @cycles.is_valid(tags, fields) and holds_all_roots(tags, roots)
  proved require every target: Slot {
    target == nowhere or @surplus(tags, fields, target) == roots.counted(target)
  }

  claim is_increased(tags, fields, roots, @old_fields) and @work.is_idle()
  claim @cycles.is_idle() and @logged.is_empty()
  claim tags.has_objects_of(old tags) and has_no_zeros(tags)
  claim counts_all_references(tags, fields, roots) and meets_every_cycle(tags, fields, [])
  claim roots.has_roots_of(old roots) and roots.are_counted()
  claim @stats.objects_logged == old @stats.objects_logged

  if not @logged.is_empty() { @compare_logged(edit tags, fields) }
  @compare_roots(edit tags, fields, edit roots)
  @count_survivors(edit tags, fields)
  prove is_increased(tags, fields, roots, @old_fields) and has_grown(tags, old tags)
  spec searched = tags
  on_cycles = @cycles.drain(edit tags, fields)
  proof same_counted_fields(searched, fields, tags, fields)
  @admit_all(edit tags, fields, on_cycles)
  @count_survivors(edit tags, fields)
  proof all_references_are_counted(tags, fields, roots)
  proof cycles_are_kept(searched, tags, fields, on_cycles)
  prove every object in on_cycles { tags.state(object).count > 0 }
}

// Counts the references that logged objects have gained, and leaves the ones that they've lost in
// `old_fields`.
fn Period.compare_logged(edit self, edit tags: Tags, fields: Fields) {
  proved require @has_valid_log(tags, fields) and is_sound(tags, fields)
  claim @has_increased(old self, tags, old tags) and has_no_logged(tags)
  claim @logged.is_empty() and @old_fields.count_of(nowhere) == 0
  claim every target: Slot {
    target == nowhere
      or @surplus(tags, fields, target) == (old self).surplus(old tags, fields, target)
  }

  var first = 0, compared = 0, lost = 0
  while first < @logged.size {
    invariant @has_increased(old self, tags, old tags) and @logged == old @logged
    invariant 0 <= first <= @logged.size and lists_the_logged(@logged[first..], tags)
    invariant 0 <= lost <= compared
      and compared + field_total(fields, @logged[first..]) == @old_fields.size
    invariant every target: Slot {
      target == nowhere
        or balance(tags, fields, @work.to_scan, target)
            - @old_fields[..lost].count_of(target)
            - @old_fields[compared..].count_of(target)
          == (old self).surplus(old tags, fields, target)
    }

    end = min(first + chunk_objects, @logged.size)
    chunk = @logged[first..end]
    proof sums_split(fields, @logged[first..], end - first)
    prove is_sound(tags, fields)
    proof only_held_are_referred_to(tags, fields, chunk)
    unlog_all(edit tags, fields, chunk)
    gather_fields(fields, chunk, edit @work.targets)
    size = @work.targets.size
    lost = keep_differences(edit @old_fields, lost, compared, edit @work.targets)
    compared += size
    first = end
    @increase_targets(edit tags, fields)
  }

  @logged.clear()
  @old_fields.truncate(lost)
}

inline fn unlog_all(edit tags: Tags, _fields: Fields, objects: [Slot]) {
  proved require every slot: Slot {
    objects.count_of(slot) <= Int(tags.state(slot).phase is :logged)
  }

  claim has_unlogged(tags, old tags, _fields, objects)

  for at, object in objects {
    invariant has_unlogged(tags, old tags, _fields, objects[..at])

    spec before = tags
    proof sums_step(_fields, objects, at)
    tags.unlog(object)
    proof one_more_is_counted(before, _fields, tags, _fields, object)
  }
}

// Compares `now` with the fields in `before` from `start` on. Of the references that differ, it
// keeps those of `now`, and moves those of `before` down to `first`. Returns where these end.
fn keep_differences(edit before: [Slot], first: Size, start: Size, edit now: List<Slot>) -> Size {
  spec end = start + old now.size

  proved require first <= start and end <= before.size
  claim before.size == old before.size and result <= end and before[end..] == (old before)[end..]
  claim now.count_of(nowhere) == 0
    and before[..result].count_of(nowhere) == (old before)[..first].count_of(nowhere)
  claim every target: Slot { now.count_of(target) <= (old now).count_of(target) }
  claim every target: Slot {
    target == nowhere
      or before[..result].count_of(target) + before[end..].count_of(target) - now.count_of(target)
        == (old before)[..first].count_of(target)
          + (old before)[start..].count_of(target)
          - (old now).count_of(target)
  }

  var gained = 0, lost = first
  for at in 0..now.size {
    invariant every later in at..now.size { now[later] == (old now)[later] }
    invariant every later in start + at..before.size { before[later] == (old before)[later] }
    invariant now[..gained].count_of(nowhere) == 0
      and before[..lost].count_of(nowhere) == (old before)[..first].count_of(nowhere)
    invariant every target: Slot {
      now[..gained].count_of(target) <= (old now)[..at].count_of(target)
    }

    invariant every target: Slot {
      target == nowhere
        or before[..lost].count_of(target)
            + (old before)[start + at..].count_of(target)
            - now[..gained].count_of(target)
          == (old before)[..first].count_of(target)
            + (old before)[start..].count_of(target)
            - (old now)[..at].count_of(target)
    }

    (old_target, new_target) = (before[start + at], now[at])
    proof count_steps(old before, start + at)
    proof overwriting_extends(before, lost, old_target)
    proof overwriting_extends(now, gained, new_target)
    before[lost] = old_target
    now[gained] = new_target
    lost += Int((old_target != new_target) & (old_target != nowhere))
    gained += Int((old_target != new_target) & (new_target != nowhere))
  }

  now.truncate(gained)
  lost
}

// Counts the references that roots have gained, and adds the ones that they've lost to
// `old_fields`.
inline fn Period.compare_roots(edit self, edit tags: Tags, fields: Fields, edit roots: Roots) {
  proved require @is_ready(tags)
    and holds_all_roots(tags, roots)
    and @old_fields.count_of(nowhere) == 0
  proved require every target: Slot {
    target == nowhere or @surplus(tags, fields, target) == roots.counted(target)
  }

  claim @has_increased(old self, tags, old tags) and @logged == old @logged
  claim roots.has_roots_of(old roots) and roots.are_counted() and @old_fields.count_of(nowhere) == 0
  claim every target: Slot {
    target == nowhere or @surplus(tags, fields, target) == roots.references(target)
  }

  while roots.has_changes() {
    invariant @is_gathering(old self, tags, old tags) and roots.has_roots_of(old roots)
    invariant every target: Slot {
      target == nowhere
        or @surplus(tags, fields, target) + @work.targets.count_of(target) == roots.counted(target)
    }

    @compare_change(edit tags, fields, roots.last_change())
    roots.forget_last_change()
  }

  @increase_targets(edit tags, fields)
}

// Leaves the last of the gains in `targets`. A root that doesn't exist holds nothing.
inline fn Period.compare_change(edit self, edit tags: Tags, fields: Fields, change: Change) {
  proved require @is_gathering(self, tags, tags)
  proved require every target in change.now { target == nowhere or tags.is_held(target) }
  claim @is_gathering(old self, tags, old tags)
  claim every target: Slot {
    target == nowhere
      or @surplus(tags, fields, target)
          + @work.targets.count_of(target)
          - change.now.count_of(target)
        == (old self).surplus(old tags, fields, target)
          + (old @work.targets).count_of(target)
          - change.before.count_of(target)
  }

  (before, now) = (change.before, change.now)
  for root in 0..max(before.size, now.size) {
    invariant @is_gathering(old self, tags, old tags)
    invariant every target: Slot {
      target == nowhere
        or @surplus(tags, fields, target)
            + @work.targets.count_of(target)
            - now[..min(root, now.size)].count_of(target)
          == (old self).surplus(old tags, fields, target)
            + (old @work.targets).count_of(target)
            - before[..min(root, before.size)].count_of(target)
    }

    (old_target, new_target) = (before.get(root) else nowhere, now.get(root) else nowhere)
    if old_target == new_target { continue }
    if old_target != nowhere { @old_fields.push(old_target) }
    if new_target != nowhere { @work.targets.push(new_target) }
    if @work.targets.size == chunk_fields { @increase_targets(edit tags, fields) }
  }
}

// A new object that survives has its own references counted, which may make more of them survive.
inline fn Period.count_survivors(edit self, edit tags: Tags, fields: Fields) {
  proved require @is_ready(tags) and is_sound(tags, fields)
  claim @has_increased(old self, tags, old tags)
    and @has_log_of(old self)
    and @work.to_scan.is_empty()
  claim every target: Slot {
    target == nowhere
      or @surplus(tags, fields, target) == (old self).surplus(old tags, fields, target)
  }

  while not @work.to_scan.is_empty() {
    invariant @has_increased(old self, tags, old tags) and @has_log_of(old self)

    if is_last_too_large(fields, @work.to_scan) {
      @count_large_survivor(edit tags, fields)
      continue
    }

    first = scan_last_chunk(fields, @work.to_scan, edit @work.targets)
    proof sums_split(fields, @work.to_scan, first)
    proof only_held_are_referred_to(tags, fields, @work.to_scan[first..])
    @work.to_scan.truncate(first)
    @increase_targets(edit tags, fields)
  }
}

// Counts the references of the last object in `to_scan`, which has too many fields for one chunk.
fn Period.count_large_survivor(edit self, edit tags: Tags, fields: Fields) {
  proved require @is_ready(tags) and is_sound(tags, fields) and not @work.to_scan.is_empty()
  claim @has_increased(old self, tags, old tags) and @has_log_of(old self)
  claim every target: Slot {
    target == nowhere
      or @surplus(tags, fields, target) == (old self).surplus(old tags, fields, target)
  }

  proof sums_step(fields, @work.to_scan, @work.to_scan.size - 1)
  object = @work.to_scan.pop() else panic("there's an object to scan")
  all = fields.targets(object)
  var scanned = 0
  while scanned < all.size {
    invariant @has_increased(old self, tags, old tags) and @has_log_of(old self)
    invariant 0 <= scanned <= all.size and every target: Slot {
      target == nowhere
        or @surplus(tags, fields, target) + all[scanned..].count_of(target)
          == (old self).surplus(old tags, fields, target)
    }

    scanned = scan_part(all, scanned, edit @work.targets)
    @increase_targets(edit tags, fields)
  }
}

inline fn Period.increase_targets(edit self, edit tags: Tags, fields: Fields) {
  proved require every target: Slot { tags.is_held(target) or @work.targets.count_of(target) == 0 }
  proved require holds_all(tags, @work.to_scan)
  claim @has_increased(old self, tags, old tags) and @has_log_of(old self)
  claim every slot: Slot {
    (tags.state(slot).phase is :logged) == ((old tags).state(slot).phase is :logged)
  }

  claim every target: Slot {
    balance(tags, fields, @work.to_scan, target)
      == balance(old tags, fields, old @work.to_scan, target) + (old @work.targets).count_of(target)
  }

  for at in 0..@work.targets.size {
    invariant has_grown(tags, old tags) and holds_all(tags, @work.to_scan)
    invariant every target: Slot {
      balance(tags, fields, @work.to_scan, target)
        == balance(old tags, fields, old @work.to_scan, target)
          + @work.targets[..at].count_of(target)
    }

    if @work.targets.get(at + lookahead) is some(ahead) { tags.prefetch(ahead) }
    object = @work.targets[at]
    admit_if_new(edit tags, fields, object, edit @work.to_scan)
    spec before = tags
    tags.increase(object)
    proof same_counted_fields(before, fields, tags, fields)
  }

  @work.done.increases += @work.targets.size
  @work.targets.clear()
}

inline fn Period.admit_all(edit self, edit tags: Tags, fields: Fields, objects: [Slot]) {
  proved require holds_all(tags, @work.to_scan)
  claim identical(self, Period { ..old self, work: @work }) and @work.targets == (old @work.targets)
  claim has_admitted(tags, old tags, objects) and holds_all(tags, @work.to_scan)
  claim every target: Slot {
    balance(tags, fields, @work.to_scan, target)
      == balance(old tags, fields, old @work.to_scan, target)
  }

  for at, object in objects {
    invariant has_admitted(tags, old tags, objects[..at]) and holds_all(tags, @work.to_scan)

    admit_if_new(edit tags, fields, object, edit @work.to_scan)
  }
}

inline fn admit_if_new(edit tags: Tags, _fields: Fields, object: Slot, edit to_scan: List<Slot>) {
  spec before = (old tags).state(object)

  claim tags.is_update_of(
    old tags,
    object,
    if before.phase is :new { before.admitted() } else { before },
  )
  claim to_scan == if before.phase is :new { old to_scan + [object] } else { old to_scan }
  claim every target: Slot {
    balance(tags, _fields, to_scan, target) == balance(old tags, _fields, old to_scan, target)
  }

  if not tags.has_flag(object, is_new) { return }
  tags.admit(object)
  to_scan.push(object)
  proof one_more_is_counted(old tags, _fields, tags, _fields, object)
}
