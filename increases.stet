// The first half of a settling, which counts the references that the period has gained, and lists
// the ones that it has lost. No count falls here, and nothing is freed.

part proofs/increases

import ./chunks { Scan, Work, chunk_fields, chunk_objects, gather_fields, lookahead }
import ./counts {
  all_references_are_counted, count_steps, counted_references, counts_all_references, field_total,
  has_no_logged, has_no_zeros, holds_all, holds_all_roots, is_increased, is_log, is_sound,
  lists_the_logged, one_more_is_counted, only_held_are_referred_to, overwriting_extends,
  references_from, same_counted_fields, sums_split, sums_step, surplus,
}
import ./fields { Fields }
import ./new_cycles { NewCycleFinder, meets_every_cycle }
import ./roots { Change, Roots }
import ./tags { Slot, State, Tags, is_new, nowhere }

// Counts every reference that has been gained, and returns the lost ones, in the memory that
// `old_fields` had. An object that's still new afterward is one that counting every write would
// free.
internal inline fn apply_increases(
  edit work: Work,
  logged: [Slot],
  take old_fields: List<Slot>,
  edit cycles: NewCycleFinder,
  edit tags: Tags,
  fields: Fields,
  edit roots: Roots,
) -> List<Slot> {
  proved require work.is_idle() and is_log(logged, old_fields, tags, fields)
  proved require is_sound(tags, fields) and has_no_zeros(tags)
  proved require cycles.is_valid(tags, fields) and holds_all_roots(tags, roots)
  proved require every target: Slot {
    target == nowhere or surplus(tags, fields, old_fields, target) == roots.counted(target)
  }

  claim is_increased(tags, fields, roots, result) and work.is_idle() and cycles.is_idle()
  claim tags.has_objects_of(old tags) and has_no_zeros(tags)
  claim counts_all_references(tags, fields, roots) and meets_every_cycle(tags, fields, [])
  claim roots.has_roots_of(old roots) and roots.are_counted()

  var lost = compare_logged(edit work, logged, old_fields, edit tags, fields)
  compare_roots(edit work, edit lost, edit tags, fields, edit roots)
  count_survivors(edit work, edit tags, fields)
  prove is_increased(tags, fields, roots, lost) and has_grown(tags, old tags)
  spec searched = tags
  on_cycles = cycles.drain(edit tags, fields)
  proof same_counted_fields(searched, fields, tags, fields)
  if not on_cycles.is_empty() {
    admit_all(edit work, edit tags, fields, on_cycles)
    count_survivors(edit work, edit tags, fields)
  }

  proof all_references_are_counted(tags, fields, roots)
  proof cycles_are_kept(searched, tags, fields, on_cycles)
  prove every object in on_cycles { tags.state(object).count > 0 }
  lost
}

// Counts the references that logged objects have gained, and returns the ones that they've lost.
// Those are written over the old fields that have been compared, so they need no more memory.
inline fn compare_logged(
  edit work: Work,
  logged: [Slot],
  take old_fields: List<Slot>,
  edit tags: Tags,
  fields: Fields,
) -> List<Slot> {
  proved require work.is_idle() and is_log(logged, old_fields, tags, fields)
  proved require is_sound(tags, fields)
  claim has_increased(work, tags, old tags) and has_no_logged(tags)
  claim result.count_of(nowhere) == 0
  claim every target: Slot {
    target == nowhere
      or balance(tags, fields, work.to_scan, target) - result.count_of(target)
        == surplus(old tags, fields, old old_fields, target)
  }

  if logged.is_empty() { return old_fields }
  var first = 0, compared = 0, lost = 0
  while first < logged.size {
    invariant has_increased(work, tags, old tags)
    invariant 0 <= first <= logged.size and lists_the_logged(logged[first..], tags)
    invariant 0 <= lost <= compared
      and compared + field_total(fields, logged[first..]) == old_fields.size
    invariant every target: Slot {
      target == nowhere
        or balance(tags, fields, work.to_scan, target)
            - old_fields[..lost].count_of(target)
            - old_fields[compared..].count_of(target)
          == surplus(old tags, fields, old old_fields, target)
    }

    end = min(first + chunk_objects, logged.size)
    chunk = logged[first..end]
    proof sums_split(fields, logged[first..], end - first)
    prove is_sound(tags, fields)
    proof only_held_are_referred_to(tags, fields, chunk)
    unlog_all(edit tags, fields, chunk)
    gather_fields(fields, chunk, edit work.targets)
    size = work.targets.size
    lost = keep_differences(edit old_fields, lost, compared, edit work.targets)
    compared += size
    first = end
    increase_targets(edit work, edit tags, fields)
  }

  old_fields.truncate(lost)
  old_fields
}

inline fn unlog_all(edit tags: Tags, _fields: Fields, objects: [Slot]) {
  proved require every slot: Slot {
    objects.count_of(slot) <= Int(tags.state(slot).phase is :logged)
  }

  claim has_unlogged(tags, old tags, _fields, objects)

  for at, object in objects {
    invariant has_unlogged(tags, old tags, _fields, objects[..at])

    spec before = tags
    proof sums_step(_fields, objects, at)
    tags.unlog(object)
    proof one_more_is_counted(before, _fields, tags, _fields, object)
  }
}

// Compares `now` with the fields in `before` from `start` on. Of the references that differ, it
// keeps those of `now`, and moves those of `before` down to `first`. Returns where these end.
fn keep_differences(edit before: [Slot], first: Size, start: Size, edit now: List<Slot>) -> Size {
  spec end = start + old now.size

  proved require first <= start and end <= before.size
  claim before.size == old before.size and result <= end and before[end..] == (old before)[end..]
  claim now.count_of(nowhere) == 0
    and before[..result].count_of(nowhere) == (old before)[..first].count_of(nowhere)
  claim every target: Slot { now.count_of(target) <= (old now).count_of(target) }
  claim every target: Slot {
    target == nowhere
      or before[..result].count_of(target) + before[end..].count_of(target) - now.count_of(target)
        == (old before)[..first].count_of(target)
          + (old before)[start..].count_of(target)
          - (old now).count_of(target)
  }

  var gained = 0, lost = first
  for at in 0..now.size {
    invariant every later in at..now.size { now[later] == (old now)[later] }
    invariant every later in start + at..before.size { before[later] == (old before)[later] }
    invariant now[..gained].count_of(nowhere) == 0
      and before[..lost].count_of(nowhere) == (old before)[..first].count_of(nowhere)
    invariant every target: Slot {
      now[..gained].count_of(target) <= (old now)[..at].count_of(target)
    }

    invariant every target: Slot {
      target == nowhere
        or before[..lost].count_of(target)
            + (old before)[start + at..].count_of(target)
            - now[..gained].count_of(target)
          == (old before)[..first].count_of(target)
            + (old before)[start..].count_of(target)
            - (old now)[..at].count_of(target)
    }

    (old_target, new_target) = (before[start + at], now[at])
    proof count_steps(old before, start + at)
    proof overwriting_extends(before, lost, old_target)
    proof overwriting_extends(now, gained, new_target)
    before[lost] = old_target
    now[gained] = new_target
    lost += Int((old_target != new_target) & (old_target != nowhere))
    gained += Int((old_target != new_target) & (new_target != nowhere))
  }

  now.truncate(gained)
  lost
}

// Counts the references that roots have gained, and adds the ones that they've lost to `lost`.
inline fn compare_roots(
  edit work: Work,
  edit lost: List<Slot>,
  edit tags: Tags,
  fields: Fields,
  edit roots: Roots,
) {
  proved require is_ready(work, tags) and holds_all_roots(tags, roots)
  proved require lost.count_of(nowhere) == 0
  proved require every target: Slot {
    target == nowhere or from_roots(work, lost, tags, fields, target) == roots.counted(target)
  }

  claim has_increased(work, tags, old tags) and lost.count_of(nowhere) == 0
  claim roots.has_roots_of(old roots) and roots.are_counted()
  claim every target: Slot {
    target == nowhere or from_roots(work, lost, tags, fields, target) == roots.references(target)
  }

  while roots.has_changes() {
    invariant is_gathering(work, lost, tags, old tags) and roots.has_roots_of(old roots)
    invariant every target: Slot {
      target == nowhere or from_roots(work, lost, tags, fields, target) == roots.counted(target)
    }

    compare_change(edit work, edit lost, edit tags, fields, roots.last_change())
    roots.forget_last_change()
  }

  increase_targets(edit work, edit tags, fields)
}

// Leaves the last of the gains in `targets`.
inline fn compare_change(
  edit work: Work,
  edit lost: List<Slot>,
  edit tags: Tags,
  fields: Fields,
  change: Change,
) {
  proved require is_gathering(work, lost, tags, tags)
  proved require every target in change.now { target == nowhere or tags.is_held(target) }
  claim is_gathering(work, lost, tags, old tags)
  claim every target: Slot {
    target == nowhere
      or from_roots(work, lost, tags, fields, target) - change.now.count_of(target)
        == from_roots(old work, old lost, old tags, fields, target) - change.before.count_of(target)
  }

  // Most roots haven't changed, so this loop does as little as it can to pass over one.
  (before, now) = (change.before, change.now)
  in_both = min(before.size, now.size)
  for root in 0..in_both {
    invariant is_gathering(work, lost, tags, old tags)
    invariant every target: Slot {
      target == nowhere
        or from_roots(work, lost, tags, fields, target) - now[..root].count_of(target)
          == from_roots(old work, old lost, old tags, fields, target)
            - before[..root].count_of(target)
    }

    (old_target, new_target) = (before[root], now[root])
    if old_target == new_target { continue }
    if old_target != nowhere { lost.push(old_target) }
    gather_gain(edit work, edit tags, fields, new_target)
  }

  // The rest are roots that went with a task that has ended, or came with one that has started.
  for root in in_both..before.size {
    invariant lost.count_of(nowhere) == 0
    invariant every target: Slot {
      target == nowhere
        or from_roots(work, lost, tags, fields, target) - now[..in_both].count_of(target)
          == from_roots(old work, old lost, old tags, fields, target)
            - before[..root].count_of(target)
    }

    if before[root] != nowhere { lost.push(before[root]) }
  }

  for root in in_both..now.size {
    invariant is_gathering(work, lost, tags, old tags)

    gather_gain(edit work, edit tags, fields, now[root])
  }
}

// Adds what a root has gained, if anything, to `targets`, and counts those once they fill a chunk.
inline fn gather_gain(edit work: Work, edit tags: Tags, fields: Fields, gained: Slot) {
  proved require is_gathering(work, [], tags, tags) and (gained == nowhere or tags.is_held(gained))
  claim is_gathering(work, [], tags, old tags)
  claim every target: Slot {
    target == nowhere
      or from_roots(work, [], tags, fields, target)
        == from_roots(old work, [], old tags, fields, target) + Int(target == gained)
  }

  if gained == nowhere { return }
  work.targets.push(gained)
  if work.targets.size == chunk_fields { increase_targets(edit work, edit tags, fields) }
}

// A new object that survives has its own references counted, which may make more of them survive.
inline fn count_survivors(edit work: Work, edit tags: Tags, fields: Fields) {
  proved require is_ready(work, tags) and is_sound(tags, fields)
  claim has_increased(work, tags, old tags) and work.to_scan.is_empty()
  claim every target: Slot {
    target == nowhere
      or balance(tags, fields, work.to_scan, target)
        == balance(old tags, fields, old work.to_scan, target)
  }

  var scan = Scan.new()
  while scan.has_more(work.to_scan) {
    invariant if scan.begun is some(object) { tags.is_held(object) }
    invariant every target: Slot {
      target == nowhere
        or balance(tags, fields, work.to_scan, target) + scan.unread(fields, target)
          == balance(old tags, fields, old work.to_scan, target)
    }

    proof only_held_are_referred_to(tags, fields, work.to_scan)
    first = scan.read_chunk(fields, edit work.to_scan, edit work.targets)
    work.to_scan.truncate(first)
    increase_targets(edit work, edit tags, fields)
  }
}

inline fn increase_targets(edit work: Work, edit tags: Tags, fields: Fields) {
  proved require every target: Slot { tags.is_held(target) or work.targets.count_of(target) == 0 }
  proved require holds_all(tags, work.to_scan)
  claim has_increased(work, tags, old tags)
  claim every slot: Slot {
    (tags.state(slot).phase is :logged) == ((old tags).state(slot).phase is :logged)
  }

  claim every target: Slot {
    balance(tags, fields, work.to_scan, target)
      == balance(old tags, fields, old work.to_scan, target) + (old work.targets).count_of(target)
  }

  for at in 0..work.targets.size {
    invariant has_grown(tags, old tags) and holds_all(tags, work.to_scan)
    invariant every target: Slot {
      balance(tags, fields, work.to_scan, target)
        == balance(old tags, fields, old work.to_scan, target) + work.targets[..at].count_of(target)
    }

    if work.targets.get(at + lookahead) is some(ahead) { tags.prefetch(ahead) }
    object = work.targets[at]
    admit_if_new(edit tags, fields, object, edit work.to_scan)
    spec before = tags
    tags.increase(object)
    proof same_counted_fields(before, fields, tags, fields)
  }

  work.done.increases += work.targets.size
  work.targets.clear()
}

inline fn admit_all(edit work: Work, edit tags: Tags, fields: Fields, objects: [Slot]) {
  proved require holds_all(tags, work.to_scan)
  claim work.targets == old work.targets
  claim has_admitted(tags, old tags, objects) and holds_all(tags, work.to_scan)
  claim every target: Slot {
    balance(tags, fields, work.to_scan, target)
      == balance(old tags, fields, old work.to_scan, target)
  }

  for at, object in objects {
    invariant has_admitted(tags, old tags, objects[..at]) and holds_all(tags, work.to_scan)

    admit_if_new(edit tags, fields, object, edit work.to_scan)
  }
}

inline fn admit_if_new(edit tags: Tags, _fields: Fields, object: Slot, edit to_scan: List<Slot>) {
  spec before = (old tags).state(object)

  claim tags.is_update_of(
    old tags,
    object,
    if before.phase is :new { before.admitted() } else { before },
  )
  claim to_scan == if before.phase is :new { old to_scan + [object] } else { old to_scan }
  claim every target: Slot {
    balance(tags, _fields, to_scan, target) == balance(old tags, _fields, old to_scan, target)
  }

  if not tags.has_flag(object, is_new) { return }
  tags.admit(object)
  to_scan.push(object)
  proof one_more_is_counted(old tags, _fields, tags, _fields, object)
}
