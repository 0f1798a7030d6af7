// The second half of a settling, which takes the lost references out of the counts, and frees the
// objects that are left at zero. Every increase has to come first.

part proofs/decreases

import ./chunks { Work, is_last_too_large, lookahead, scan_last_chunk, scan_part }
import ./counts {
  all_references_are_counted, are_all_counted, counted_references, fields_are_among_references,
  has_lost, has_no_zeros, is_at_zero, is_decreasing, is_increased, keeps_what_is_held_up,
  nothing_held_up_is_freed, one_more_is_counted, only_frees, references_from, same_counted_fields,
  sums_step,
}
import ./new_cycles { meets_every_cycle }
import ./roots { Roots }
import ./slots { Slots }
import ./tags { Slot, State, Tags }
import ./values { Values }

// An object that's still new got no increase and gave none, so its fields needn't even be read.
internal fn free_uncounted<T: Owned>(edit work: Work, edit slots: Slots, edit values: Values<T>) {
  proved require slots.is_valid()
  claim slots.is_valid() and slots.is_swept()
  claim every slot: Slot {
    if (old slots.tags).is_newborn(slot) {
      slots.has_freed(old slots, slot)
    } else {
      slots.is_as_in(old slots, slot)
    }
  }

  claim work.targets == old work.targets and work.to_scan == old work.to_scan

  slots.sweep((page, born, survivors) => {
    values.keep_only(page, survivors)
    work.done.freed_uncounted += (born & ~survivors).count_ones()
  })

  work.done.freed = work.done.freed_uncounted
}

// Takes the lost references out of the counts, and frees each object that reaches zero.
internal fn apply_decreases<T: Owned>(
  edit work: Work,
  lost: [Slot],
  edit slots: Slots,
  roots: Roots,
  edit values: Values<T>,
) {
  proved require slots.is_valid() and slots.is_swept() and are_all_counted(slots.tags)
  proved require is_increased(slots.tags, slots.fields, roots, lost) and has_no_zeros(slots.tags)
  proved require work.is_idle()
  claim is_decreasing(slots, roots, []) and only_frees(slots, old slots)
  claim keeps_what_is_held_up(slots, old slots, roots) and work.is_idle()

  work.done.decreases += decrease_all(edit slots.tags, lost, edit work.to_scan)
  proof same_counted_fields(old slots.tags, slots.fields, slots.tags, slots.fields)
  while not work.to_scan.is_empty() {
    // The counts are exact by now, and `to_scan` has each object that's at zero, once.
    invariant is_decreasing(slots, roots, work.to_scan)

    if is_last_too_large(slots.fields, work.to_scan) {
      free_large_object(edit work, edit slots, roots, edit values)
    } else {
      free_last_chunk(edit work, edit slots, roots, edit values)
    }
  }
}

// Frees the last objects of `to_scan`, and adds those that only they held.
inline fn free_last_chunk<T: Owned>(
  edit work: Work,
  edit slots: Slots,
  _roots: Roots,
  edit values: Values<T>,
) {
  proved require is_decreasing(slots, _roots, work.to_scan) and work.targets.is_empty()
  claim is_decreasing(slots, _roots, work.to_scan)
    and only_frees(slots, old slots)
    and work.targets.is_empty()
  claim keeps_what_is_held_up(slots, old slots, _roots)

  first = scan_last_chunk(slots.fields, work.to_scan, edit work.targets)
  values.drop_all(work.to_scan[first..])
  release_all(edit slots, work.to_scan[first..])
  work.done.freed += work.to_scan.size - first
  work.to_scan.truncate(first)
  spec released = slots
  work.done.decreases += decrease_all(edit slots.tags, work.targets, edit work.to_scan)
  work.targets.clear()
  proof slots.stays_valid(released)
  proof same_counted_fields(released.tags, slots.fields, slots.tags, slots.fields)
  proof all_references_are_counted(old slots.tags, old slots.fields, _roots)
  prove meets_every_cycle(old slots.tags, old slots.fields, [])
  proof nothing_held_up_is_freed(old slots, slots, _roots)
}

// Frees the last object in `to_scan`, which has too many fields for one chunk. They're read where
// they are, so it's released last.
fn free_large_object<T: Owned>(
  edit work: Work,
  edit slots: Slots,
  _roots: Roots,
  edit values: Values<T>,
) {
  proved require is_decreasing(slots, _roots, work.to_scan) and work.targets.is_empty()
  proved require not work.to_scan.is_empty()
  claim is_decreasing(slots, _roots, work.to_scan)
    and only_frees(slots, old slots)
    and work.targets.is_empty()
  claim keeps_what_is_held_up(slots, old slots, _roots)

  object = work.to_scan.pop() else panic("there's an object to free")
  prove is_at_zero(slots.tags, object)
  proof fields_are_among_references(slots.tags, slots.fields, object)
  all = slots.fields.targets(object)
  var scanned = 0
  while scanned < all.size {
    invariant has_lost(slots.tags, old slots.tags, all[..scanned])
    invariant every slot: Slot {
      work.to_scan.count_of(slot) == Int(slot != object and is_at_zero(slots.tags, slot))
    }

    scanned = scan_part(all, scanned, edit work.targets)
    work.done.decreases += decrease_all(edit slots.tags, work.targets, edit work.to_scan)
    work.targets.clear()
  }

  proof same_counted_fields(old slots.tags, slots.fields, slots.tags, slots.fields)
  spec decreased = slots
  values.drop_all([object])
  slots.release(object)
  work.done.freed += 1
  proof one_more_is_counted(slots.tags, slots.fields, decreased.tags, decreased.fields, object)
  proof all_references_are_counted(old slots.tags, old slots.fields, _roots)
  prove meets_every_cycle(old slots.tags, old slots.fields, [])
  proof nothing_held_up_is_freed(old slots, slots, _roots)
}

internal inline fn release_all(edit slots: Slots, objects: [Slot]) {
  proved require slots.is_valid() and slots.is_swept()
  proved require every slot: Slot { objects.count_of(slot) <= Int(is_at_zero(slots.tags, slot)) }
  claim has_released(slots, old slots, objects)

  for at, object in objects {
    invariant has_released(slots, old slots, objects[..at])

    spec before = slots
    proof sums_step(old slots.fields, objects, at)
    slots.release(object)
    proof one_more_is_counted(slots.tags, slots.fields, before.tags, before.fields, object)
  }
}

// Returns how many targets there are. Those whose counts reach zero are added to `dead`.
inline fn decrease_all(edit tags: Tags, targets: [Slot], edit dead: List<Slot>) -> Size {
  proved require every target: Slot { targets.count_of(target) <= tags.state(target).count }
  claim has_decreased(tags, old tags, targets, dead, old dead)

  for at, object in targets {
    invariant has_decreased(tags, old tags, targets[..at], dead, old dead)

    if targets.get(at + lookahead) is some(ahead) { tags.prefetch(ahead) }
    if tags.decrease(object) { dead.push(object) }
  }

  targets.size
}
