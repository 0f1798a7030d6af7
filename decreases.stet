// The second half of a settling, which takes the lost references out of the counts, and frees the
// objects that are left at zero. Every increase has to come first.

part proofs/decreases

import ./chunks { Scan, Work, lookahead }
import ./counts {
  are_all_counted, counted_field_is_a_reference, counted_fields, counted_references,
  fields_are_among_references, has_exact_counts, has_no_zeros, is_at_zero, is_increased,
  keeps_what_is_held_up, one_more_is_counted, only_frees, references_from, same_counted_fields,
  sums_split, sums_step,
}
import ./roots { Roots }
import ./slots { Slots }
import ./tags { Slot, State, Tags, nowhere }
import ./values { Values }

// An object that's still new got no increase and gave none, so its fields needn't even be read.
internal fn free_uncounted<T: Owned>(edit work: Work, edit slots: Slots, edit values: Values<T>) {
  proved require slots.is_valid()
  claim slots.is_valid() and slots.is_swept()
  claim every slot: Slot {
    if (old slots.tags).is_newborn(slot) {
      slots.has_freed(old slots, slot)
    } else {
      slots.is_as_in(old slots, slot)
    }
  }

  claim work.targets == old work.targets and work.to_scan == old work.to_scan

  slots.sweep((page, born, survivors) => {
    values.keep_only(page, survivors)
    work.done.freed_uncounted += (born & ~survivors).count_ones()
  })

  work.done.freed = work.done.freed_uncounted
}

// Takes the lost references out of the counts, and frees each object that reaches zero.
internal fn apply_decreases<T: Owned>(
  edit work: Work,
  lost: [Slot],
  edit slots: Slots,
  roots: Roots,
  edit values: Values<T>,
) {
  proved require slots.is_valid() and slots.is_swept() and are_all_counted(slots.tags)
  proved require is_increased(slots.tags, slots.fields, roots, lost) and has_no_zeros(slots.tags)
  proved require work.is_idle()
  claim has_exact_counts(slots, roots) and only_frees(slots, old slots)
  claim keeps_what_is_held_up(slots, old slots, roots) and work.is_idle()

  work.done.decreases += decrease_all(edit slots.tags, lost, edit work.to_scan)
  proof same_counted_fields(old slots.tags, slots.fields, slots.tags, slots.fields)
  var scan = Scan.new()
  while scan.has_more(work.to_scan) {
    invariant is_freeing(slots, roots, work.to_scan, scan) and work.targets.is_empty()

    // No chunk frees an object that anything refers to, so each keeps what's held up.
    invariant only_frees(slots, old slots) and keeps_what_is_held_up(slots, old slots, roots)

    free_chunk(edit work, edit scan, edit slots, roots, edit values)
  }
}

// Frees the dead objects that the next chunk finishes reading, and lists those that it leaves at
// zero.
inline fn free_chunk<T: Owned>(
  edit work: Work,
  edit scan: Scan,
  edit slots: Slots,
  _roots: Roots,
  edit values: Values<T>,
) {
  proved require is_freeing(slots, _roots, work.to_scan, scan) and work.targets.is_empty()
  proved require scan.has_more(work.to_scan)
  claim is_freeing(slots, _roots, work.to_scan, scan) and work.targets.is_empty()
  claim only_frees(slots, old slots) and keeps_what_is_held_up(slots, old slots, _roots)

  first = scan.read_chunk(slots.fields, edit work.to_scan, edit work.targets)
  proof sums_split(slots.fields, work.to_scan, first)
  values.drop_all(work.to_scan[first..])
  release_all(edit slots, work.to_scan[first..])
  work.done.freed += work.to_scan.size - first
  work.to_scan.truncate(first)
  spec released = slots
  proof if scan.begun is some(object) {
    fields_are_among_references(slots.tags, slots.fields, object)
  }

  work.done.decreases += decrease_all(edit slots.tags, work.targets, edit work.to_scan)
  work.targets.clear()
  proof slots.stays_valid(released)
  proof same_counted_fields(released.tags, slots.fields, slots.tags, slots.fields)
  proof only_the_unreferenced_are_freed(old slots, slots, _roots)
}

internal inline fn release_all(edit slots: Slots, objects: [Slot]) {
  proved require slots.is_valid() and slots.is_swept()
  proved require every slot: Slot { objects.count_of(slot) <= Int(is_at_zero(slots.tags, slot)) }
  claim has_released(slots, old slots, objects)

  for at, object in objects {
    invariant has_released(slots, old slots, objects[..at])

    spec before = slots
    proof sums_step(old slots.fields, objects, at)
    slots.release(object)
    proof one_more_is_counted(slots.tags, slots.fields, before.tags, before.fields, object)
  }
}

// Returns how many targets there are. Those whose counts reach zero are added to `dead`.
inline fn decrease_all(edit tags: Tags, targets: [Slot], edit dead: List<Slot>) -> Size {
  proved require every target: Slot { targets.count_of(target) <= tags.state(target).count }
  claim has_decreased(tags, old tags, targets, dead, old dead)

  for at, object in targets {
    invariant has_decreased(tags, old tags, targets[..at], dead, old dead)

    if targets.get(at + lookahead) is some(ahead) { tags.prefetch(ahead) }
    if tags.decrease(object) { dead.push(object) }
  }

  targets.size
}
