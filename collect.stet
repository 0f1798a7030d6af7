// Frees the objects that no task can reach. Settling keeps those that are on cycles, or hang from
// them.

part proofs/collect

import ./counts {
  all_slots, are_all_counted, counted_fields, counted_references, exact_counts_are_settled,
  is_settled, only_frees, settled_counts_are_exact,
}
import ./decreases { release_all }
import ./fields { Fields }
import ./reach {
  has_no_dangling, is_reachable, lists_the_unreachable, reachable_is_held, roots_are_reachable,
  targets_are_reachable, unreachable_objects,
}
import ./roots { Roots }
import ./slots { Slots }
import ./stats { Stats }
import ./tags { Slot, State, Tags, nowhere }
import ./values { Values }

// Frees them along with their values. Call it just after a settling.
internal fn free_unreachable<T: Owned>(
  edit slots: Slots,
  roots: Roots,
  edit values: Values<T>,
) -> Stats {
  proved require slots.is_valid() and slots.is_swept() and is_settled(slots, roots)
  proved require has_no_dangling(slots, roots)
  claim slots.is_valid() and slots.is_swept() and is_settled(slots, roots)
  claim only_frees(slots, old slots) and result.objects_logged == 0
  claim every slot: Slot {
    slots.tags.is_held(slot) == is_reachable(old slots.fields, roots, slot)
  }

  proof settled_counts_are_exact(slots, roots)

  // Only they refer to each other, so this brings them all to zero, and no other object.
  garbage = unreachable_objects(slots, roots)
  lost = discount_fields(edit slots.tags, slots.fields, garbage)
  proof slots.stays_valid(old slots)
  proof only_garbage_is_at_zero(old slots, roots, garbage)
  proof reachable_is_held(old slots, roots)
  values.drop_all(garbage)
  release_all(edit slots, garbage)
  proof only_the_rest_are_counted(old slots, slots, garbage)
  proof exact_counts_are_settled(slots, roots)
  Stats { freed: garbage.size, collected: garbage.size, decreases: lost, eager_decreases: lost }
}

// Takes these objects' fields out of the counts, and returns how many of them weren't empty.
fn discount_fields(edit tags: Tags, fields: Fields, objects: [Slot]) -> Int {
  proved require fields.has_all_of(tags)
  proved require every slot: Slot {
    objects.count_of(slot) <= Int(tags.state(slot).phase is :counted)
  }

  proved require every target: Slot {
    target == nowhere or tags.state(target).count >= counted_references(tags, fields, target)
  }

  claim has_discounted(tags, old tags, fields, objects)

  var lost = 0
  for at, object in objects {
    invariant has_discounted(tags, old tags, fields, objects[..at])

    proof one_more_is_left_out(old tags, fields, objects, at)
    lost += discount(edit tags, fields.targets(object))
  }

  lost
}

inline fn discount(edit tags: Tags, targets: [Slot]) -> Int {
  proved require every target: Slot {
    target == nowhere or targets.count_of(target) <= tags.state(target).count
  }

  claim has_lost(tags, old tags, targets)

  var lost = 0
  for at, target in targets {
    invariant has_lost(tags, old tags, targets[..at])

    if target == nowhere { continue }
    _ = tags.decrease(target)
    lost += 1
  }

  lost
}
