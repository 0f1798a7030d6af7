// What it means for the counts to be right. Settling, collecting and the public calls all state
// their claims in these terms. None of this is compiled.

part proofs/counts, proofs/sums

import ./fields { Fields }
import ./new_cycles { counts_all_links, is_missed, meets_every_cycle }
import ./roots { Roots }
import ./slots { Slots }
import ./tags { Slot, State, Tags, nowhere }

// Whether every object has its fields, and none of those refers to a free slot.
pub spec fn is_sound(tags: Tags, fields: Fields) -> Bool {
  fields.has_all_of(tags) and every holder: Slot {
    every target in fields.of(holder) {
      not tags.is_held(holder) or target == nowhere or tags.is_held(target)
    }
  }
}

pub spec fn has_no_zeros(tags: Tags) -> Bool {
  every slot: Slot { not tags.is_old(slot) or tags.state(slot).count > 0 }
}

pub spec fn has_no_logged(tags: Tags) -> Bool {
  every slot: Slot { tags.state(slot).phase is not :logged }
}

pub spec fn are_all_counted(tags: Tags) -> Bool {
  every slot: Slot { tags.state(slot).phase is :free | :counted }
}

pub spec fn is_at_zero(tags: Tags, slot: Slot) -> Bool {
  tags.state(slot).phase is :counted and tags.state(slot).count == 0
}

pub spec fn holds_all(tags: Tags, objects: [Slot]) -> Bool {
  every object in objects { tags.is_held(object) }
}

pub spec fn holds_all_roots(tags: Tags, roots: Roots) -> Bool {
  every target: Slot {
    target == nowhere or tags.is_held(target) or roots.references(target) == 0
  }
}

// Whether each slot has the same object, with the same count, and it's new if it was.
pub spec fn has_counts_of(tags: Tags, before: Tags) -> Bool {
  tags.has_objects_of(before) and every slot: Slot {
    tags.state(slot).count == before.state(slot).count
      and tags.is_newborn(slot) == before.is_newborn(slot)
  }
}

pub spec fn lists_the_logged(objects: [Slot], tags: Tags) -> Bool {
  every slot: Slot {
    objects.count_of(slot) == Int(tags.state(slot).phase is :logged)
  }
}

// Whether it lists each logged object once, with as many old fields as they have.
pub spec fn is_log(logged: [Slot], old_fields: [Slot], tags: Tags, fields: Fields) -> Bool {
  lists_the_logged(logged, tags) and old_fields.size == field_total(fields, logged)
}

// The part of a count that's left without the fields of unchanged old objects, and these others.
pub spec fn surplus(tags: Tags, fields: Fields, others: [Slot], target: Slot) -> Int {
  tags.state(target).count - counted_references(tags, fields, target) - others.count_of(target)
}

pub spec fn counts_all_references(tags: Tags, fields: Fields, roots: Roots) -> Bool {
  counts_all_links(tags, fields) and every target: Slot {
    target == nowhere or tags.state(target).count >= roots.references(target)
  }
}

// Whether the counts have all that was gained, and still have all that was lost.
pub spec fn is_increased(tags: Tags, fields: Fields, roots: Roots, lost: [Slot]) -> Bool {
  has_no_logged(tags) and lost.count_of(nowhere) == 0 and every target: Slot {
    target == nowhere
      or tags.state(target).count - lost.count_of(target)
        == counted_references(tags, fields, target) + roots.references(target)
  }
}

// Whether each count is the number of roots and counted fields, and no object is at zero.
pub spec fn has_exact_counts(slots: Slots, roots: Roots) -> Bool {
  slots.is_valid()
    and slots.is_swept()
    and are_all_counted(slots.tags)
    and has_no_zeros(slots.tags)
    and every target: Slot {
      target == nowhere
        or slots.tags.state(target).count
          == counted_references(slots.tags, slots.fields, target) + roots.references(target)
    }
}

// Whether each count is exact, no object is at zero, and none is new or logged.
pub spec fn is_settled(slots: Slots, roots: Roots) -> Bool {
  are_all_counted(slots.tags) and has_no_zeros(slots.tags) and every target: Slot {
    target == nowhere
      or slots.tags.state(target).count
        == references_in(slots.tags, slots.fields, target) + roots.references(target)
  }
}

// Whether each object either has the fields that it had, or has been freed.
pub spec fn only_frees(slots: Slots, before: Slots) -> Bool {
  every slot: Slot {
    (now, was) = (slots.tags.state(slot), before.tags.state(slot))
    if slots.tags.is_held(slot) {
      before.tags.is_held(slot)
        and now.generation == was.generation
        and slots.fields.of(slot) == before.fields.of(slot)
    } else {
      now.generation == was.generation + Int(before.tags.is_held(slot))
    }
  }
}

// Whether each of these objects is in a root, or in a field of one of them. Counting every write
// never brings any of them to zero.
pub spec fn is_held_up(slots: Slots, roots: Roots, group: [Slot]) -> Bool {
  every object in group {
    slots.tags.is_held(object)
      and (roots.references(object) > 0
        or any holder in group { slots.fields.of(holder).has(object) })
  }
}

pub spec fn keeps_what_is_held_up(slots: Slots, before: Slots, roots: Roots) -> Bool {
  every group: List<Slot> {
    not is_held_up(before, roots, group) or is_held_up(slots, roots, group)
  }
}
