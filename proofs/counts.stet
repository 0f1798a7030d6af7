// What follows from the definitions in counts.stet.

part of counts

pub proof fn write_moves_a_reference(
  before: Slots,
  slots: Slots,
  object: Slot,
  field: Int,
  target: Slot,
) {
  require slots.tags.has_objects_of(before.tags), before.tags.is_held(object)
  require 0 <= field < before.fields.of(object).size
  require slots.fields.of(object) == before.fields.of(object).with_item_at(field, target)
  require every other: Slot {
    other == object or slots.fields.of(other) == before.fields.of(other)
  }

  claim every other: Slot {
    references_in(slots.tags, slots.fields, other)
      == references_in(before.tags, before.fields, other)
        - Int(other == before.fields.of(object)[field])
        + Int(other == target)
  }

  one_object_differs(before.tags, before.fields, slots.tags, slots.fields, object)
}

pub proof fn all_references_are_counted(tags: Tags, fields: Fields, roots: Roots) {
  require has_no_logged(tags)
  require every target: Slot {
    target == nowhere
      or tags.state(target).count
        >= counted_references(tags, fields, target) + roots.references(target)
  }

  claim counts_all_references(tags, fields, roots)

  prove every holder: Slot {
    every target in counted_fields(tags, fields, holder) {
      counted_references(tags, fields, target) > 0
    }
  } by {
    counted_field_is_a_reference(tags, fields, holder, target)
  }
}

pub proof fn nothing_held_up_is_freed(before: Slots, slots: Slots, roots: Roots) {
  require counts_all_references(before.tags, before.fields, roots),
    meets_every_cycle(before.tags, before.fields, [])
  require every slot: Slot {
    if before.tags.state(slot).count > 0 {
      slots.tags.is_held(slot) and slots.fields.of(slot) == before.fields.of(slot)
    }
  }

  claim keeps_what_is_held_up(slots, before, roots)

  prove every group: List<Slot> {
    not is_held_up(before, roots, group) or is_held_up(slots, roots, group)
  } by {
    // The group's new objects could only be held by each other.
    newborn = group.filter(object => before.tags.is_newborn(object))
    prove every object in newborn {
      any holder in newborn { before.fields.of(holder).has(object) }
    }

    prove not is_missed(before.tags, before.fields, [], newborn)
    prove every object in group { before.tags.is_old(object) }
  }
}

pub proof fn settled_counts_are_exact(slots: Slots, roots: Roots) {
  require slots.is_valid(), slots.is_swept(), is_settled(slots, roots)
  claim has_exact_counts(slots, roots)

  prove every target: Slot {
    references_in(slots.tags, slots.fields, target)
      == counted_references(slots.tags, slots.fields, target)
  }
}

pub proof fn exact_counts_are_settled(slots: Slots, roots: Roots) {
  require has_exact_counts(slots, roots)
  claim is_settled(slots, roots)

  prove every target: Slot {
    references_in(slots.tags, slots.fields, target)
      == counted_references(slots.tags, slots.fields, target)
  }
}
