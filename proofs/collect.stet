// Why collecting frees just the unreachable objects, and leaves every count exact.

part of collect

// How many fields refer to the target, among the counted objects other than these.
spec fn references_outside(tags: Tags, fields: Fields, objects: [Slot], target: Slot) -> Int {
  opaque

  claim result >= 0

  all_slots().sum(slot => fields_outside(tags, fields, objects, slot).count_of(target))
}

spec fn fields_outside(tags: Tags, fields: Fields, objects: [Slot], slot: Slot) -> [Slot] {
  if objects.count_of(slot) > 0 { [] } else { counted_fields(tags, fields, slot) }
}

proof fn one_more_is_left_out(tags: Tags, fields: Fields, objects: [Slot], at: Int) {
  require 0 <= at < objects.size
  require objects.count_of(objects[at]) == 1 and tags.state(objects[at]).phase is :counted
  claim every target: Slot {
    references_outside(tags, fields, objects[..at], target)
      == references_outside(tags, fields, objects[..at + 1], target)
        + fields.of(objects[at]).count_of(target)
  } by {
    sum_differs_at(
      all_slots(),
      objects[at],
      slot => fields_outside(tags, fields, objects[..at], slot).count_of(target),
      slot => fields_outside(tags, fields, objects[..at + 1], slot).count_of(target),
    )
  }
}

// Whether the counts have lost these objects' fields, and nothing else has changed.
spec fn has_discounted(tags: Tags, before: Tags, fields: Fields, objects: [Slot]) -> Bool {
  tags.size() == before.size() and every slot: Slot {
    tags.state(slot) == State { ..before.state(slot), count: tags.state(slot).count }
      and (slot == nowhere
        or tags.state(slot).count - references_outside(before, fields, objects, slot)
          == before.state(slot).count - counted_references(before, fields, slot))
  }
}

// An object is reachable just when a root or another that's left refers to it.
proof fn only_garbage_is_at_zero(slots: Slots, roots: Roots, garbage: [Slot]) {
  require are_all_counted(slots.tags), lists_the_unreachable(garbage, slots, roots)
  require has_no_dangling(slots, roots)
  claim every slot: Slot {
    slot == nowhere
      or is_reachable(slots.fields, roots, slot)
        == (references_outside(slots.tags, slots.fields, garbage, slot) + roots.references(slot)
          > 0)
  }

  prove every slot: Slot {
    slot == nowhere
      or is_reachable(slots.fields, roots, slot)
        == (references_outside(slots.tags, slots.fields, garbage, slot) + roots.references(slot)
          > 0)
  } by {
    if is_reachable(slots.fields, roots, slot) {
      reachable_is_held(slots, roots)
      prove every holder: Slot {
        if is_reachable(slots.fields, roots, holder) and slots.fields.of(holder).has(slot) {
          references_outside(slots.tags, slots.fields, garbage, slot) > 0
        }
      } by {
        field_is_a_reference_outside(slots.tags, slots.fields, garbage, holder, slot)
      }
    } else if slot != nowhere {
      roots_are_reachable(slots.fields, roots)
      prove every holder: Slot {
        fields_outside(slots.tags, slots.fields, garbage, holder).count_of(slot) == 0
      } by {
        if is_reachable(slots.fields, roots, holder) {
          targets_are_reachable(slots.fields, roots, holder)
        }
      }
    }
  }
}

proof fn field_is_a_reference_outside(
  tags: Tags,
  fields: Fields,
  objects: [Slot],
  holder: Slot,
  target: Slot,
) {
  require fields_outside(tags, fields, objects, holder).has(target)
  claim references_outside(tags, fields, objects, target) > 0

  prove all_slots()[holder] == holder
}

proof fn only_the_rest_are_counted(before: Slots, slots: Slots, garbage: [Slot]) {
  require every slot: Slot {
    counted_fields(slots.tags, slots.fields, slot)
      == fields_outside(before.tags, before.fields, garbage, slot)
  }

  claim every target: Slot {
    counted_references(slots.tags, slots.fields, target)
      == references_outside(before.tags, before.fields, garbage, target)
  }
}

spec fn has_lost(tags: Tags, before: Tags, targets: [Slot]) -> Bool {
  tags.size() == before.size() and every slot: Slot {
    was = before.state(slot)
    tags.state(slot)
      == if slot == nowhere {
        was
      } else {
        State { ..was, count: was.count - targets.count_of(slot) }
      }
  }
}
