// What each step of the second half of a settling does.

part of decreases

// Whether the counts are exact, but for the fields that the scan has read of the object that it's
// in. The dead and that object are just the ones at zero, and nothing refers to that one.
spec fn is_freeing(slots: Slots, roots: Roots, dead: [Slot], scan: Scan) -> Bool {
  slots.is_valid()
    and slots.is_swept()
    and are_all_counted(slots.tags)
    and scan.is_valid(slots.fields)
    and (every slot: Slot {
      dead.count_of(slot) + Int(scan.begun == slot) == Int(is_at_zero(slots.tags, slot))
    })
    and (every target: Slot {
      target == nowhere
        or slots.tags.state(target).count + scan.read(slots.fields, target)
          == counted_references(slots.tags, slots.fields, target) + roots.references(target)
    })
    and if scan.begun is some(object) { scan.read(slots.fields, object) == 0 } else { true }
}

spec fn has_released(slots: Slots, before: Slots, objects: [Slot]) -> Bool {
  slots.is_valid()
    and slots.is_swept()
    and (every slot: Slot {
      if objects.count_of(slot) > 0 {
        slots.has_freed(before, slot)
      } else {
        slots.is_as_in(before, slot)
      }
    })
    and every target: Slot {
      counted_references(slots.tags, slots.fields, target)
        == counted_references(before.tags, before.fields, target)
          - references_from(before.fields, objects, target)
    }
}

spec fn has_decreased(
  tags: Tags,
  before: Tags,
  targets: [Slot],
  dead: [Slot],
  dead_before: [Slot],
) -> Bool {
  tags.size() == before.size() and every slot: Slot {
    was = before.state(slot)
    tags.state(slot) == State { ..was, count: was.count - targets.count_of(slot) }
      and dead.count_of(slot)
        == dead_before.count_of(slot) + Int(was.count > 0 and tags.state(slot).count == 0)
  }
}

proof fn only_the_unreferenced_are_freed(before: Slots, slots: Slots, roots: Roots) {
  require are_all_counted(before.tags)
  require every slot: Slot {
    if before.tags.is_held(slot)
        and counted_references(before.tags, before.fields, slot) + roots.references(slot) > 0 {
      slots.tags.is_held(slot) and slots.fields.of(slot) == before.fields.of(slot)
    }
  }

  claim keeps_what_is_held_up(slots, before, roots)

  prove every holder: Slot {
    every target in counted_fields(before.tags, before.fields, holder) {
      counted_references(before.tags, before.fields, target) > 0
    }
  } by {
    counted_field_is_a_reference(before.tags, before.fields, holder, target)
  }
}
