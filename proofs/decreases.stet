// What each step of the second half of a settling does.

part of decreases

spec fn has_released(slots: Slots, before: Slots, objects: [Slot]) -> Bool {
  slots.is_valid()
    and slots.is_swept()
    and (every slot: Slot {
      if objects.count_of(slot) > 0 {
        slots.has_freed(before, slot)
      } else {
        slots.is_as_in(before, slot)
      }
    })
    and every target: Slot {
      counted_references(slots.tags, slots.fields, target)
        == counted_references(before.tags, before.fields, target)
          - references_from(before.fields, objects, target)
    }
}

spec fn has_decreased(
  tags: Tags,
  before: Tags,
  targets: [Slot],
  dead: [Slot],
  dead_before: [Slot],
) -> Bool {
  tags.size() == before.size() and every slot: Slot {
    was = before.state(slot)
    tags.state(slot) == State { ..was, count: was.count - targets.count_of(slot) }
      and dead.count_of(slot)
        == dead_before.count_of(slot) + Int(was.count > 0 and tags.state(slot).count == 0)
  }
}
