// Numbers of references, and how they change.

part of counts

// How many fields of the objects in the heap refer to the target.
pub spec fn references_in(tags: Tags, fields: Fields, target: Slot) -> Int {
  opaque

  all_slots().sum(slot => held_fields(tags, fields, slot).count_of(target))
}

spec fn held_fields(tags: Tags, fields: Fields, slot: Slot) -> [Slot] {
  if tags.is_held(slot) { fields.of(slot) } else { [] }
}

// The same, for just the objects that are neither new nor logged.
pub spec fn counted_references(tags: Tags, fields: Fields, target: Slot) -> Int {
  opaque

  claim result >= 0

  all_slots().sum(slot => counted_fields(tags, fields, slot).count_of(target))
}

pub spec fn counted_fields(tags: Tags, fields: Fields, slot: Slot) -> [Slot] {
  if tags.state(slot).phase is :counted { fields.of(slot) } else { [] }
}

// The same, for these objects.
pub spec fn references_from(fields: Fields, objects: [Slot], target: Slot) -> Int {
  opaque

  claim result >= 0 and (objects.size > 0 or result == 0)

  objects.sum(object => fields.of(object).count_of(target))
}

pub spec fn field_total(fields: Fields, objects: [Slot]) -> Int {
  opaque

  claim result >= 0 and (objects.size > 0 or result == 0)

  objects.sum(object => fields.of(object).size)
}

pub spec fn all_slots() -> [Slot] {
  opaque

  claim result.size == 1 << 32 and every at in 0..result.size { result[at] == at }

  slots_below(1 << 32)
}

spec fn slots_below(end: Int) -> [Slot] {
  opaque

  require 0 <= end <= 1 << 32
  claim result.size == end and every at in 0..end { result[at] == at }

  if end == 0 { [] } else { slots_below(end - 1) + [u32(end - 1)] }
}

pub proof fn same_counted_fields(
  tags_before: Tags,
  fields_before: Fields,
  tags: Tags,
  fields: Fields,
) {
  require every slot: Slot {
    counted_fields(tags, fields, slot) == counted_fields(tags_before, fields_before, slot)
  }

  claim every target: Slot {
    counted_references(tags, fields, target)
      == counted_references(tags_before, fields_before, target)
  }
}

pub proof fn one_more_is_counted(
  tags_before: Tags,
  fields_before: Fields,
  tags: Tags,
  fields: Fields,
  object: Slot,
) {
  require tags.state(object).phase is :counted and tags_before.state(object).phase is not :counted
  require every slot: Slot {
    slot == object
      or counted_fields(tags, fields, slot) == counted_fields(tags_before, fields_before, slot)
  }

  claim every target: Slot {
    counted_references(tags, fields, target)
      == counted_references(tags_before, fields_before, target) + fields.of(object).count_of(target)
  } by {
    sum_differs_at(
      all_slots(),
      object,
      slot => counted_fields(tags, fields, slot).count_of(target),
      slot => counted_fields(tags_before, fields_before, slot).count_of(target),
    )
  }
}

pub proof fn one_object_differs(
  tags_before: Tags,
  fields_before: Fields,
  tags: Tags,
  fields: Fields,
  object: Slot,
) {
  require every slot: Slot {
    slot == object
      or held_fields(tags, fields, slot) == held_fields(tags_before, fields_before, slot)
  }

  claim every target: Slot {
    references_in(tags, fields, target) - held_fields(tags, fields, object).count_of(target)
      == references_in(tags_before, fields_before, target)
        - held_fields(tags_before, fields_before, object).count_of(target)
  } by {
    sum_differs_at(
      all_slots(),
      object,
      slot => held_fields(tags, fields, slot).count_of(target),
      slot => held_fields(tags_before, fields_before, slot).count_of(target),
    )
  }
}

pub proof fn counted_field_is_a_reference(tags: Tags, fields: Fields, holder: Slot, target: Slot) {
  require counted_fields(tags, fields, holder).has(target)
  claim counted_references(tags, fields, target) > 0

  prove all_slots()[holder] == holder
}

pub proof fn fields_are_among_references(tags: Tags, fields: Fields, holder: Slot) {
  claim every target: Slot {
    counted_fields(tags, fields, holder).count_of(target)
      <= counted_references(tags, fields, target)
  }

  prove all_slots()[holder] == holder
}

pub proof fn only_held_are_referred_to(tags: Tags, fields: Fields, objects: [Slot]) {
  require is_sound(tags, fields), holds_all(tags, objects)
  claim every target: Slot {
    target == nowhere or tags.is_held(target) or references_from(fields, objects, target) == 0
  }
}

pub proof fn sums_split(fields: Fields, objects: [Slot], at: Int) {
  require 0 <= at <= objects.size
  claim field_total(fields, objects)
    == field_total(fields, objects[..at]) + field_total(fields, objects[at..])
  claim every target: Slot {
    references_from(fields, objects, target)
      == references_from(fields, objects[..at], target)
        + references_from(fields, objects[at..], target)
  }

  claim every slot: Slot {
    objects.count_of(slot) == objects[..at].count_of(slot) + objects[at..].count_of(slot)
  }
}

pub proof fn sums_step(fields: Fields, objects: [Slot], at: Int) {
  require 0 <= at < objects.size
  claim field_total(fields, objects[..at + 1])
    == field_total(fields, objects[..at]) + fields.of(objects[at]).size
  claim every target: Slot {
    references_from(fields, objects[..at + 1], target)
      == references_from(fields, objects[..at], target) + fields.of(objects[at]).count_of(target)
  }

  claim every slot: Slot {
    objects[..at + 1].count_of(slot) == objects[..at].count_of(slot) + Int(slot == objects[at])
  }

  claim objects[..at].count_of(objects[at]) < objects.count_of(objects[at])
}

pub proof fn count_steps(items: [Slot], at: Int) {
  require 0 <= at < items.size
  claim every slot: Slot {
    items[..at + 1].count_of(slot) == items[..at].count_of(slot) + Int(slot == items[at])
  }

  claim every slot: Slot {
    items[at..].count_of(slot) == items[at + 1..].count_of(slot) + Int(slot == items[at])
  }

  claim items[..at].count_of(items[at]) < items.count_of(items[at])
}

// Settling filters a list with no branch. It writes each item after the ones that it has kept.
pub proof fn overwriting_extends(items: [Slot], kept: Int, item: Slot) {
  require 0 <= kept < items.size
  claim items.with_item_at(kept, item)[..kept] == items[..kept]
  claim items.with_item_at(kept, item)[..kept + 1] == items[..kept] + [item]
}
