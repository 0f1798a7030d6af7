// What has to hold between the tags, the fields and the allocator's own lists.

part of slots

pub spec fn Slots.is_valid(self) -> Bool {
  opaque

  claim if result { @fields.has_all_of(@tags) }

  @has_valid_pages() and every slot: Slot {
    @fields.has_room(slot) == (@fields.is_wide(slot) and @tags.is_held(slot))
  }
}

spec fn Slots.has_valid_pages(self) -> Bool {
  @vacancies.size == @fields.page_count()
    and @tags.size() == page_size * @vacancies.size
    and (every class in 0..class_count { @is_valid_class(class) })
    and every slot: Slot { slot >= @tags.size() or @is_valid_slot(slot) }
}

// A class lists just those of its pages that have a vacancy.
spec fn Slots.is_valid_class(self, class: Int) -> Bool {
  require 0 <= class < class_count

  (@classes[class].opened == 0 or has_bit(@opened_classes, class)) and every page: u32 {
    @classes[class].lists(page)
      == (page < @vacancies.size
        and @fields.class_at(page) == class
        and @vacancies[page].vacant != 0)
  }
}

// Only a vacant slot can be given out, and its fields are empty by then. A new object is in an open
// page, where the sweep will find it.
spec fn Slots.is_valid_slot(self, slot: Slot) -> Bool {
  page = page_of(slot)
  vacancies = @vacancies.get(page) else return false
  class = @classes.get(@fields.class_at(page)) else return false
  is_listed = has_bit(vacancies.vacant, slot % page_size)
  is_stale = has_bit(vacancies.stale, slot % page_size)
  is_vacant = @tags.is_vacant(slot)
  is_new = @tags.is_newborn(slot)
  if is_stale and @tags.is_held(slot) { return false }
  if is_vacant and not is_stale and not @fields.is_blank(slot) { return false }
  if not class.is_open(page) { return is_listed == is_vacant and not is_new }
  not is_stale
    and class.is_unused(slot) == is_vacant
    and if is_listed { is_vacant or @tags.is_held(slot) } else { not is_vacant and not is_new }
}

// Whether nothing has been allocated since the last sweep.
pub spec fn Slots.is_swept(self) -> Bool { @opened_classes == 0 }

// Whether the slot has the same tag, and the same fields if it holds an object.
pub spec fn Slots.is_as_in(self, before: Slots, slot: Slot) -> Bool {
  @tags.state(slot) == before.tags.state(slot)
    and (not @tags.is_held(slot) or @fields.of(slot) == before.fields.of(slot))
}

// Whether the only change is a new object, in a slot that was neither held nor retired.
pub spec fn Slots.has_allocated(self, before: Slots, slot: Slot, field_count: Size) -> Bool {
  before.tags.is_vacant(slot)
    and @tags.state(slot) == before.tags.state(slot).born()
    and @fields.of(slot).size == field_count
    and @fields.is_blank(slot)
    and every other: Slot { other == slot or @is_as_in(before, other) }
}

pub spec fn Slots.has_freed(self, before: Slots, slot: Slot) -> Bool {
  @tags.state(slot) == before.tags.state(slot).freed()
}

spec fn Slots.is_partly_swept(self, before: Slots) -> Bool {
  every slot: Slot {
    @is_as_in(before, slot) or (before.tags.is_newborn(slot) and @has_freed(before, slot))
  }
}

// Other modules may change the counts, flags and fields of the objects that there are.
pub proof fn Slots.stays_valid(self, before: Slots) {
  require before.is_valid(), identical(self, Slots { ..before, tags: @tags, fields: @fields })
  require @tags.has_objects_of(before.tags), @fields.has_pages_of(before.fields)
  require every slot: Slot {
    @fields.has_room(slot) == before.fields.has_room(slot)
      and (@tags.is_held(slot) or @fields.of(slot) == before.fields.of(slot))
  }

  claim @is_valid()
}
