// What has to hold between the tags, the fields and the allocator's own lists.

part of slots

pub spec fn Slots.is_valid(self) -> Bool {
  opaque

  claim if result { @fields.has_all_of(@tags) }

  @has_valid_pages() and @fields.has_rooms_for(@tags)
}

spec fn Slots.has_valid_pages(self) -> Bool {
  0 < @pages.size == @fields.page_count()
    and @tags.size() >= page_size * @pages.size
    and @tags.size() % page_size == 0
    and (every class in 0..class_count { @is_valid_class(class) })
    and @classes[spare_class].opened == 0
    and (every page: u32 { @is_valid_page(page) })
    and every slot: Slot { @is_valid_slot(slot) }
}

// A class lists just those of its pages that have a vacancy.
spec fn Slots.is_valid_class(self, class: Int) -> Bool {
  require 0 <= class < class_count

  (@classes[class].opened == 0 or has_bit(@opened_classes, class)) and every page: u32 {
    @classes[class].lists(page)
      == (page < @pages.size and @fields.class_at(page) == class and @pages[page].vacant != 0)
  }
}

// A spare page is empty, and an open one never counts as empty.
spec fn Slots.is_valid_page(self, page: u32) -> Bool {
  state = @pages.get(page) else return true
  class = @classes.get(@fields.class_at(page)) else return false
  if state.taken == 0 { not class.is_open(page) } else { @fields.class_at(page) != spare_class }
}

// Only a vacant slot can be given out, and its fields are empty by then. A new object is in an open
// page, where the sweep will find it. The first page is never used, and the tags beyond the last
// one hold no objects.
spec fn Slots.is_valid_slot(self, slot: Slot) -> Bool {
  page = page_of(slot)
  state = @pages.get(page) else return not @tags.is_held(slot)
  class = @classes.get(@fields.class_at(page)) else return false
  is_listed = has_bit(state.vacant, slot % page_size)
  is_stale = has_bit(state.stale, slot % page_size)
  is_vacant = @tags.is_vacant(slot)
  is_new = @tags.is_newborn(slot)
  is_taken = has_bit(state.taken, slot % page_size)
  if page == 0 and (is_vacant or @tags.is_held(slot)) { return false }
  if (is_stale or not is_taken) and @tags.is_held(slot) { return false }
  if is_vacant and not is_stale and not @fields.is_blank(slot) { return false }
  if not class.is_open(page) { return is_listed == is_vacant and not is_new }
  not is_stale
    and (is_taken or not is_vacant)
    and class.is_unused(slot) == is_vacant
    and if is_listed { is_vacant or @tags.is_held(slot) } else { not is_vacant and not is_new }
}

// Whether nothing has been allocated since the last sweep.
pub spec fn Slots.is_swept(self) -> Bool { @opened_classes == 0 }

// Whether the slot has the same tag, and the same fields if it holds an object.
pub spec fn Slots.is_as_in(self, before: Slots, slot: Slot) -> Bool {
  @tags.state(slot) == before.tags.state(slot)
    and (not @tags.is_held(slot) or @fields.of(slot) == before.fields.of(slot))
}

// Whether every object is as it was, and each class can go on allocating where it was.
spec fn Slots.has_rearranged(self, before: Slots) -> Bool {
  @is_valid()
    and (every slot: Slot { @is_as_in(before, slot) })
    and every class in 0..class_count { @classes[class].unused == before.classes[class].unused }
}

spec fn Slots.is_empty_page(self, page: u32) -> Bool {
  @pages.get(page) is some(state) and state.taken == 0
}

spec fn Slots.has_forgotten_empty_pages(self, before: Slots, class: Int, is_done: Bool) -> Bool {
  require 0 <= class < class_count

  (now, was) = (@classes[class], before.classes[class])
  now.opened == was.opened
    and now.unused == was.unused
    and (every slot: Slot { now.is_unused(slot) == was.is_unused(slot) })
    and every page: u32 {
      now.is_open(page) == was.is_open(page)
        and now.lists(page) == (was.lists(page) and not (is_done and before.is_empty_page(page)))
    }
}

// Whether the empty pages from this one on have been made spare, and no class lists the others.
spec fn Slots.is_pooled_from(self, before: Slots, first: Int) -> Bool {
  @fields.page_count() == before.fields.page_count()
    and (every class in 0..spare_class { @has_forgotten_empty_pages(before, class, true) })
    and @classes[spare_class].opened == 0
    and (every page: u32 {
      @fields.class_at(page)
        == (if page >= first and before.is_empty_page(page) {
          spare_class
        } else {
          before.fields.class_at(page)
        })
    })
    and (every page: u32 {
      @classes[spare_class].lists(page)
        == (page < @pages.size
          and @fields.class_at(page) == spare_class
          and @pages[page].vacant != 0)
    })
    and every slot: Slot {
      @fields.has_room(slot) == before.fields.has_room(slot)
        and (@fields.of(slot) == before.fields.of(slot)
          or (before.is_empty_page(page_of(slot)) and @fields.is_blank(slot)))
    }
}

// Whether the only change is a new object, in a slot that was neither held nor retired.
pub spec fn Slots.has_allocated(self, before: Slots, slot: Slot, field_count: Size) -> Bool {
  before.tags.is_vacant(slot)
    and @tags.state(slot) == before.tags.state(slot).born()
    and @fields.of(slot).size == field_count
    and @fields.is_blank(slot)
    and every other: Slot { other == slot or @is_as_in(before, other) }
}

pub spec fn Slots.has_freed(self, before: Slots, slot: Slot) -> Bool {
  @tags.state(slot) == before.tags.state(slot).freed()
}

spec fn Slots.is_partly_swept(self, before: Slots) -> Bool {
  every slot: Slot {
    @is_as_in(before, slot) or (before.tags.is_newborn(slot) and @has_freed(before, slot))
  }
}

// Other modules may change the counts, flags and fields of the objects that there are.
pub proof fn Slots.stays_valid(self, before: Slots) {
  require before.is_valid(), identical(self, Slots { ..before, tags: @tags, fields: @fields })
  require @tags.has_objects_of(before.tags), @fields.has_pages_of(before.fields)
  require every slot: Slot {
    @fields.has_room(slot) == before.fields.has_room(slot)
      and (@tags.is_held(slot) or @fields.of(slot) == before.fields.of(slot))
  }

  claim @is_valid()
}
