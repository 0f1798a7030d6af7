// Why the counts and the log account for every reference between calls.
//
// All along, an object's count is the sum of three things: the roots that held it at the last
// settling, the fields of unchanged old objects that hold it, and its places in `old_fields`.

part of period

pub spec fn Period.is_valid(self, slots: Slots) -> Bool {
  slots.is_valid()
    and is_sound(slots.tags, slots.fields)
    and has_no_zeros(slots.tags)
    and is_log(@logged, @old_fields, slots.tags, slots.fields)
    and @work.is_idle()
    and @cycles.is_valid(slots.tags, slots.fields)
}

pub spec fn Period.agrees_with(self, slots: Slots, roots: Roots) -> Bool {
  holds_all_roots(slots.tags, roots) and every target: Slot {
    target == nowhere or @from_roots(slots, target) == roots.counted(target)
  }
}

// The part of a count that no field accounts for.
pub spec fn Period.from_roots(self, slots: Slots, target: Slot) -> Int {
  surplus(slots.tags, slots.fields, @old_fields, target)
}

// The objects that have been logged in this period, in order.
pub spec fn Period.log(self) -> [Slot] { @logged }

pub proof fn Period.starts_valid(self, slots: Slots) {
  require identical(self, Period.new()), slots.is_valid()
  require every slot: Slot { not slots.tags.is_held(slot) }
  claim @is_valid(slots) and @logged.is_empty()
  claim every target: Slot { @from_roots(slots, target) == 0 }
}

pub proof fn Period.allows_allocating(
  self,
  before: Slots,
  slots: Slots,
  slot: Slot,
  field_count: Size,
) {
  require @is_valid(before), slots.is_valid(), slots.has_allocated(before, slot, field_count)
  claim @is_valid(slots) and references_in(slots.tags, slots.fields, slot) == 0
  claim every target: Slot {
    target == nowhere
      or references_in(slots.tags, slots.fields, target)
        == references_in(before.tags, before.fields, target)
  } by {
    one_object_differs(before.tags, before.fields, slots.tags, slots.fields, slot)
  }

  claim every target: Slot { @from_roots(slots, target) == @from_roots(before, target) }

  same_counted_fields(before.tags, before.fields, slots.tags, slots.fields)
  same_field_total(before.tags, before.fields, slots.fields, @logged)
}

proof fn same_field_total(tags: Tags, before: Fields, fields: Fields, logged: [Slot]) {
  require lists_the_logged(logged, tags)
  require every slot: Slot {
    not tags.is_held(slot) or fields.of(slot).size == before.of(slot).size
  }

  claim field_total(fields, logged) == field_total(before, logged)

  prove every object in logged { tags.is_held(object) }
}

proof fn logging_keeps_period(
  earlier: Period,
  before: Slots,
  period: Period,
  slots: Slots,
  object: Slot,
) {
  require earlier.is_valid(before), slots.is_valid(), identical(slots.fields, before.fields)
  require before.tags.state(object).phase is :counted
  require slots.tags.is_update_of(before.tags, object, State {
    ..before.tags.state(object),
    phase: :logged,
  })

  require identical(period, Period {
    ..earlier,
    logged: period.logged,
    old_fields: period.old_fields,
  })

  require period.logged == earlier.logged + [object],
    period.old_fields == earlier.old_fields + before.fields.of(object)
  claim period.is_valid(slots)
  claim every target: Slot {
    period.from_roots(slots, target) == earlier.from_roots(before, target)
  }

  one_more_is_counted(slots.tags, slots.fields, before.tags, before.fields, object)
  sums_step(slots.fields, period.logged, earlier.logged.size)
}

// The fields of a new or a logged object aren't part of any count.
proof fn write_keeps_period(
  earlier: Period,
  before: Slots,
  period: Period,
  slots: Slots,
  object: Slot,
  field: Int,
  target: Slot,
) {
  require earlier.is_valid(before), slots.is_valid(), slots.tags.is_but_for_marks(before.tags)
  require before.tags.state(object).phase is :new | :logged,
    target == nowhere or before.tags.is_held(target)
  require 0 <= field < before.fields.of(object).size
  require slots.fields.of(object) == before.fields.of(object).with_item_at(field, target)
  require every other: Slot {
    other == object or slots.fields.of(other) == before.fields.of(other)
  }

  require period.logged == earlier.logged,
    period.old_fields == earlier.old_fields,
    period.work.is_idle()
  require period.cycles.has_valid_marks(slots.tags)
  require if before.tags.is_newborn(object) and before.tags.is_newborn(target) {
    period.cycles.knows_link(slots.tags, object, target)
  }

  require every parent: Slot {
    every child: Slot {
      if earlier.cycles.knows_link(before.tags, parent, child) {
        period.cycles.knows_link(slots.tags, parent, child)
      }
    }
  }

  claim period.is_valid(slots)
  claim every other: Slot {
    period.from_roots(slots, other) == earlier.from_roots(before, other)
  }

  same_counted_fields(before.tags, before.fields, slots.tags, slots.fields)
  same_field_total(before.tags, before.fields, slots.fields, earlier.logged)
}

// Whether nothing has been done in this period yet.
pub spec fn Period.is_at_start(self, slots: Slots, roots: Roots) -> Bool {
  @logged.is_empty()
    and @old_fields.is_empty()
    and @work.is_idle()
    and @cycles.is_idle()
    and slots.is_swept()
    and roots.are_counted()
}

pub proof fn Period.starts_settled(self, slots: Slots, roots: Roots) {
  require @is_at_start(slots, roots), slots.is_valid(), is_settled(slots, roots)
  claim @is_valid(slots) and @agrees_with(slots, roots)

  settled_counts_are_exact(slots, roots)
  all_references_are_counted(slots.tags, slots.fields, roots)
}
