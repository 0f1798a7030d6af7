// Why settling leaves every count exact, and frees just what counting every write would.
//
// All along, an object's count is the sum of three things: the roots that held it at the last
// settling, the fields of unchanged old objects that hold it, and its places in `old_fields`.

part of period

// Between calls

pub spec fn Period.is_valid(self, slots: Slots) -> Bool {
  slots.is_valid()
    and is_sound(slots.tags, slots.fields)
    and has_no_zeros(slots.tags)
    and @has_valid_log(slots.tags, slots.fields)
    and @cycles.is_valid(slots.tags, slots.fields)
}

pub spec fn Period.agrees_with(self, slots: Slots, roots: Roots) -> Bool {
  holds_all_roots(slots.tags, roots) and every target: Slot {
    target == nowhere or @from_roots(slots, target) == roots.counted(target)
  }
}

// The part of a count that no field accounts for.
pub spec fn Period.from_roots(self, slots: Slots, target: Slot) -> Int {
  @surplus(slots.tags, slots.fields, target)
}

// The objects that have been logged in this period, in order.
pub spec fn Period.log(self) -> [Slot] { @logged }

spec fn Period.has_valid_log(self, tags: Tags, fields: Fields) -> Bool {
  lists_the_logged(@logged, tags)
    and @old_fields.size == field_total(fields, @logged)
    and @work.is_idle()
}

spec fn lists_the_logged(objects: [Slot], tags: Tags) -> Bool {
  every slot: Slot {
    objects.count_of(slot) == Int(tags.state(slot).phase is :logged)
  }
}

pub proof fn Period.starts_valid(self, slots: Slots) {
  require identical(self, Period.new()), slots.is_valid()
  require every slot: Slot { not slots.tags.is_held(slot) }
  claim @is_valid(slots) and @logged.is_empty()
  claim every target: Slot { @from_roots(slots, target) == 0 }
}

pub proof fn Period.allows_allocating(
  self,
  before: Slots,
  slots: Slots,
  slot: Slot,
  field_count: Size,
) {
  require @is_valid(before), slots.is_valid(), slots.has_allocated(before, slot, field_count)
  claim @is_valid(slots) and references_in(slots.tags, slots.fields, slot) == 0
  claim every target: Slot {
    target == nowhere
      or references_in(slots.tags, slots.fields, target)
        == references_in(before.tags, before.fields, target)
  } by {
    one_object_differs(before.tags, before.fields, slots.tags, slots.fields, slot)
  }

  claim every target: Slot { @from_roots(slots, target) == @from_roots(before, target) }

  same_counted_fields(before.tags, before.fields, slots.tags, slots.fields)
  same_field_total(before.tags, before.fields, slots.fields, @logged)
}

proof fn same_field_total(tags: Tags, before: Fields, fields: Fields, logged: [Slot]) {
  require lists_the_logged(logged, tags)
  require every slot: Slot {
    not tags.is_held(slot) or fields.of(slot).size == before.of(slot).size
  }

  claim field_total(fields, logged) == field_total(before, logged)

  prove every object in logged { tags.is_held(object) }
}

proof fn logging_keeps_period(
  earlier: Period,
  before: Slots,
  period: Period,
  slots: Slots,
  object: Slot,
) {
  require earlier.is_valid(before), slots.is_valid(), identical(slots.fields, before.fields)
  require before.tags.state(object).phase is :counted
  require slots.tags.is_update_of(before.tags, object, State {
    ..before.tags.state(object),
    phase: :logged,
  })

  require identical(period, Period {
    ..earlier,
    logged: period.logged,
    old_fields: period.old_fields,
  })

  require period.logged == earlier.logged + [object],
    period.old_fields == earlier.old_fields + before.fields.of(object)
  claim period.is_valid(slots)
  claim every target: Slot {
    period.from_roots(slots, target) == earlier.from_roots(before, target)
  }

  one_more_is_counted(slots.tags, slots.fields, before.tags, before.fields, object)
  sums_step(slots.fields, period.logged, earlier.logged.size)
}

// The fields of a new or a logged object aren't part of any count.
proof fn write_keeps_period(
  earlier: Period,
  before: Slots,
  period: Period,
  slots: Slots,
  object: Slot,
  field: Int,
  target: Slot,
) {
  require earlier.is_valid(before), slots.is_valid(), slots.tags.is_but_for_marks(before.tags)
  require before.tags.state(object).phase is :new | :logged,
    target == nowhere or before.tags.is_held(target)
  require 0 <= field < before.fields.of(object).size
  require slots.fields.of(object) == before.fields.of(object).with_item_at(field, target)
  require every other: Slot {
    other == object or slots.fields.of(other) == before.fields.of(other)
  }

  require period.has_log_of(earlier), period.work.is_idle()
  require period.cycles.has_valid_marks(slots.tags)
  require if before.tags.is_newborn(object) and before.tags.is_newborn(target) {
    period.cycles.knows_link(slots.tags, object, target)
  }

  require every parent: Slot {
    every child: Slot {
      if earlier.cycles.knows_link(before.tags, parent, child) {
        period.cycles.knows_link(slots.tags, parent, child)
      }
    }
  }

  claim period.is_valid(slots)
  claim every other: Slot {
    period.from_roots(slots, other) == earlier.from_roots(before, other)
  }

  same_counted_fields(before.tags, before.fields, slots.tags, slots.fields)
  same_field_total(before.tags, before.fields, slots.fields, earlier.logged)
}

// While the increases are applied

// A count, less the fields that it stands for. The objects in `to_scan` aren't part of it yet.
spec fn balance(tags: Tags, fields: Fields, to_scan: [Slot], target: Slot) -> Int {
  tags.state(target).count
    + references_from(fields, to_scan, target)
    - counted_references(tags, fields, target)
}

spec fn Period.surplus(self, tags: Tags, fields: Fields, target: Slot) -> Int {
  balance(tags, fields, @work.to_scan, target) - @old_fields.count_of(target)
}

spec fn Period.is_ready(self, tags: Tags) -> Bool {
  @work.targets.is_empty() and holds_all(tags, @work.to_scan)
}

spec fn Period.has_log_of(self, before: Period) -> Bool {
  @logged == before.logged and @old_fields == before.old_fields
}

spec fn Period.has_increased(self, earlier: Period, tags: Tags, before: Tags) -> Bool {
  @is_ready(tags)
    and has_grown(tags, before)
    and identical(@cycles, earlier.cycles)
    and @stats.objects_logged == earlier.stats.objects_logged
}

// The same, while `targets` has gains that are still to be counted.
spec fn Period.is_gathering(self, earlier: Period, tags: Tags, before: Tags) -> Bool {
  (every target: Slot { tags.is_held(target) or @work.targets.count_of(target) == 0 })
    and holds_all(tags, @work.to_scan)
    and @old_fields.count_of(nowhere) == 0
    and @logged == earlier.logged
    and has_grown(tags, before)
    and identical(@cycles, earlier.cycles)
    and @stats.objects_logged == earlier.stats.objects_logged
}

// Whether no count has fallen, and a new object has only become old by getting one.
spec fn has_grown(tags: Tags, before: Tags) -> Bool {
  tags.size() == before.size() and every slot: Slot {
    (now, was) = (tags.state(slot), before.state(slot))
    now == was
      or (now.generation == was.generation
        and before.is_held(slot)
        and (now.phase is :counted or (now.phase is :logged and was.phase is :logged))
        and now.count >= if was.phase is :new { 1 } else { was.count })
  }
}

spec fn has_unlogged(tags: Tags, before: Tags, fields: Fields, objects: [Slot]) -> Bool {
  tags.size() == before.size()
    and (every slot: Slot {
      tags.state(slot)
        == if objects.count_of(slot) > 0 {
          State { ..before.state(slot), phase: :counted }
        } else {
          before.state(slot)
        }
    })
    and every target: Slot {
      counted_references(tags, fields, target)
        == counted_references(before, fields, target) + references_from(fields, objects, target)
    }
}

spec fn has_admitted(tags: Tags, before: Tags, objects: [Slot]) -> Bool {
  tags.size() == before.size() and every slot: Slot {
    tags.state(slot)
      == if objects.has(slot) and before.is_newborn(slot) {
        before.state(slot).admitted()
      } else {
        before.state(slot)
      }
  }
}

proof fn cycles_are_kept(searched: Tags, tags: Tags, fields: Fields, on_cycles: [Slot]) {
  require meets_every_cycle(searched, fields, on_cycles)
  require every slot: Slot {
    if tags.is_newborn(slot) { searched.is_newborn(slot) and not on_cycles.has(slot) }
  }

  claim meets_every_cycle(tags, fields, [])
}

// What settling does

// Whether nothing has been done in this period yet.
pub spec fn Period.is_at_start(self, slots: Slots, roots: Roots) -> Bool {
  @logged.is_empty()
    and @old_fields.is_empty()
    and @work.is_idle()
    and @cycles.is_idle()
    and slots.is_swept()
    and roots.are_counted()
}

pub proof fn Period.starts_settled(self, slots: Slots, roots: Roots) {
  require @is_at_start(slots, roots), slots.is_valid(), is_settled(slots, roots)
  claim @is_valid(slots) and @agrees_with(slots, roots)

  settled_counts_are_exact(slots, roots)
  all_references_are_counted(slots.tags, slots.fields, roots)
}
