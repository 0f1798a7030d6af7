// Why the first half of a settling counts all that was gained, and lists all that was lost.

part of increases

// A count, less the fields that it stands for. The objects in `to_scan` aren't part of it yet.
spec fn balance(tags: Tags, fields: Fields, to_scan: [Slot], target: Slot) -> Int {
  tags.state(target).count
    + references_from(fields, to_scan, target)
    - counted_references(tags, fields, target)
}

// The part of a count that the roots account for, once the work in hand has been done.
spec fn from_roots(work: Work, lost: [Slot], tags: Tags, fields: Fields, target: Slot) -> Int {
  balance(tags, fields, work.to_scan, target)
    + work.targets.count_of(target)
    - lost.count_of(target)
}

spec fn is_ready(work: Work, tags: Tags) -> Bool {
  work.targets.is_empty() and holds_all(tags, work.to_scan)
}

spec fn has_increased(work: Work, tags: Tags, before: Tags) -> Bool {
  is_ready(work, tags) and has_grown(tags, before)
}

// The same, while `targets` has gains that are still to be counted.
spec fn is_gathering(work: Work, lost: [Slot], tags: Tags, before: Tags) -> Bool {
  (every target: Slot { tags.is_held(target) or work.targets.count_of(target) == 0 })
    and holds_all(tags, work.to_scan)
    and lost.count_of(nowhere) == 0
    and has_grown(tags, before)
}

// Whether no count has fallen, and a new object has only become old by getting one.
spec fn has_grown(tags: Tags, before: Tags) -> Bool {
  tags.size() == before.size() and every slot: Slot {
    (now, was) = (tags.state(slot), before.state(slot))
    now == was
      or (now.generation == was.generation
        and before.is_held(slot)
        and (now.phase is :counted or (now.phase is :logged and was.phase is :logged))
        and now.count >= if was.phase is :new { 1 } else { was.count })
  }
}

spec fn has_unlogged(tags: Tags, before: Tags, fields: Fields, objects: [Slot]) -> Bool {
  tags.size() == before.size()
    and (every slot: Slot {
      tags.state(slot)
        == if objects.count_of(slot) > 0 {
          State { ..before.state(slot), phase: :counted }
        } else {
          before.state(slot)
        }
    })
    and every target: Slot {
      counted_references(tags, fields, target)
        == counted_references(before, fields, target) + references_from(fields, objects, target)
    }
}

spec fn has_admitted(tags: Tags, before: Tags, objects: [Slot]) -> Bool {
  tags.size() == before.size() and every slot: Slot {
    tags.state(slot)
      == if objects.has(slot) and before.is_newborn(slot) {
        before.state(slot).admitted()
      } else {
        before.state(slot)
      }
  }
}

proof fn cycles_are_kept(searched: Tags, tags: Tags, fields: Fields, on_cycles: [Slot]) {
  require meets_every_cycle(searched, fields, on_cycles)
  require every slot: Slot {
    if tags.is_newborn(slot) { searched.is_newborn(slot) and not on_cycles.has(slot) }
  }

  claim meets_every_cycle(tags, fields, [])
}
