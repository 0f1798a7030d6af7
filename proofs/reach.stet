// What it means to be reachable, and why the search finds just those objects.

part of reach

pub proof fn roots_are_reachable(fields: Fields, roots: Roots) {
  claim every target: Slot {
    target == nowhere or roots.references(target) == 0 or is_reachable(fields, roots, target)
  }

  prove every target: Slot {
    target == nowhere or roots.references(target) == 0 or is_reachable(fields, roots, target)
  } by {
    if roots.references(target) > 0 {
      roots.some_task_holds(target)
      prove every task: Task {
        if target != nowhere and roots.is_running(task) and roots.held_by(task).has(target) {
          is_reachable(fields, roots, target)
        }
      } by {
        if roots.held_by(task).find(target) is some(root) {
          route_reaches(fields, roots, Route { task, root, path: [] })
        }
      }
    }
  }
}

pub proof fn route_reaches(fields: Fields, roots: Roots, route: Route) {
  claim end_of(fields, roots, route.task, route.root, route.path) == nowhere
    or is_reachable(fields, roots, end_of(fields, roots, route.task, route.root, route.path))
}

pub proof fn targets_are_reachable(fields: Fields, roots: Roots, holder: Slot) {
  require is_reachable(fields, roots, holder)
  claim every target in fields.of(holder) {
    target == nowhere or is_reachable(fields, roots, target)
  }

  prove every route: Route {
    if end_of(fields, roots, route.task, route.root, route.path) == holder {
      every target in fields.of(holder) { target == nowhere or is_reachable(fields, roots, target) }
    }
  } by {
    prove every field, target in fields.of(holder) {
      target == nowhere or is_reachable(fields, roots, target)
    } by {
      longer = route.path + [field]
      prove longer[..longer.size - 1] == route.path
      prove end_of(fields, roots, route.task, route.root, longer) == target
      route_reaches(fields, roots, Route { ..route, path: longer })
    }
  }
}

// Whether the set has all that the roots and its own objects refer to.
spec fn is_closed(fields: Fields, roots: Roots, reached: BitSet) -> Bool {
  (every target: Slot {
    target == nowhere or roots.references(target) == 0 or reached.has(target)
  })
    and every holder: Slot {
      not reached.has(holder) or has_targets_of(fields, reached, holder)
    }
}

spec fn has_targets_of(fields: Fields, reached: BitSet, holder: Slot) -> Bool {
  every target in fields.of(holder) { target == nowhere or reached.has(target) }
}

proof fn closed_set_has_end(
  fields: Fields,
  roots: Roots,
  reached: BitSet,
  task: Task,
  root: Int,
  path: [Int],
) {
  require is_closed(fields, roots, reached)
  claim end_of(fields, roots, task, root, path) == nowhere
    or reached.has(end_of(fields, roots, task, root, path))

  if path.size > 0 {
    closed_set_has_end(fields, roots, reached, task, root, path[..path.size - 1])
  }
}

proof fn closed_set_has_reachable(fields: Fields, roots: Roots, reached: BitSet) {
  require is_closed(fields, roots, reached)
  claim every slot: Slot { not is_reachable(fields, roots, slot) or reached.has(slot) }

  prove every route: Route {
    end_of(fields, roots, route.task, route.root, route.path) == nowhere
      or reached.has(end_of(fields, roots, route.task, route.root, route.path))
  } by {
    closed_set_has_end(fields, roots, reached, route.task, route.root, route.path)
  }
}

// Whether the slots that have been reached are all reachable objects, and so are those in line.
spec fn is_tracing(slots: Slots, roots: Roots, reached: BitSet, to_scan: [Slot]) -> Bool {
  (every slot: Slot {
    not reached.has(slot) or (slots.tags.is_held(slot) and is_reachable(slots.fields, roots, slot))
  })
    and (every object in to_scan { reached.has(object) })
    and (every target: Slot {
      target == nowhere or roots.references(target) == 0 or reached.has(target)
    })
    and every holder: Slot {
      not reached.has(holder)
        or to_scan.has(holder)
        or has_targets_of(slots.fields, reached, holder)
    }
}

spec fn has_reached(
  reached: BitSet,
  to_scan: [Slot],
  before: BitSet,
  to_scan_before: [Slot],
  targets: [Slot],
) -> Bool {
  every slot: Slot {
    is_added = slot != nowhere and targets.has(slot) and not before.has(slot)
    reached.has(slot) == (before.has(slot) or is_added)
      and to_scan.has(slot) == (to_scan_before.has(slot) or is_added)
  }
}

spec fn lists_those_outside(objects: [Slot], tags: Tags, reached: BitSet, end: Int) -> Bool {
  every slot: Slot {
    objects.count_of(slot) == Int(slot < end and tags.is_held(slot) and not reached.has(slot))
  }
}

// Freeing other objects changes no route's end, so long as nothing is left dangling.
proof fn same_end(
  before: Slots,
  roots_before: Roots,
  slots: Slots,
  roots: Roots,
  task: Task,
  root: Int,
  path: [Int],
) {
  require has_no_dangling(slots, roots), roots.is_as_in(roots_before, task)
  require every slot: Slot {
    not slots.tags.is_held(slot) or slots.fields.of(slot) == before.fields.of(slot)
  }

  claim end_of(slots.fields, roots, task, root, path)
    == end_of(before.fields, roots_before, task, root, path)
  claim end_of(slots.fields, roots, task, root, path) == nowhere
    or slots.tags.is_held(end_of(slots.fields, roots, task, root, path))

  if path.size > 0 {
    same_end(before, roots_before, slots, roots, task, root, path[..path.size - 1])
  }
}

pub proof fn same_are_reachable(before: Slots, roots_before: Roots, slots: Slots, roots: Roots) {
  require has_no_dangling(slots, roots), roots.has_roots_of(roots_before)
  require every slot: Slot {
    not slots.tags.is_held(slot) or slots.fields.of(slot) == before.fields.of(slot)
  }

  claim every slot: Slot {
    is_reachable(slots.fields, roots, slot) == is_reachable(before.fields, roots_before, slot)
  }

  prove every route: Route {
    end_of(slots.fields, roots, route.task, route.root, route.path)
      == end_of(before.fields, roots_before, route.task, route.root, route.path)
  } by {
    same_end(before, roots_before, slots, roots, route.task, route.root, route.path)
  }
}

pub proof fn reachable_is_held(slots: Slots, roots: Roots) {
  require has_no_dangling(slots, roots)
  claim every slot: Slot {
    not is_reachable(slots.fields, roots, slot) or slots.tags.is_held(slot)
  }

  prove every route: Route {
    end_of(slots.fields, roots, route.task, route.root, route.path) == nowhere
      or slots.tags.is_held(end_of(slots.fields, roots, route.task, route.root, route.path))
  }
}
