// Why the search finds an object on every cycle of new objects, and no others.

part of new_cycles

// Whether each of these objects is in a field of one of them.
pub spec fn hold_each_other(fields: Fields, objects: [Slot]) -> Bool {
  every object in objects {
    any holder in objects { fields.of(holder).has(object) }
  }
}

pub spec fn meets_every_cycle(tags: Tags, fields: Fields, found: [Slot]) -> Bool {
  opaque

  every group: List<Slot> { not is_missed(tags, fields, found, group) }
}

// Whether these new objects hold each other, and yet none of them was found.
pub spec fn is_missed(tags: Tags, fields: Fields, found: [Slot], group: [Slot]) -> Bool {
  group.size > 0
    and hold_each_other(fields, group)
    and every object in group { tags.is_newborn(object) and not found.has(object) }
}

// Whether the object is sure to get a count, once it and all that it leads to have been counted.
pub spec fn holds_itself(fields: Fields, object: Slot) -> Bool {
  opaque

  every later: Tags {
    if later.is_old(object) and counts_all_links(later, fields) { later.state(object).count > 0 }
  }
}

// Whether all that the old objects refer to has a count.
pub spec fn counts_all_links(tags: Tags, fields: Fields) -> Bool {
  every holder: Slot {
    every target in fields.of(holder) {
      if tags.is_old(holder) and target != nowhere { tags.state(target).count > 0 }
    }
  }
}

// During a period

pub spec fn NewCycleFinder.is_idle(self) -> Bool { @path.is_empty() }

pub spec fn NewCycleFinder.is_valid(self, tags: Tags, fields: Fields) -> Bool {
  @has_valid_marks(tags) and every parent: Slot {
    every child in fields.of(parent) {
      if tags.is_newborn(parent) and tags.is_newborn(child) { @knows_link(tags, parent, child) }
    }
  }
}

pub spec fn NewCycleFinder.has_valid_marks(self, tags: Tags) -> Bool {
  @is_idle() and every slot: Slot {
    not tags.marks(slot).visited
      and not tags.marks(slot).awaits_back_link
      and (not tags.marks(slot).suspect or @suspects.has(slot))
  }
}

pub spec fn NewCycleFinder.knows_link(self, tags: Tags, parent: Slot, child: Slot) -> Bool {
  tags.marks(parent).had_child
    and tags.marks(child).had_parent
    and (tags.marks(child).suspect or @ranks.of(parent) < @ranks.of(child))
}

spec data Ranks { ranks: List<Int> }

spec fn Ranks.of(self, slot: Slot) -> Int {
  opaque

  @ranks.get(slot) else 0
}

spec fn Ranks.with_rank(self, slot: Slot, rank: Int) -> Ranks {
  opaque

  claim every other: Slot {
    result.of(other) == if other == slot { rank } else { @of(other) }
  }

  size = max(@ranks.size, slot + 1)
  Ranks {
    ranks: range_list(0, size).map(at => if at == slot { rank } else { @ranks.get(at) else 0 }),
  }
}

// An object that has had no new parent can always go lower, and one with no new child higher.
spec fn Ranks.with_link(self, tags: Tags, source: Slot, target: Slot) -> Ranks {
  if @of(source) < @of(target) { return self }
  if not tags.marks(source).had_parent { return @with_rank(source, @of(target) - 1) }
  if not tags.marks(target).had_child { return @with_rank(target, @of(source) + 1) }
  self
}

// During the search

spec fn NewCycleFinder.is_searching(self, tags: Tags, fields: Fields, found: [Slot]) -> Bool {
  is_path(@path, tags, fields)
    and (every slot: Slot {
      if tags.marks(slot).awaits_back_link {
        tags.marks(slot).visited
      } else {
        not tags.marks(slot).visited or @finished.has(slot) or found.has(slot)
      }
    })
    and (every at, visit in @path {
      every field, child in fields.of(visit.object) {
        field >= visit.next_field
          or is_dealt_with(child, tags, @finished, found)
          or (at + 1 < @path.size and @path[at + 1].object == child)
      }
    })
    and (every at, object in @finished {
      every child in fields.of(object) { is_dealt_with(child, tags, @finished[..at], found) }
    })
    and every object in found { tags.is_newborn(object) and holds_itself(fields, object) }
}

spec fn is_path(path: [Visit], tags: Tags, fields: Fields) -> Bool {
  (every visit in path {
    tags.marks(visit.object).visited and visit.next_field <= fields.of(visit.object).size
  })
    and (every at in 1..path.size { fields.of(path[at - 1].object).has(path[at].object) })
    and every slot: Slot {
      not tags.marks(slot).awaits_back_link or any visit in path { visit.object == slot }
    }
}

spec fn is_dealt_with(object: Slot, tags: Tags, finished: [Slot], found: [Slot]) -> Bool {
  not tags.is_newborn(object)
    or (tags.marks(object).visited and (finished.has(object) or found.has(object)))
}

spec fn NewCycleFinder.has_visited_popped(self, before: NewCycleFinder, tags: Tags) -> Bool {
  every suspect in before.suspects {
    not tags.is_newborn(suspect) or tags.marks(suspect).visited or @suspects.has(suspect)
  }
}

proof fn back_link_closes_cycle(path: [Visit], tags: Tags, fields: Fields, target: Slot) {
  require is_path(path, tags, fields), tags.marks(target).awaits_back_link
  require path.size > 0 and fields.of(path[path.size - 1].object).has(target)
  claim holds_itself(fields, target)

  if path.find_where(visit => visit.object == target) is some(first) {
    prove every later: Tags {
      if later.is_old(target) and counts_all_links(later, fields) { later.state(target).count > 0 }
    } by {
      prove every at in first..path.size { later.is_old(path[at].object) }
    }
  }
}

// A group that was missed has no unvisited member, since the lowest in rank could have no holder.
// Nor has it a visited one, since the last to be finished could have none.
proof fn search_is_complete(
  before: NewCycleFinder,
  tags_before: Tags,
  after: NewCycleFinder,
  tags: Tags,
  fields: Fields,
  found: [Slot],
) {
  require before.is_valid(tags_before, fields), tags.is_but_for_marks(tags_before)
  require after.is_searching(tags, fields, found), after.has_visited_popped(before, tags)
  require after.path.is_empty(), after.suspects.is_empty()
  claim meets_every_cycle(tags_before, fields, found)

  prove every group: List<Slot> { not is_missed(tags_before, fields, found, group) } by {
    missed_group_is_visited(before, tags_before, after, tags, fields, found, group)

    // The path is empty, so the search has left each object that it visited.
    prove every object in group { after.finished.has(object) }

    none_was_finished(after.finished, after.finished.size, tags, fields, found, group)
  }
}

proof fn missed_group_is_visited(
  before: NewCycleFinder,
  tags_before: Tags,
  after: NewCycleFinder,
  tags: Tags,
  fields: Fields,
  found: [Slot],
  group: [Slot],
) {
  require before.is_valid(tags_before, fields), tags.is_but_for_marks(tags_before)
  require after.is_searching(tags, fields, found), after.has_visited_popped(before, tags)
  require after.path.is_empty(), after.suspects.is_empty()
  require is_missed(tags_before, fields, found, group)
  claim every object in group { tags.marks(object).visited }

  unvisited = group.filter(object => not tags.marks(object).visited)
  if unvisited.size > 0 {
    child = lowest(unvisited, before.ranks)

    // A visited object's children are all visited, so this one's parent would be lower still.
    prove group.has(child)
      and not tags.marks(child).visited
      and not tags_before.marks(child).suspect
    if group.first_where(holder => fields.of(holder).has(child)) is some(parent) {
      prove before.knows_link(tags_before, parent, child)
      prove not tags.marks(parent).visited
    }
  }
}

spec fn lowest(objects: [Slot], ranks: Ranks) -> Slot {
  require objects.size > 0
  claim objects.has(result) and every object in objects { ranks.of(result) <= ranks.of(object) }

  if objects.size == 1 { return objects[0] }
  (earlier, last) = (lowest(objects[..objects.size - 1], ranks), objects[objects.size - 1])
  if ranks.of(last) < ranks.of(earlier) { last } else { earlier }
}

proof fn none_was_finished(
  finished: [Slot],
  count: Int,
  tags: Tags,
  fields: Fields,
  found: [Slot],
  group: [Slot],
) {
  require 0 <= count <= finished.size, is_missed(tags, fields, found, group)
  require every at, object in finished {
    every child in fields.of(object) { is_dealt_with(child, tags, finished[..at], found) }
  }

  decreases count
  claim not every object in group { finished[..count].has(object) }

  if count > 0 and every object in group { finished[..count].has(object) } {
    prove every object in group { finished[..count - 1].has(object) }
    none_was_finished(finished, count - 1, tags, fields, found, group)
  }
}
