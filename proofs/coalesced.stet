// What settling does to slots, restated for Refs.

part of coalesced

proof fn CountedHeap.keeps_groups(self, before: CountedHeap<T>) {
  require keeps_what_is_held_up(@slots, before.slots, @roots), only_frees(@slots, before.slots)
  require @roots.has_roots_of(before.roots), @number == before.number
  claim every group: List<Ref> {
    if before.are_held_up(group) {
      every object in group { @has(object) }
    }
  }

  prove every group: List<Ref> {
    not before.are_held_up(group) or every object in group { @has(object) }
  } by {
    members = group.map(object => object.slot)
    prove is_held_up(before.slots, @roots, members)
  }
}
