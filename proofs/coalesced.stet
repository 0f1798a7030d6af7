// What's known about slots, restated for Refs.

part of coalesced

proof fn CountedHeap.keeps_groups(self, before: CountedHeap<T>) {
  require keeps_what_is_held_up(@slots, before.slots, @roots), only_frees(@slots, before.slots)
  require @roots.has_roots_of(before.roots), @number == before.number
  claim every group: List<Ref> {
    if before.are_held_up(group) {
      every object in group { @has(object) }
    }
  }

  prove every group: List<Ref> {
    not before.are_held_up(group) or every object in group { @has(object) }
  } by {
    members = group.map(object => object.slot)
    prove is_held_up(before.slots, @roots, members)
  }
}

proof fn CountedHeap.route_agrees(self, task: Task, root: Int, path: [Int]) {
  claim end_of(@slots.fields, @roots, task, root, path) == nowhere
    or @slots.tags.is_held(end_of(@slots.fields, @roots, task, root, path))
  claim @reached(task, root, path) == @ref_at(end_of(@slots.fields, @roots, task, root, path))

  if path.size > 0 { @route_agrees(task, root, path[..path.size - 1]) }
}

proof fn CountedHeap.routes_agree(self) {
  claim every route: Route {
    @reached(route.task, route.root, route.path)
      == @ref_at(end_of(@slots.fields, @roots, route.task, route.root, route.path))
  } by {
    @route_agrees(route.task, route.root, route.path)
  }
}
