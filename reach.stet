// Finds the objects that no task can reach. It goes by the roots and fields as they are now, and
// looks at no count, so it works at any point in a period.

part proofs/reach

import bitset { BitSet }
import ./counts { holds_all_roots, is_sound }
import ./fields { Fields }
import ./roots { Roots, Task }
import ./slots { Slots }
import ./tags { Slot, Tags, nowhere, page_size, slot_at }

// Returns them in the order of their slots.
internal fn unreachable_objects(slots: Slots, roots: Roots) -> List<Slot> {
  proved require slots.is_valid() and has_no_dangling(slots, roots)
  claim lists_the_unreachable(result, slots, roots)

  objects_outside(slots, reachable_objects(slots, roots))
}

fn reachable_objects(slots: Slots, roots: Roots) -> BitSet {
  proved require slots.is_valid() and has_no_dangling(slots, roots)
  claim every slot: Slot { result.has(slot) == is_reachable(slots.fields, roots, slot) }

  var reached = BitSet.new(), to_scan = List<Slot>()
  reach_all(roots.all(), edit reached, edit to_scan)
  proof roots_are_reachable(slots.fields, roots)
  while to_scan.pop() is some(object) {
    invariant is_tracing(slots, roots, reached, to_scan)

    proof targets_are_reachable(slots.fields, roots, object)
    reach_all(slots.fields.targets(object), edit reached, edit to_scan)
  }

  proof closed_set_has_reachable(slots.fields, roots, reached)
  reached
}

inline fn reach_all(targets: [Slot], edit reached: BitSet, edit to_scan: List<Slot>) {
  claim has_reached(reached, to_scan, old reached, old to_scan, targets)

  for target in targets {
    if target != nowhere and reached.add(target) { to_scan.push(target) }
  }
}

fn objects_outside(slots: Slots, reached: BitSet) -> List<Slot> {
  proved require slots.is_valid()
  claim lists_those_outside(result, slots.tags, reached, 1 << 32)

  var objects = List<Slot>()
  for number in 0..slots.page_count() {
    page = u32(number)

    // A heap keeps its pages, so most of them are empty if it was once much larger.
    if not slots.may_have_objects(page) { continue }
    for place in 0..page_size {
      invariant lists_those_outside(objects, slots.tags, reached, number * page_size + place)

      slot = slot_at(page, place)
      if slots.tags.has_object(slot) and not reached.has(slot) { objects.push(slot) }
    }
  }

  objects
}

// The claims are written in terms of these definitions, which are never compiled.

// Starts at one of a task's roots, and reads each of the path's fields in turn.
pub spec data Route { task: Task, root: Int, path: List<Int> }

// It's `nowhere` if the task has ended, or if a root or a field on the way is empty or missing.
pub spec fn end_of(fields: Fields, roots: Roots, task: Task, root: Int, path: [Int]) -> Slot {
  if path.size == 0 {
    return if roots.is_running(task) { roots.held_by(task).get(root) else nowhere } else { nowhere }
  }

  holder = end_of(fields, roots, task, root, path[..path.size - 1])
  if holder == nowhere { nowhere } else { fields.of(holder).get(path[path.size - 1]) else nowhere }
}

pub spec fn is_reachable(fields: Fields, roots: Roots, slot: Slot) -> Bool {
  opaque

  claim if result { slot != nowhere }

  slot != nowhere and any route: Route {
    end_of(fields, roots, route.task, route.root, route.path) == slot
  }
}

// Whether it has each unreachable object once, and nothing else.
pub spec fn lists_the_unreachable(objects: [Slot], slots: Slots, roots: Roots) -> Bool {
  every slot: Slot {
    objects.count_of(slot)
      == Int(slots.tags.is_held(slot) and not is_reachable(slots.fields, roots, slot))
  }
}

// Whether no root, and no object's field, refers to a free slot.
pub spec fn has_no_dangling(slots: Slots, roots: Roots) -> Bool {
  is_sound(slots.tags, slots.fields) and holds_all_roots(slots.tags, roots)
}
