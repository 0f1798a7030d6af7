// Finds the objects that no task can reach. It goes by the roots and fields as they are now, and
// looks at no count, so it works at any point in a period.

import bitset { BitSet }
import ./roots { Roots }
import ./slots { Slots }
import ./tags { Slot, nowhere, page_size, slot_at }

// Returns them in the order of their slots.
internal fn unreachable_objects(slots: Slots, roots: Roots) -> List<Slot> {
  objects_outside(slots, reachable_objects(slots, roots))
}

fn reachable_objects(slots: Slots, roots: Roots) -> BitSet {
  var reached = BitSet.new(), to_scan = List<Slot>()
  reach_all(roots.all(), edit reached, edit to_scan)
  while to_scan.pop() is some(object) {
    reach_all(slots.fields.targets(object), edit reached, edit to_scan)
  }

  reached
}

inline fn reach_all(targets: [Slot], edit reached: BitSet, edit to_scan: List<Slot>) {
  for target in targets {
    if target != nowhere and reached.add(target) { to_scan.push(target) }
  }
}

fn objects_outside(slots: Slots, reached: BitSet) -> List<Slot> {
  var objects = List<Slot>()
  for number in 0..slots.tags.size() / page_size {
    page = u32(number)

    // A heap keeps its pages, so most of them are empty if it was once much larger.
    if not slots.may_have_objects(page) { continue }
    for place in 0..page_size {
      slot = slot_at(page, place)
      if slots.tags.has_object(slot) and not reached.has(slot) { objects.push(slot) }
    }
  }

  objects
}
