// How settling reads objects' fields.
//
// In a large heap, nearly every object that it visits is a cache miss. So it copies a chunk of
// fields at a time, and then goes through the copy, where it can see which memory it will need.

import ./counts { field_total, overwriting_extends, references_from, sums_step }
import ./fields { Fields }
import ./stats { Stats }
import ./tags { Slot, nowhere }

// A chunk has the fields of at most this many objects.
pub const chunk_objects = 1024

// No more than this many roots or fields are copied at once, unless they were logged.
pub const chunk_fields = 8192

// The memory for an object is asked for this many items early.
pub const lookahead = 24

// What both halves of a settling work with. The lists are empty between settlings.
pub data Work {
  targets: List<Slot> = [],  // References that are about to be counted or discounted.
  to_scan: List<Slot> = [],  // Objects just found to survive or to die, whose fields are next.
  done: Stats = Stats {},  // The count changes that this settling has made, and what it has freed.
}

pub spec fn Work.is_idle(self) -> Bool { @targets.is_empty() and @to_scan.is_empty() }

internal inline fn is_last_too_large(fields: Fields, objects: [Slot]) -> Bool {
  fields.span(objects[objects.size - 1]).size > chunk_fields
}

// Puts what the last of the objects refer to in `targets`, and returns where those objects start.
internal inline fn scan_last_chunk(
  fields: Fields,
  objects: [Slot],
  edit targets: List<Slot>,
) -> Size {
  proved require targets.is_empty() and every object in objects { fields.has(object) }
  claim result <= objects.size and targets.count_of(nowhere) == 0
  claim every target: Slot {
    target == nowhere
      or targets.count_of(target) == references_from(fields, objects[result..], target)
  }

  var first = objects.size, field_count = 0
  while first > max(0, objects.size - chunk_objects) {
    field_count += fields.span(objects[first - 1]).size
    if field_count > chunk_fields { break }
    first -= 1
  }

  gather_fields(fields, objects[first..], edit targets)
  drop_empty_fields(edit targets)
  first
}

// Puts what a chunk of these fields refer to in `targets`, and returns where the next chunk starts.
internal inline fn scan_part(fields: [Slot], start: Size, edit targets: List<Slot>) -> Size {
  proved require targets.is_empty() and start <= fields.size
  claim start <= result <= fields.size and targets.count_of(nowhere) == 0
  claim every target: Slot {
    target == nowhere
      or (fields[..result].count_of(target)
          == fields[..start].count_of(target) + targets.count_of(target)
        and fields[start..].count_of(target)
          == fields[result..].count_of(target) + targets.count_of(target))
  }

  end = min(start + chunk_fields, fields.size)
  targets.extend(fields[start..end])
  drop_empty_fields(edit targets)
  end
}

inline fn drop_empty_fields(edit targets: List<Slot>) {
  claim every slot: Slot {
    targets.count_of(slot) == if slot == nowhere { 0 } else { (old targets).count_of(slot) }
  }

  spec gathered = targets
  var kept = 0
  for at in 0..targets.size {
    invariant every later in at..targets.size { targets[later] == gathered[later] }
    invariant every slot: Slot {
      targets[..kept].count_of(slot)
        == if slot == nowhere { 0 } else { gathered[..at].count_of(slot) }
    }

    target = targets[at]
    proof overwriting_extends(targets, kept, target)
    targets[kept] = target
    kept += Int(target != nowhere)
  }

  targets.truncate(kept)
}

internal inline fn gather_fields(fields: Fields, objects: [Slot], edit out: List<Slot>) {
  proved require out.is_empty() and every object in objects { fields.has(object) }
  claim out.size == field_total(fields, objects)
  claim every target: Slot {
    out.count_of(target) == references_from(fields, objects, target)
  }

  for at, object in objects {
    if objects.get(at + lookahead) is some(ahead) { fields.prefetch(ahead) }
    proof sums_step(fields, objects, at)
    fields.append(object, edit out)
  }
}
