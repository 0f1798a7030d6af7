// How settling reads objects' fields.
//
// In a large heap, nearly every object that it visits is a cache miss. So it copies a chunk of
// fields at a time, and then goes through the copy, where it can see which memory it will need.

import ./counts { field_total, overwriting_extends, references_from, sums_split, sums_step }
import ./fields { Fields }
import ./stats { Stats }
import ./tags { Slot, nowhere }

// A chunk has the fields of at most this many objects.
pub const chunk_objects = 1024

// No more than this many roots or fields are copied at once, unless they were logged.
pub const chunk_fields = 8192

// The memory for an object is asked for this many items early.
pub const lookahead = 24

// What both halves of a settling work with. The lists are empty between settlings.
pub data Work {
  targets: List<Slot> = [],  // References that are about to be counted or discounted.
  to_scan: List<Slot> = [],  // Objects just found to survive or to die, whose fields are next.
  done: Stats = Stats {},  // The count changes that this settling has made, and what it has freed.
}

// A pass through a list of objects from its end, while more are being added there. An object that
// doesn't fit in one chunk is off the list from its first chunk until its last.
pub type Scan { pub readonly begun: Slot? = none, next_field: Size = 0 }

pub inline fn Scan.new() -> Scan { Scan {} }

pub inline fn Scan.has_more(self, objects: [Slot]) -> Bool {
  @begun is not none or not objects.is_empty()
}

// Puts what the next chunk refers to in `targets`. The objects that have now been read to their
// ends are the list's last, and this returns where they start. Remove them before adding others.
internal inline fn Scan.read_chunk(
  edit self,
  fields: Fields,
  edit objects: List<Slot>,
  edit targets: List<Slot>,
) -> Size {
  proved require @is_valid(fields) and @has_more(objects) and targets.is_empty()
  proved require every object in objects { fields.has(object) }
  claim @has_read(old self, fields, objects, old objects, result, targets)

  // Each chunk finishes an object or gets further into one, whatever their sizes.
  claim result < objects.size or @next_field > old @next_field

  if @begun is none {
    first = chunk_start(fields, objects)
    if first < objects.size {
      proof sums_split(fields, objects, first)
      gather_fields(fields, objects[first..], edit targets)
      drop_empty_fields(edit targets)
      return first
    }

    proof sums_step(fields, objects, objects.size - 1)
    @begun = objects.pop()
  }

  @read_part(fields, edit objects, edit targets)
}

// Returns where the last objects that fit in one chunk start.
inline fn chunk_start(fields: Fields, objects: [Slot]) -> Size {
  claim result <= objects.size

  var first = objects.size, field_count = 0
  while first > max(0, objects.size - chunk_objects) {
    field_count += fields.span(objects[first - 1]).size
    if field_count > chunk_fields { break }
    first -= 1
  }

  first
}

// Reads on in the object that has been begun, and puts it back on the list if that finishes it.
fn Scan.read_part(
  edit self,
  fields: Fields,
  edit objects: List<Slot>,
  edit targets: List<Slot>,
) -> Size {
  proved require @is_valid(fields) and @begun is not none and targets.is_empty()
  claim @has_read(old self, fields, objects, old objects, result, targets)
  claim result < objects.size or @next_field > old @next_field

  object = @begun else panic("an object has been begun")
  all = fields.targets(object)
  end = min(@next_field + chunk_fields, all.size)
  targets.extend(all[@next_field..end])
  drop_empty_fields(edit targets)
  @next_field = end
  if end < all.size { return objects.size }

  self = Scan {}
  objects.push(object)
  proof sums_step(fields, objects, objects.size - 1)
  proof sums_split(fields, objects, objects.size - 1)
  objects.size - 1
}

inline fn drop_empty_fields(edit targets: List<Slot>) {
  claim every slot: Slot {
    targets.count_of(slot) == if slot == nowhere { 0 } else { (old targets).count_of(slot) }
  }

  spec gathered = targets
  var kept = 0
  for at in 0..targets.size {
    invariant every later in at..targets.size { targets[later] == gathered[later] }
    invariant every slot: Slot {
      targets[..kept].count_of(slot)
        == if slot == nowhere { 0 } else { gathered[..at].count_of(slot) }
    }

    target = targets[at]
    proof overwriting_extends(targets, kept, target)
    targets[kept] = target
    kept += Int(target != nowhere)
  }

  targets.truncate(kept)
}

internal inline fn gather_fields(fields: Fields, objects: [Slot], edit out: List<Slot>) {
  proved require out.is_empty() and every object in objects { fields.has(object) }
  claim out.size == field_total(fields, objects)
  claim every target: Slot {
    out.count_of(target) == references_from(fields, objects, target)
  }

  for at, object in objects {
    if objects.get(at + lookahead) is some(ahead) { fields.prefetch(ahead) }
    proof sums_step(fields, objects, at)
    fields.append(object, edit out)
  }
}

// The claims are written in terms of these definitions, which are never compiled.

pub spec fn Work.is_idle(self) -> Bool { @targets.is_empty() and @to_scan.is_empty() }

pub spec fn Scan.is_valid(self, fields: Fields) -> Bool {
  object = @begun else return @next_field == 0
  fields.has(object) and @next_field <= fields.of(object).size
}

// How many of the begun object's fields refer to the target, among those that have been read.
pub spec fn Scan.read(self, fields: Fields, target: Slot) -> Int {
  object = @begun else return 0
  all = fields.of(object)
  all[..min(@next_field, all.size)].count_of(target)
}

// The same, among those that haven't.
pub spec fn Scan.unread(self, fields: Fields, target: Slot) -> Int {
  object = @begun else return 0
  fields.of(object).count_of(target) - @read(fields, target)
}

// Whether `targets` has just the references that a chunk has read, and it has finished the objects
// from `first` on. No object is lost, and no other is touched until a begun one is finished.
pub spec fn Scan.has_read(
  self,
  before: Scan,
  fields: Fields,
  objects: [Slot],
  objects_before: [Slot],
  first: Size,
  targets: [Slot],
) -> Bool {
  @is_valid(fields)
    and first <= objects.size
    and targets.count_of(nowhere) == 0
    and (before.begun is none or objects[..first] == objects_before)
    and (every slot: Slot {
      objects.count_of(slot) + Int(@begun == slot)
        == objects_before.count_of(slot) + Int(before.begun == slot)
    })
    and (every target: Slot {
      target == nowhere
        or before.read(fields, target) + targets.count_of(target)
          == references_from(fields, objects[first..], target) + @read(fields, target)
    })
    and every target: Slot {
      target == nowhere
        or references_from(fields, objects_before, target) + before.unread(fields, target)
          == references_from(fields, objects[..first], target)
            + @unread(fields, target)
            + targets.count_of(target)
    }
}
