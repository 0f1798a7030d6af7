// One 32-bit tag for each object. The tags are kept apart from the fields, since checking a
// reference or changing a count needs nothing else, and this table is small enough to stay cached.
//
//   in use (1 bit) | generation (23) | is_new | is_logged | count (6)
//
// The generation tells apart the objects that a slot holds over time. A new object has no count
// yet, so it uses those bits as marks.

part proofs/tags

import masks

// An object's position among the tags.
pub type Slot = u32

// What an empty field holds. No object is ever given slot 0.
pub const nowhere: Slot = 0

// Slots come in pages of this many, so a u64 has a bit for each slot of a page.
pub const page_size = 64
pub const max_pages = (1 << 32) / page_size

const tags_per_cache_line = 16

pub inline fn page_of(slot: Slot) -> u32 { slot / page_size }

// A slot's bit in its page's masks.
pub inline fn bit_of(slot: Slot) -> u64 { u64(1) << (slot % page_size) }

pub inline fn slot_at(page: u32, bit: Size) -> Slot { page * page_size + u32(bit) }

// The object was made in this period, and nothing that it refers to has been counted.
pub const is_new: u8 = 128

// The fields that the object had at the start of the period are in the log.
pub const is_logged: u8 = 64

// These marks are for new_cycles.stet, and only mean anything beside `is_new`. The first two say
// that at some point in the period, the object was linked from a new one, or to a new one.
pub const had_new_parent: u8 = 1
pub const had_new_child: u8 = 2
pub const is_suspect: u8 = 4
pub const is_visited: u8 = 8

// The object is on the search's path, and no link has led back to it yet.
pub const awaits_back_link: u8 = 16

const all_marks: u8 = 31

const in_use: u32 = 0x8000_0000
const generation_bits: u32 = 0x7fff_ff00
const generation_step: u32 = 0x100
const stamp_bits = in_use | generation_bits
const count_bits: u32 = 0x3f

// A slot that reaches this generation is never used again, since starting over at 0 would revive
// its old stamps.
const retired = generation_bits

pub type Tags {
  tags: List<u32> = List.filled(page_size, retired),

  // Where a tag's count is at its most, this has the rest. It's only as long as that needs.
  excess: List<u32> = [],
}
  claim @excess.size <= @tags.size and @tags.size >= page_size and @tags[nowhere] == retired
  claim every slot, tag in @tags { is_well_formed(tag, @excess.get(slot) else 0) }

pub fn Tags.new() -> Tags {
  claim result.size() == page_size
  claim every slot: Slot { not result.is_held(slot) }
  claim every slot: Slot { slot >= page_size or not result.is_vacant(slot) }

  Tags {}
}

pub fn Tags.size(self) -> Size { @tags.size }

pub fn Tags.add_page(edit self) {
  claim @size() == old @size() + page_size
  claim every slot: Slot { @state(slot) == (old self).state(slot) }
  claim every slot: Slot { slot < old @size() or @is_vacant(slot) }

  @tags.grow_by(page_size, 0)
}

// Starts to load a tag into the cache.
pub inline fn Tags.prefetch(self, slot: Int) { @tags.prefetch(slot) }

pub inline fn Tags.prefetch_page(self, page: u32) {
  for k in 0..page_size by tags_per_cache_line { @tags.prefetch(slot_at(page, k)) }
}

// Identifies the object that's now in a slot, among all that the slot ever holds.
pub inline fn Tags.stamp(self, slot: Slot) -> u32 {
  claim result == @state(slot).stamp()

  @tags[slot] & stamp_bits
}

// Whether the object that had this slot and stamp is still there.
pub inline fn Tags.holds(self, slot: Slot, stamp: u32) -> Bool {
  claim if is_stamp(stamp) { result == (@state(slot).stamp() == stamp) }

  slot < @tags.size and @stamp(slot) == stamp
}

pub inline fn Tags.has_object(self, slot: Slot) -> Bool {
  claim result == @is_held(slot)

  @tags[slot] >= in_use
}

// Whether any of these flags is set.
pub inline fn Tags.has_flag(self, slot: Slot, flags: u8) -> Bool {
  claim if flags == is_new { result == (@is_newborn(slot)) }
  claim if flags == is_logged { result == (@state(slot).phase is :logged) }
  claim if flags <= all_marks and @is_newborn(slot) {
    result == (@marks(slot) != @marks(slot).changed(flags, false))
  }

  (@tags[slot] & u32(flags)) != 0
}

internal inline fn Tags.set_marks(edit self, slot: Slot, marks: u8) {
  spec before = (old self).state(slot)

  proved require marks <= all_marks and @is_newborn(slot)
  claim @is_update_of(old self, slot, State { ..before, marks: before.marks.changed(marks, true) })

  @tags[slot] |= u32(marks)
}

internal inline fn Tags.clear_marks(edit self, slot: Slot, marks: u8) {
  spec before = (old self).state(slot)

  proved require marks <= all_marks and @is_newborn(slot)
  claim @is_update_of(old self, slot, State { ..before, marks: before.marks.changed(marks, false) })

  @tags[slot] &= ~u32(marks)
}

internal inline fn Tags.log(edit self, slot: Slot) {
  proved require @state(slot).phase is :counted
  claim @is_update_of(old self, slot, State { ..(old self).state(slot), phase: :logged })

  @tags[slot] |= u32(is_logged)
}

internal inline fn Tags.unlog(edit self, slot: Slot) {
  proved require @state(slot).phase is :logged
  claim @is_update_of(old self, slot, State { ..(old self).state(slot), phase: :counted })

  @tags[slot] &= ~u32(is_logged)
}

// Puts a new object in a vacant slot.
internal inline fn Tags.occupy(edit self, slot: Slot) {
  proved require @is_vacant(slot)
  claim @is_update_of(old self, slot, (old self).state(slot).born())

  @tags[slot] |= in_use | u32(is_new)
}

// Turns a new object into an old one whose count is zero.
internal inline fn Tags.admit(edit self, slot: Slot) {
  proved require @is_newborn(slot)
  claim @is_update_of(old self, slot, (old self).state(slot).admitted())

  @tags[slot] &= stamp_bits
}

// Frees an object, so that its stamp never matches again. Returns whether the slot can be reused.
internal inline fn Tags.vacate(edit self, slot: Slot) -> Bool {
  proved require @is_held(slot) and @state(slot).count == 0
  claim @is_update_of(old self, slot, (old self).state(slot).freed())
  claim result == @is_vacant(slot)

  tag = vacated(@tags[slot])
  @tags[slot] = tag
  tag != retired
}

inline fn vacated(tag: u32) -> u32 { (tag & generation_bits) + generation_step }

// The slots of a page that hold objects, and those that can be given out.
pub data Occupancy { held: u64, vacant: u64 }

// Frees all of a page's new objects at once.
pub simd fn Tags.sweep(edit self, page: u32) -> Occupancy {
  claim @size() == old @size()
  claim every slot: Slot {
    before = (old self).state(slot)
    @state(slot)
      == if page_of(slot) == page and before.phase is :new { before.freed() } else { before }
  }

  claim every slot: Slot {
    if page_of(slot) == page {
      has_bit(result.held, slot % page_size) == @is_held(slot)
        and has_bit(result.vacant, slot % page_size) == @is_vacant(slot)
    }
  }

  edit tags = @tags[Int(page) * page_size..][..page_size]
  for k in 0..page_size {
    tags[k] = if (tags[k] & u32(is_new)) != 0 { vacated(tags[k]) } else { tags[k] }
  }

  Occupancy {
    held: masks.bitmask_x64(k => tags[k] >= in_use),
    vacant: masks.bitmask_x64(k => tags[k] < retired),
  }
}

// Frees every object, whatever its count, and keeps only the memory that the tags themselves need.
// It only looks at the first pages, which have all the objects.
internal simd fn Tags.free_all(edit self, page_count: Size) {
  proved require every slot: Slot { page_of(slot) < page_count or not @is_held(slot) }
  claim @size() == old @size()
  claim every slot: Slot { @state(slot) == (old self).state(slot).emptied() }

  for edit tag in @tags[..page_count * page_size] {
    tag = if tag >= in_use { vacated(tag) } else { tag }
  }

  @excess = []

  // This always copies the list, which can only have grown if all of it was used.
  if page_count * page_size == @tags.size { @tags.shrink_to_fit() }
}

// The slots of a page that can be given out.
pub simd fn Tags.vacant_slots(self, page: u32) -> u64 {
  claim every slot: Slot {
    if page_of(slot) == page { has_bit(result, slot % page_size) == @is_vacant(slot) }
  }

  tags = @tags[Int(page) * page_size..][..page_size]
  masks.bitmask_x64(k => tags[k] < retired)
}

// Counts

pub inline fn Tags.count(self, slot: Slot) -> Int {
  claim result == @state(slot).count

  if @has_flag(slot, is_new) { return 0 }
  count = @tags[slot] & count_bits
  if count < count_bits { count } else { Int(count) + Int(@excess.get(slot) else 0) }
}

internal inline fn Tags.increase(edit self, slot: Slot) {
  spec before = (old self).state(slot)

  proved require @is_old(slot)
  claim @is_update_of(old self, slot, State { ..before, count: before.count + 1 })

  if (@tags[slot] & count_bits) < count_bits {
    @tags[slot] += 1
  } else {
    if slot >= @excess.size { @excess.grow_to(Int(slot) + 1, 0) }
    @excess[slot] += 1
  }
}

// Returns whether the count has fallen to zero.
internal inline fn Tags.decrease(edit self, slot: Slot) -> Bool {
  spec before = (old self).state(slot)

  proved require @state(slot).count > 0
  claim @is_update_of(old self, slot, State { ..before, count: before.count - 1 })
  claim result == (before.count == 1)

  count = @tags[slot] & count_bits
  if count == count_bits and edit @excess.get(slot) is some(rest) and rest > 0 {
    rest -= 1
    return false
  }

  if count == 0 { panic("a count fell below zero") }
  @tags[slot] -= 1
  count == 1
}
