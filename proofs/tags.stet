// What a tag means, so that no other module's proof has to look at its bits.

part of tags

// A counted object is an old one that hasn't changed in this period.
pub spec type Phase = free | new | counted | logged

pub spec data State { generation: Int, phase: Phase, count: Int = 0, marks: Marks = Marks {} }

pub spec data Marks {
  had_parent: Bool = false,
  had_child: Bool = false,
  suspect: Bool = false,
  visited: Bool = false,
  awaits_back_link: Bool = false,
}

// These are the marks once some have been set or cleared.
spec fn Marks.changed(self, bits: u8, to: Bool) -> Marks {
  Marks {
    had_parent: if (bits & had_new_parent) != 0 { to } else { @had_parent },
    had_child: if (bits & had_new_child) != 0 { to } else { @had_child },
    suspect: if (bits & is_suspect) != 0 { to } else { @suspect },
    visited: if (bits & is_visited) != 0 { to } else { @visited },
    awaits_back_link: if (bits & awaits_back_link) != 0 { to } else { @awaits_back_link },
  }
}

const last_generation = 0x7f_ffff

// A slot that doesn't exist yet is like one that has never been used.
pub spec fn Tags.state(self, slot: Slot) -> State {
  opaque

  claim 0 <= result.generation <= last_generation and result.count >= 0
  claim result.count == 0 or result.phase is :counted | :logged
  claim result.marks == Marks {} or result.phase is :new
  claim result.phase is :free or (slot != nowhere and slot < @tags.size)

  decoded(@tags.get(slot) else 0, @excess.get(slot) else 0)
}

spec fn decoded(tag: u32, excess: u32) -> State {
  generation = Int((tag & generation_bits) >> 8)
  if tag < in_use { return State { generation, phase: :free } }
  if (tag & u32(is_new)) != 0 {
    return State { generation, phase: :new, marks: Marks {}.changed(u8(tag & 31), true) }
  }

  phase: Phase = if (tag & u32(is_logged)) != 0 { :logged } else { :counted }
  State { generation, phase, count: Int(tag & count_bits) + excess }
}

spec fn is_well_formed(tag: u32, excess: u32) -> Bool {
  if tag < in_use { return (tag & 0xff) == 0 and excess == 0 }
  (tag & generation_bits) != retired
    and if (tag & u32(is_new)) != 0 {
      (tag & 0x60) == 0 and excess == 0
    } else {
      excess == 0 or (tag & count_bits) == count_bits
    }
}

pub spec fn State.born(self) -> State { State { generation: @generation, phase: :new } }

pub spec fn State.admitted(self) -> State { State { generation: @generation, phase: :counted } }

pub spec fn State.freed(self) -> State { State { generation: @generation + 1, phase: :free } }

pub spec fn State.emptied(self) -> State {
  if @phase is :free { self } else { @freed() }
}

pub spec fn State.stamp(self) -> Int {
  @generation * 0x100 + if @phase is :free { 0 } else { 0x8000_0000 }
}

// Whether some object could have this stamp. No free slot's matches it.
pub spec fn is_stamp(stamp: u32) -> Bool { stamp >= in_use and stamp % generation_step == 0 }

// Whether the slot has moved on from this stamp's generation.
pub spec fn Tags.has_outlived(self, slot: Slot, stamp: u32) -> Bool {
  stamp < 0x8000_0000 + @state(slot).generation * 0x100
}

pub spec fn Tags.is_held(self, slot: Slot) -> Bool { @state(slot).phase is not :free }

pub spec fn Tags.is_newborn(self, slot: Slot) -> Bool { @state(slot).phase is :new }

pub spec fn Tags.marks(self, slot: Slot) -> Marks { @state(slot).marks }

pub spec fn Tags.is_old(self, slot: Slot) -> Bool { @state(slot).phase is :counted | :logged }

// Whether the slot is free, and isn't retired.
pub spec fn Tags.is_vacant(self, slot: Slot) -> Bool {
  @state(slot).phase is :free and @state(slot).generation < last_generation
}

// Whether this slot has this state, and the others are as they were.
pub spec fn Tags.is_update_of(self, before: Tags, slot: Slot, state: State) -> Bool {
  @tags.size == before.tags.size
    and @state(slot) == state
    and every other: Slot { other == slot or @state(other) == before.state(other) }
}

// Whether a slot is one of those that a page's mask names.
pub spec fn is_among(slot: Slot, page: u32, mask: u64) -> Bool {
  page_of(slot) == page and has_bit(mask, slot % page_size)
}

// Whether every slot has the object that it had, or still has none. No old object has become new.
pub spec fn Tags.has_objects_of(self, before: Tags) -> Bool {
  @tags.size == before.tags.size and every slot: Slot {
    @state(slot).generation == before.state(slot).generation
      and @is_held(slot) == before.is_held(slot)
      and (@is_old(slot) or not before.is_old(slot))
  }
}

pub spec fn Tags.is_but_for_marks(self, before: Tags) -> Bool {
  @tags.size == before.tags.size and every slot: Slot {
    @state(slot) == State { ..before.state(slot), marks: @state(slot).marks }
  }
}
