// The pages that objects of one size can be allocated from.

import masks
import ./tags { Slot, is_among, page_size, slot_at }

pub type Class {
  // Those that had a vacant slot at the last settling, or were added since.
  pub readonly pages: List<u32> = [],
  pub readonly opened: Size = 0,  // How many of them have been allocated from in this period.

  // These describe the last page that was opened.
  pub readonly unused: u64 = 0,
  first_slot: u32 = 0,
}
  claim @opened <= @pages.size
  claim @unused == 0 or (@opened > 0 and @first_slot == @pages[@opened - 1] * page_size)
  claim every j in 0..@pages.size {
    every i in 0..j { @pages[i] != @pages[j] }
  }

pub fn Class.new() -> Class { Class {} }

internal inline fn Class.add(edit self, page: u32) {
  proved require not @lists(page)
  claim every other: u32 { @lists(other) == (other == page or (old self).lists(other)) }
  claim every other: u32 { @is_open(other) == (old self).is_open(other) }
  claim every slot: Slot { @is_unused(slot) == (old self).is_unused(slot) }
  claim @opened == old @opened and @unused == old @unused

  @pages.push(page)
}

// Returns the last page, and forgets it.
internal inline fn Class.remove_last(edit self) -> u32 {
  proved require @opened == 0
  claim (old self).lists(result) and @opened == 0
  claim every other: u32 {
    @lists(other) == (other != result and (old self).lists(other))
  }

  @pages.pop() else panic("the class has a page")
}

// Forgets the pages that haven't been opened, unless they're to be kept.
internal fn Class.keep_only(edit self, is_kept: fn(u32) -> Bool) {
  claim every page: u32 {
    @lists(page) == ((old self).lists(page) and ((old self).is_open(page) or is_kept(page)))
  }

  claim every page: u32 { @is_open(page) == (old self).is_open(page) }
  claim every slot: Slot { @is_unused(slot) == (old self).is_unused(slot) }
  claim @opened == old @opened and @unused == old @unused

  var unopened = @pages.split_off(@opened)
  unopened.retain(is_kept)
  @pages.append(unopened)
}

// Opens the next page, which has these vacant slots.
internal inline fn Class.open_next(edit self, vacant: u64) {
  spec page = (old @pages)[old @opened]

  proved require @opened < @pages.size
  claim @lists(page) and not (old self).is_open(page) and @unused == vacant
  claim every other: u32 { @lists(other) == (old self).lists(other) }
  claim every other: u32 {
    @is_open(other) == (other == page or (old self).is_open(other))
  }

  claim every slot: Slot { @is_unused(slot) == is_among(slot, page, vacant) }

  @first_slot = slot_at(@pages[@opened], 0)
  @unused = vacant
  @opened += 1
}

// Returns the lowest unused slot of the last page that was opened.
internal inline fn Class.take_slot(edit self) -> Slot {
  proved require @unused != 0
  claim (old self).is_unused(result) and @is_open(result / page_size) and @lists(result / page_size)
  claim every slot: Slot {
    @is_unused(slot) == (slot != result and (old self).is_unused(slot))
  }

  claim @pages == old @pages and @opened == old @opened

  slot = @first_slot | u32(@unused.trailing_zeros())
  @unused = masks.clear_first_set_bit(@unused)
  slot
}

// Closes the last page that was opened, and forgets it if it's full.
internal inline fn Class.close_last(edit self, is_full: Bool) {
  spec page = (old @pages)[old @opened - 1]

  proved require @opened > 0
  claim (old self).is_open(page) and @unused == 0 and @opened == old @opened - 1
  claim every other: u32 {
    @lists(other) == ((old self).lists(other) and not (other == page and is_full))
  }

  claim every other: u32 {
    @is_open(other) == (other != page and (old self).is_open(other))
  }

  @unused = 0
  @opened -= 1
  if is_full { _ = @pages.swap_remove(@opened) }
}

// The claims are written in terms of these definitions, which are never compiled.

pub spec fn Class.lists(self, page: u32) -> Bool {
  opaque

  @pages.has(page)
}

pub spec fn Class.is_open(self, page: u32) -> Bool {
  opaque

  claim if result { @opened > 0 and @lists(page) }

  @pages[..@opened].has(page)
}

pub spec fn Class.is_unused(self, slot: Slot) -> Bool {
  @unused != 0 and is_among(slot, @pages[@opened - 1], @unused)
}
