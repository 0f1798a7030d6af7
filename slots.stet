// Gives out the slots that objects live in, and takes them back. A slot has a tag (tags.stet) and
// fields (fields.stet).

import masks
import ./fields { Fields, class_count, max_narrow_fields, stride_of, wide_class }
import ./tags { Slot, Tags, bit_of, page_of, page_size, slot_at }

const max_words = 1 << 31

// Allocating doesn't change a page's vacant slots until the settling. The stale ones are those that
// have been vacated since the page was last opened, and still have a freed object's fields.
type Vacancies { vacant: u64, stale: u64 = 0 }

type Class {
  pages: List<u32> = [],  // Those that had a vacant slot at the last settling, or were added since.
  opened: Size = 0,       // How many of them have been allocated from in this period.

  // These describe the last page that was opened.
  unused: u64 = 0,
  first_slot: u32 = 0,
}

pub type Slots {
  pub tags: Tags = Tags.new(),
  pub fields: Fields = Fields.new(),
  vacancies: List<Vacancies> = [Vacancies { vacant: 0 }],  // One for each page.
  classes: [Class; class_count] = [Class {}; class_count],
  opened_classes: u64 = 0,
  word_limit: Int = max_words,  // This covers the tags too.
}

pub fn Slots.new() -> Slots { Slots {} }

// Allocating

// Makes a new object with empty fields, or returns none if there's no room for it.
pub inline fn Slots.allocate(edit self, field_count: Size) -> Slot? {
  if field_count > max_narrow_fields { return @allocate_wide(field_count) }
  if @classes[field_count].unused == 0 {
    if not @has_room(@words_to_open(field_count)) { return none }
    @open_page(field_count)
  }

  @take_slot(field_count)
}

// This is the common case of `allocate`. It returns none if the object is wide, or needs another
// page.
pub inline fn Slots.allocate_in_open_page(edit self, field_count: Size) -> Slot? {
  if field_count > max_narrow_fields or @classes[field_count].unused == 0 { return none }
  @take_slot(field_count)
}

// The pages that will be opened next for objects of this size.
pub inline fn Slots.upcoming_pages(self, field_count: Size) -> [u32] {
  class = @classes[min(field_count, wide_class)]
  class.pages[class.opened..]
}

fn Slots.allocate_wide(edit self, field_count: Size) -> Slot? {
  if field_count >= max_words { return none }
  needs_page = @classes[wide_class].unused == 0
  for_page = if needs_page { @words_to_open(wide_class) } else { 0 }
  if not @has_room(for_page + @fields.words_for_room(field_count)) { return none }

  if needs_page { @open_page(wide_class) }
  slot = @take_slot(wide_class)
  @fields.give_room(slot, field_count)
  slot
}

fn Slots.has_room(self, words: Int) -> Bool {
  words <= @word_limit - @fields.words.size - @tags.size()
}

fn Slots.words_to_open(self, class: Size) -> Int {
  is_added = @classes[class].opened == @classes[class].pages.size
  if is_added { page_size * (1 + stride_of(class)) } else { 0 }
}

// Returns the lowest unused slot of the class's open page.
inline fn Slots.take_slot(edit self, class: Size) -> Slot {
  edit open = @classes[class]
  slot = open.first_slot | u32(open.unused.trailing_zeros())
  open.unused = masks.clear_first_set_bit(open.unused)
  @tags.occupy(slot)
  slot
}

// Empties the fields of the page's vacant slots, so that allocating needn't touch them.
fn Slots.open_page(edit self, class: Size) {
  if @classes[class].opened == @classes[class].pages.size { @add_page(class) }
  @opened_classes |= u64(1) << class
  edit open = @classes[class]
  page = open.pages[open.opened]
  open.opened += 1
  open.unused = @vacancies[page].vacant
  open.first_slot = slot_at(page, 0)
  @fields.empty(page, replace(edit @vacancies[page].stale, 0))
  if open.pages.get(open.opened) is some(next) { @prefetch_vacant(next, stride_of(class)) }
}

// Starts to load the tags and fields of a page's vacant slots.
inline fn Slots.prefetch_vacant(self, page: u32, stride: Size) {
  var left = @vacancies[page].vacant
  start = @fields.first_word(page)

  // This skips the slots that are near the last one, since they're likely to share its cache line.
  near = if stride <= 2 { u64(0xff) } else { 1 }
  while left != 0 {
    place = left.trailing_zeros()
    left &= ~(near <<% place)
    @tags.prefetch(slot_at(page, place))
    @fields.words.prefetch(start + place * stride)
    @fields.words.prefetch(start + (place + 1) * stride - 1)
  }
}

fn Slots.add_page(edit self, class: Size) {
  @classes[class].pages.push(@fields.add_page(class))
  @vacancies.push(Vacancies { vacant: u64.max_value() })
  @tags.add_page()
}

// Freeing

// Frees every object that's still new, and ends the period's allocating. It reports each page that
// was allocated from, with the slots that were given out and those of them that have survived.
pub fn Slots.sweep(edit self, report: fn(u32, u64, u64)) {
  while @opened_classes != 0 {
    class = masks.first_set_bit(@opened_classes)
    @opened_classes = masks.clear_first_set_bit(@opened_classes)
    opened = replace(edit @classes[class].opened, 0)
    var unused = replace(edit @classes[class].unused, 0)

    // Going backward starts with what's still cached, and lets a full page be swapped out.
    for position in reverse 0..opened {
      if @classes[class].pages.get(position - 4) is some(ahead) { @tags.prefetch_page(ahead) }
      page = @classes[class].pages[position]
      born = @vacancies[page].vacant & ~replace(edit unused, 0)
      after = @tags.sweep(page)
      report(page, born, born & after.held)
      if class == wide_class { @release_rooms(page, born & ~after.held) }
      @vacancies[page] = Vacancies { vacant: after.vacant, stale: born & ~after.held }
      if after.vacant == 0 { @classes[class].pages.swap_remove(position) }
    }
  }
}

// Frees an old object. Call it only between a sweep and the next allocation.
pub inline fn Slots.release(edit self, slot: Slot) {
  page = page_of(slot)
  class = @fields.class_of(page)
  if class == wide_class { @fields.release_room(slot) }
  if not @tags.vacate(slot) { return }
  if @vacancies[page].vacant == 0 { @classes[class].pages.push(page) }
  @vacancies[page].vacant |= bit_of(slot)
  @vacancies[page].stale |= bit_of(slot)
}

fn Slots.release_rooms(edit self, page: u32, dead: u64) {
  var left = dead
  while left != 0 {
    @fields.release_room(slot_at(page, masks.first_set_bit(left)))
    left = masks.clear_first_set_bit(left)
  }
}
