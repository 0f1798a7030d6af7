// The heap's memory. Each object has a slot, and all the slots of a page are of one class, which
// says how many fields they have. So a slot's number is enough to find its fields, which lie in one
// list of 32-bit words with no headers.
//
// An object with more than 16 fields is wide. Its slot has just two words, which say where its
// fields start and how many there are.

import masks
import ./tags { Slot, Tags, bit_of, nowhere, page_of, page_size, slot_at }

const max_words = 1 << 31

const max_narrow_fields = 16
const wide_class = max_narrow_fields + 1
const class_count = wide_class + 1

// Up to this many fields are copied in one piece.
const copy_width = 8

// A wide object's room is rounded up to a power of two, so that objects of many different sizes can
// reuse each other's. No room starts at word 0.
const room_sizes = 32
const no_room: u32 = 0

// A page of wide objects has a size of 0 here, so that one test finds any field of a narrow one.
type Layout { first_word: u32, narrow_size: u16, class: u16 }
  where class != wide_class or narrow_size == 0

// Allocating doesn't change a page's vacant slots until the settling. The stale ones are those that
// have been vacated since the page was last opened, and still have a freed object's fields.
type Vacancies { vacant: u64, stale: u64 = 0 }

type Class {
  pages: List<u32> = [],  // Those that had a vacant slot at the last settling, or were added since.
  opened: Size = 0,       // How many of them have been allocated from in this period.

  // These describe the last page that was opened.
  unused: u64 = 0,
  first_slot: u32 = 0,
}

// Where an object's fields are among the words.
pub data Span { start: Size, size: Size }

pub type Slots {
  pub tags: Tags = Tags.new(),
  pub words: List<Slot> = [nowhere],

  // These have an item for each page.
  layouts: List<Layout> = [Layout { first_word: 0, narrow_size: 0, class: 0 }],
  vacancies: List<Vacancies> = [Vacancies { vacant: 0 }],

  classes: [Class; class_count] = [Class {}; class_count],
  opened_classes: u64 = 0,

  // The first free room of each size. Its first word links to the next.
  free_rooms: [u32; room_sizes] = [no_room; room_sizes],
  word_limit: Int = max_words,  // This covers the tags too.
}

pub fn Slots.new() -> Slots { Slots {} }

pub inline fn Slots.span(self, slot: Slot) -> Span {
  layout = @layouts[page_of(slot)]
  if layout.class != wide_class { return layout.narrow_span(slot) }
  start = layout.wide_start(slot)
  Span { start: @words[start], size: @words[start + 1] }
}

// How many fields an object has. Claims use this, since it can't panic as `span` can.
pub spec fn Slots.size_of(self, slot: Slot) -> Size {
  layout = @layouts.get(page_of(slot)) else return 0
  if layout.class != wide_class { return layout.narrow_size }
  @words.get(layout.wide_start(slot) + 1) else 0
}

inline fn Layout.narrow_span(self, slot: Slot) -> Span {
  Span { start: Int(@first_word) + Int(slot % page_size) * Int(@narrow_size), size: @narrow_size }
}

inline fn Layout.wide_start(self, slot: Slot) -> Size {
  Int(@first_word) + Int(slot % page_size) * stride_of(wide_class)
}

// Returns a field's position among the words, or none if the object has no such field.
pub inline fn Slots.word_of(self, slot: Slot, field: Int) -> Size? {
  narrow = @layouts[page_of(slot)].narrow_span(slot)
  if 0 <= field < narrow.size { return narrow.start + field }
  span = @span(slot)
  if 0 <= field < span.size { span.start + field } else { none }
}

pub inline fn Slots.append_fields(self, slot: Slot, edit out: List<Slot>) {
  span = @span(slot)
  if span.size > copy_width or span.start > @words.size - copy_width {
    return out.extend(@words[span.start..][..span.size])
  }

  // Copying too much and dropping the rest saves a branch on the size, which can't be predicted.
  size = out.size + span.size
  out.extend(@words[span.start..][..copy_width])
  out.truncate(size)
}

// Starts to load what `append_fields` will read of a narrow object.
pub inline fn Slots.prefetch_fields(self, slot: Slot) {
  start = @layouts[page_of(slot)].narrow_span(slot).start
  @words.prefetch(start)
  @words.prefetch(start + copy_width - 1)
}

// Allocating

// Makes a new object with empty fields, or returns none if there's no room for it.
pub inline fn Slots.allocate(edit self, field_count: Size) -> Slot? {
  if field_count > max_narrow_fields { return @allocate_wide(field_count) }
  if @classes[field_count].unused == 0 {
    if not @has_room(@words_to_open(field_count)) { return none }
    @open_page(field_count)
  }

  @take_slot(field_count)
}

// This is the common case of `allocate`. It returns none if the object is wide, or needs another
// page.
pub inline fn Slots.allocate_in_open_page(edit self, field_count: Size) -> Slot? {
  if field_count > max_narrow_fields or @classes[field_count].unused == 0 { return none }
  @take_slot(field_count)
}

// The pages that will be opened next for objects of this size.
pub inline fn Slots.upcoming_pages(self, field_count: Size) -> [u32] {
  class = @classes[min(field_count, wide_class)]
  class.pages[class.opened..]
}

fn Slots.allocate_wide(edit self, field_count: Size) -> Slot? {
  if field_count >= max_words { return none }
  order = room_order(field_count)
  var room = @free_rooms[order]
  needs_page = @classes[wide_class].unused == 0
  for_page = if needs_page { @words_to_open(wide_class) } else { 0 }
  if not @has_room(for_page + (if room == no_room { 1 << order } else { 0 })) { return none }

  if needs_page { @open_page(wide_class) }
  if room == no_room {
    room = u32(@words.size)
    @words.grow_by(1 << order, nowhere)
  } else {
    @free_rooms[order] = @words[room]
    @words[room..Int(room) + field_count].fill(nowhere)
  }

  slot = @take_slot(wide_class)
  start = @layouts[page_of(slot)].wide_start(slot)
  @words[start] = room
  @words[start + 1] = u32(field_count)
  slot
}

// A wide object's room has 2 to the power of this many words.
fn room_order(field_count: Size) -> Int { u64(field_count - 1).bit_width() }

inline fn stride_of(class: Size) -> Size {
  if class == wide_class { 2 } else { class }
}

fn Slots.has_room(self, words: Int) -> Bool { words <= @word_limit - @words.size - @tags.size() }

fn Slots.words_to_open(self, class: Size) -> Int {
  is_added = @classes[class].opened == @classes[class].pages.size
  if is_added { page_size * (1 + stride_of(class)) } else { 0 }
}

// Returns the lowest unused slot of the class's open page.
inline fn Slots.take_slot(edit self, class: Size) -> Slot {
  edit open = @classes[class]
  slot = open.first_slot | u32(open.unused.trailing_zeros())
  open.unused = masks.clear_first_set_bit(open.unused)
  @tags.occupy(slot)
  slot
}

// Empties the fields of the page's vacant slots, so that allocating needn't touch them.
fn Slots.open_page(edit self, class: Size) {
  if @classes[class].opened == @classes[class].pages.size { @add_page(class) }
  @opened_classes |= u64(1) << class
  edit open = @classes[class]
  page = open.pages[open.opened]
  open.opened += 1
  open.unused = @vacancies[page].vacant
  open.first_slot = slot_at(page, 0)
  stride = stride_of(class)
  stale = replace(edit @vacancies[page].stale, 0)
  empty_slots(edit @words[@layouts[page].first_word..][..page_size * stride], stale, stride)
  if open.pages.get(open.opened) is some(next) { @prefetch_vacant(next, stride) }
}

inline fn empty_slots(edit words: [Slot], stale: u64, stride: Size) {
  if stale == u64.max_value() { return words.fill(nowhere) }

  match stride {
    0 => {}
    1 => empty_each(edit words, stale, 1, 1)
    2 => empty_each(edit words, stale, 2, 2)
    3..=4 => empty_each(edit words, stale, stride, 2)
    5..=8 => empty_each(edit words, stale, stride, 4)
    else => empty_each(edit words, stale, stride, 8)
  }
}

// Empties `width` words at each end of each slot. With a constant width, that's just two stores.
inline fn empty_each(edit words: [Slot], stale: u64, stride: Size, width: Size) {
  require width <= stride <= 2 * width

  var left = stale
  while left != 0 {
    edit fields = words.chunk(left.trailing_zeros(), stride)
    fields[..width].fill(nowhere)
    fields[stride - width..][..width].fill(nowhere)
    left = masks.clear_first_set_bit(left)
  }
}

// Starts to load the tags and fields of a page's vacant slots.
inline fn Slots.prefetch_vacant(self, page: u32, stride: Size) {
  var left = @vacancies[page].vacant
  start = Int(@layouts[page].first_word)

  // This skips the slots that are near the last one, since they're likely to share its cache line.
  near = if stride <= 2 { u64(0xff) } else { 1 }
  while left != 0 {
    place = left.trailing_zeros()
    left &= ~(near <<% place)
    @tags.prefetch(slot_at(page, place))
    @words.prefetch(start + place * stride)
    @words.prefetch(start + (place + 1) * stride - 1)
  }
}

fn Slots.add_page(edit self, class: Size) {
  narrow_size = if class == wide_class { 0 } else { u16(class) }
  @classes[class].pages.push(u32(@layouts.size))
  @layouts.push(Layout { first_word: u32(@words.size), narrow_size, class: u16(class) })
  @vacancies.push(Vacancies { vacant: u64.max_value() })
  @tags.add_page()
  @words.grow_by(page_size * stride_of(class), nowhere)
}

// Freeing

// Frees every object that's still new, and ends the period's allocating. It reports each page that
// was allocated from, with the slots that were given out and those of them that have survived.
pub fn Slots.sweep(edit self, report: fn(u32, u64, u64)) {
  while @opened_classes != 0 {
    class = masks.first_set_bit(@opened_classes)
    @opened_classes = masks.clear_first_set_bit(@opened_classes)
    opened = replace(edit @classes[class].opened, 0)
    var unused = replace(edit @classes[class].unused, 0)

    // Going backward starts with what's still cached, and lets a full page be swapped out.
    for position in reverse 0..opened {
      if @classes[class].pages.get(position - 4) is some(ahead) { @tags.prefetch_page(ahead) }
      page = @classes[class].pages[position]
      born = @vacancies[page].vacant & ~replace(edit unused, 0)
      after = @tags.sweep(page)
      report(page, born, born & after.held)
      if class == wide_class { @release_rooms(page, born & ~after.held) }
      @vacancies[page] = Vacancies { vacant: after.vacant, stale: born & ~after.held }
      if after.vacant == 0 { @classes[class].pages.swap_remove(position) }
    }
  }
}

// Frees an old object. Call it only between a sweep and the next allocation.
pub inline fn Slots.release(edit self, slot: Slot) {
  page = page_of(slot)
  class = @layouts[page].class
  if class == wide_class { @release_rooms(page, bit_of(slot)) }
  if not @tags.vacate(slot) { return }
  if @vacancies[page].vacant == 0 { @classes[class].pages.push(page) }
  @vacancies[page].vacant |= bit_of(slot)
  @vacancies[page].stale |= bit_of(slot)
}

fn Slots.release_rooms(edit self, page: u32, dead: u64) {
  var left = dead
  while left != 0 {
    span = @span(slot_at(page, masks.first_set_bit(left)))
    left = masks.clear_first_set_bit(left)
    @words[span.start] = replace(edit @free_rooms[room_order(span.size)], u32(span.start))
  }
}
