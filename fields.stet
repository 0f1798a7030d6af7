// Where the objects' fields are kept. All the slots of a page are of one class, which says how many
// fields they have. So a slot's number is enough to find its fields, which lie in one list of
// 32-bit words with no headers.
//
// An object with more than 16 fields is wide. Its slot has just two words, which say where its
// fields start and how many there are.

import masks
import ./tags { Slot, nowhere, page_of, page_size }

pub const max_narrow_fields = 16
pub const wide_class = max_narrow_fields + 1
pub const class_count = wide_class + 1

// Up to this many fields are copied in one piece.
const copy_width = 8

// A wide object's room is rounded up to a power of two, so that objects of many different sizes can
// reuse each other's. No room starts at word 0.
const room_sizes = 32
const no_room: u32 = 0

// A page of wide objects has a size of 0 here, so that one test finds any field of a narrow one.
type Layout { first_word: u32, narrow_size: u16, class: u16 }
  where class != wide_class or narrow_size == 0

// Where an object's fields are among the words.
pub data Span { start: Size, size: Size }

pub type Fields {
  pub readonly words: List<Slot> = [nowhere],
  // One for each page.
  layouts: List<Layout> = [Layout { first_word: 0, narrow_size: 0, class: 0 }],

  // The first free room of each size. Its first word links to the next.
  free_rooms: [u32; room_sizes] = [no_room; room_sizes],
}

pub fn Fields.new() -> Fields { Fields {} }

pub inline fn Fields.class_of(self, page: u32) -> Size { @layouts[page].class }

pub inline fn Fields.first_word(self, page: u32) -> Size { @layouts[page].first_word }

// How many words each slot of a class has.
pub inline fn stride_of(class: Size) -> Size {
  if class == wide_class { 2 } else { class }
}

pub inline fn Fields.span(self, slot: Slot) -> Span {
  layout = @layouts[page_of(slot)]
  if layout.class != wide_class { return layout.narrow_span(slot) }
  start = layout.wide_start(slot)
  Span { start: @words[start], size: @words[start + 1] }
}

// How many fields an object has. Claims use this, since it can't panic as `span` can.
pub spec fn Fields.size_of(self, slot: Slot) -> Size {
  layout = @layouts.get(page_of(slot)) else return 0
  if layout.class != wide_class { return layout.narrow_size }
  @words.get(layout.wide_start(slot) + 1) else 0
}

inline fn Layout.narrow_span(self, slot: Slot) -> Span {
  Span { start: Int(@first_word) + Int(slot % page_size) * Int(@narrow_size), size: @narrow_size }
}

inline fn Layout.wide_start(self, slot: Slot) -> Size {
  Int(@first_word) + Int(slot % page_size) * stride_of(wide_class)
}

// Returns a field's position among the words, or none if the object has no such field.
pub inline fn Fields.word_of(self, slot: Slot, field: Int) -> Size? {
  narrow = @layouts[page_of(slot)].narrow_span(slot)
  if 0 <= field < narrow.size { return narrow.start + field }
  span = @span(slot)
  if 0 <= field < span.size { span.start + field } else { none }
}

// Writes the field of this object that's at this word.
pub inline fn Fields.store(edit self, _slot: Slot, word: Size, target: Slot) {
  @words[word] = target
}

pub inline fn Fields.append(self, slot: Slot, edit out: List<Slot>) {
  span = @span(slot)
  if span.size > copy_width or span.start > @words.size - copy_width {
    return out.extend(@words[span.start..][..span.size])
  }

  // Copying too much and dropping the rest saves a branch on the size, which can't be predicted.
  size = out.size + span.size
  out.extend(@words[span.start..][..copy_width])
  out.truncate(size)
}

// Starts to load what `append` will read of a narrow object.
pub inline fn Fields.prefetch(self, slot: Slot) {
  start = @layouts[page_of(slot)].narrow_span(slot).start
  @words.prefetch(start)
  @words.prefetch(start + copy_width - 1)
}

// Pages

// Returns the new page's number.
pub fn Fields.add_page(edit self, class: Size) -> u32 {
  page = u32(@layouts.size)
  narrow_size = if class == wide_class { 0 } else { u16(class) }
  @layouts.push(Layout { first_word: u32(@words.size), narrow_size, class: u16(class) })
  @words.grow_by(page_size * stride_of(class), nowhere)
  page
}

// Empties the words of some of a page's slots.
pub inline fn Fields.empty(edit self, page: u32, stale: u64) {
  stride = stride_of(@class_of(page))
  empty_slots(edit @words[@layouts[page].first_word..][..page_size * stride], stale, stride)
}

inline fn empty_slots(edit words: [Slot], stale: u64, stride: Size) {
  if stale == u64.max_value() { return words.fill(nowhere) }

  match stride {
    0 => {}
    1 => empty_each(edit words, stale, 1, 1)
    2 => empty_each(edit words, stale, 2, 2)
    3..=4 => empty_each(edit words, stale, stride, 2)
    5..=8 => empty_each(edit words, stale, stride, 4)
    else => empty_each(edit words, stale, stride, 8)
  }
}

// Empties `width` words at each end of each slot. With a constant width, that's just two stores.
inline fn empty_each(edit words: [Slot], stale: u64, stride: Size, width: Size) {
  require width <= stride <= 2 * width

  var left = stale
  while left != 0 {
    edit fields = words.chunk(left.trailing_zeros(), stride)
    fields[..width].fill(nowhere)
    fields[stride - width..][..width].fill(nowhere)
    left = masks.clear_first_set_bit(left)
  }
}

// Rooms

// How many words `give_room` would add.
pub inline fn Fields.words_for_room(self, field_count: Size) -> Int {
  order = room_order(field_count)
  if @free_rooms[order] == no_room { 1 << order } else { 0 }
}

// Gives a wide object its fields, which are empty.
pub inline fn Fields.give_room(edit self, slot: Slot, field_count: Size) {
  order = room_order(field_count)
  var room = @free_rooms[order]
  if room == no_room {
    room = u32(@words.size)
    @words.grow_by(1 << order, nowhere)
  } else {
    @free_rooms[order] = @words[room]
    @words[room..Int(room) + field_count].fill(nowhere)
  }

  start = @layouts[page_of(slot)].wide_start(slot)
  @words[start] = room
  @words[start + 1] = u32(field_count)
}

pub fn Fields.release_room(edit self, slot: Slot) {
  span = @span(slot)
  @words[span.start] = replace(edit @free_rooms[room_order(span.size)], u32(span.start))
}

// A wide object's room has 2 to the power of this many words.
fn room_order(field_count: Size) -> Int { u64(field_count - 1).bit_width() }
