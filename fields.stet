// Where the objects' fields are kept. All the slots of a page are of one class, which says how many
// fields they have. So a slot's number is enough to find its fields, which lie in one list of
// 32-bit words with no headers.
//
// An object with more than 16 fields is wide. Its slot has just two words, which say where its
// fields start and how many there are.

part proofs/fields

import masks
import ./tags { Slot, Tags, is_among, max_pages, nowhere, page_of, page_size, slot_at }

pub const max_narrow_fields = 16
pub const wide_class = max_narrow_fields + 1

// A spare page has no objects and no words. Any class can take it.
pub const spare_class = wide_class + 1
pub const class_count = spare_class + 1

// Up to this many fields are copied in one piece.
const copy_width = 8

// A wide object's room is rounded up to a power of two, so that objects of many different sizes can
// reuse each other's. No room starts at word 0.
const room_sizes = 32
const no_room: u32 = 0

// A page of wide objects has a size of 0 here, so that one test finds any field of a narrow one.
// A page that has no words starts at word 0, where packing can leave it.
type Layout { first_word: u32, narrow_size: u16, class: u16 }
  where class != wide_class or narrow_size == 0
  claim @class < class_count and (@class == wide_class or @narrow_size == stride_of(@class))
  claim (@first_word == 0) == (stride_of(@class) == 0)

const spare_layout = Layout { first_word: 0, narrow_size: 0, class: spare_class }

// Where an object's fields are among the words.
pub data Span { start: Size, size: Size }

pub type Fields {
  pub readonly words: List<Slot> = [nowhere],
  // One for each page.
  layouts: List<Layout> = [spare_layout],

  // The first free room of each size. Its first word links to the next.
  free_rooms: [u32; room_sizes] = [no_room; room_sizes],
  pub readonly free_words: Int = 0,  // How many the free rooms have in all.

  // These take no memory. They're what the claims below check the words against.
  owners: ProofOnly<List<Owner>> = proof_only([:nobody]),
  with_rooms: ProofOnly<SpecSet<Slot>> = proof_only(SpecSet<Slot>()),
  free_stacks: ProofOnly<List<List<u32>>> = proof_only(empty_stacks()),
}
  claim @layouts.size <= max_pages

  // Each word has one owner, so no two objects overlap, and none overlaps a free room.
  claim @owners.size == @words.size and @words.size > 0 and @free_stacks.size == room_sizes
  claim cells_are_owned(@layouts, @owners)
  claim rooms_are_owned(@layouts, @words, @owners, @with_rooms)
  claim free_rooms_are_owned(@free_rooms, @words, @owners, @free_stacks)

pub fn Fields.new() -> Fields {
  claim result.page_count() == 1 and result.class_at(0) == spare_class
  claim every slot: Slot { not result.has_room(slot) }

  Fields {}
}

pub inline fn Fields.class_of(self, page: u32) -> Size {
  claim result == @class_at(page) and result < class_count

  @layouts[page].class
}

pub inline fn Fields.first_word(self, page: u32) -> Size { @layouts[page].first_word }

// How many words each slot of a class has.
pub inline fn stride_of(class: Size) -> Size {
  if class <= max_narrow_fields { class } else if class == wide_class { 2 } else { 0 }
}

pub inline fn Fields.span(self, slot: Slot) -> Span {
  claim if @has(slot) {
    result.start == @start_of(slot) and result.size == @of(slot).size
  }

  claim if @has(slot) {
    @words[result.start..result.start + result.size] == @of(slot)
  }

  layout = @layouts[page_of(slot)]
  if layout.class != wide_class { return layout.narrow_span(slot) }
  start = layout.wide_start(slot)
  Span { start: @words[start], size: @words[start + 1] }
}

// What an object's fields refer to, with `nowhere` for an empty one.
pub inline fn Fields.targets(self, slot: Slot) -> [Slot] {
  claim if @has(slot) { result == @of(slot) }

  span = @span(slot)
  @words[span.start..][..span.size]
}

inline fn Layout.narrow_span(self, slot: Slot) -> Span {
  Span { start: Int(@first_word) + Int(slot % page_size) * Int(@narrow_size), size: @narrow_size }
}

inline fn Layout.wide_start(self, slot: Slot) -> Size {
  Int(@first_word) + Int(slot % page_size) * stride_of(wide_class)
}

// Returns a field's position among the words, or none if the object has no such field.
pub inline fn Fields.word_of(self, slot: Slot, field: Int) -> Size? {
  claim if @has(slot) { (result is not none) == (0 <= field < @of(slot).size) }
  claim if @has(slot) and result is some(word) {
    word == @start_of(slot) + field and @words.get(word) == @of(slot)[field]
  }

  narrow = @layouts[page_of(slot)].narrow_span(slot)
  if 0 <= field < narrow.size { return narrow.start + field }
  span = @span(slot)
  if 0 <= field < span.size { span.start + field } else { none }
}

// Writes the field of this object that's at this word.
internal inline fn Fields.store(edit self, _slot: Slot, word: Size, target: Slot) {
  spec field = word - (old self).start_of(_slot)

  proved require 0 <= field < @of(_slot).size
  claim @of(_slot) == (old self).of(_slot).with_item_at(field, target)
  claim @has_pages_of(old self) and @has_room(_slot) == (old self).has_room(_slot)
  claim every other: Slot { other == _slot or @is_as_in(old self, other) }

  @words[word] = target
}

internal inline fn Fields.append(self, slot: Slot, edit out: List<Slot>) {
  proved require @has(slot)
  claim out == old out + @of(slot)

  span = @span(slot)
  if span.size > copy_width or span.start > @words.size - copy_width {
    return out.extend(@words[span.start..][..span.size])
  }

  // Copying too much and dropping the rest saves a branch on the size, which can't be predicted.
  size = out.size + span.size
  out.extend(@words[span.start..][..copy_width])
  out.truncate(size)
}

// Starts to load what `append` will read of a narrow object.
pub inline fn Fields.prefetch(self, slot: Slot) {
  start = @layouts[page_of(slot)].narrow_span(slot).start
  @words.prefetch(start)
  @words.prefetch(start + copy_width - 1)
}

// Pages

// Adds a spare page, and returns its number.
internal fn Fields.add_page(edit self) -> u32 {
  require @layouts.size < max_pages
  claim result == old @page_count() and @page_count() == result + 1
  claim every page: u32 {
    @class_at(page) == if page == result { spare_class } else { (old self).class_at(page) }
  }

  claim every slot: Slot { @is_as_in(old self, slot) }

  @layouts.push(spare_layout)
  u32(@layouts.size - 1)
}

// Gives a spare page the words that a class needs.
internal fn Fields.assign_page(edit self, page: u32, class: Size) {
  proved require page < @page_count() and @class_at(page) == spare_class and class < spare_class
  claim @has_changed_class(old self, page, class)

  first_word = if stride_of(class) == 0 { 0 } else { u32(@words.size) }
  narrow_size = if class == wide_class { 0 } else { u16(class) }
  @layouts[page] = Layout { first_word, narrow_size, class: u16(class) }
  @words.grow_by(page_size * stride_of(class), nowhere)
  @owners = proof_only(@owners + cells_of_page(page, stride_of(class)))
}

// Makes a page spare. Its words are a gap until they're packed.
internal fn Fields.release_page(edit self, page: u32) {
  proved require every slot: Slot { page_of(slot) != page or not @has_room(slot) }
  claim @has_changed_class(old self, page, spare_class)

  @layouts[page] = spare_layout
}

// Writes `nowhere` to the words of some of a page's slots.
internal inline fn Fields.blank_out(edit self, page: u32, stale: u64) {
  proved require page < max_pages
  proved require every slot: Slot {
    if is_among(slot, page, stale) { not @has_room(slot) }
  }

  claim @has_pages_of(old self)
  claim every slot: Slot {
    if is_among(slot, page, stale) {
      @is_blank(slot) and not @has_room(slot)
    } else {
      @is_as_in(old self, slot)
    }
  }

  stride = stride_of(@class_of(page))
  blank_out_slots(edit @words[@layouts[page].first_word..][..page_size * stride], stale, stride)
  proof only_stale_cells_change(@layouts, @owners, old @words, @words, page, stale)
}

inline fn blank_out_slots(edit words: [Slot], stale: u64, stride: Size) {
  proved require words.size == page_size * stride and stride <= max_narrow_fields
  claim is_blanked_out(words, old words, stale, stride)

  if stale == u64.max_value() { return words.fill(nowhere) }

  match stride {
    0 => {}
    1 => blank_out_each(edit words, stale, 1, 1)
    2 => blank_out_each(edit words, stale, 2, 2)
    3..=4 => blank_out_each(edit words, stale, stride, 2)
    5..=8 => blank_out_each(edit words, stale, stride, 4)
    else => blank_out_each(edit words, stale, stride, 8)
  }
}

// Does `width` words at each end of each slot. With a constant width, that's just two stores.
inline fn blank_out_each(edit words: [Slot], stale: u64, stride: Size, width: Size) {
  require width <= stride <= 2 * width
  proved require words.size == page_size * stride and 0 < stride <= max_narrow_fields
  claim is_blanked_out(words, old words, stale, stride)

  var left = stale
  while left != 0 {
    invariant every place in 0..page_size { has_bit(stale, place) or not has_bit(left, place) }
    invariant every word in 0..words.size {
      words[word]
        == if has_bit(stale, word / stride) and not has_bit(left, word / stride) {
          nowhere
        } else {
          (old words)[word]
        }
    }

    edit fields = words.chunk(left.trailing_zeros(), stride)
    fields[..width].fill(nowhere)
    fields[stride - width..][..width].fill(nowhere)
    left = masks.clear_first_set_bit(left)
  }
}

// Rooms

pub inline fn words_in_room(field_count: Size) -> Size { 1 << room_order(field_count) }

// Whether `give_room` can do without adding words.
pub inline fn Fields.has_free_room(self, field_count: Size) -> Bool {
  @free_rooms[room_order(field_count)] != no_room
}

// Gives a wide object its fields, which are empty.
internal inline fn Fields.give_room(edit self, slot: Slot, field_count: Size) {
  proved require @is_wide(slot) and not @has_room(slot) and field_count > max_narrow_fields
  claim @has_room(slot) and @of(slot).size == field_count and @is_blank(slot)
  claim @has_pages_of(old self)
  claim every other: Slot { other == slot or @is_as_in(old self, other) }

  order = room_order(field_count)
  var room = @free_rooms[order]
  if room == no_room {
    room = u32(@words.size)
    @words.grow_by(1 << order, nowhere)
  } else {
    @free_rooms[order] = @words[room]
    @free_words -= 1 << order
    @words[room..Int(room) + field_count].fill(nowhere)
    @free_stacks = proof_only(popped(@free_stacks, order))
  }

  start = @layouts[page_of(slot)].wide_start(slot)
  @words[start] = room
  @words[start + 1] = u32(field_count)
  @owners = proof_only(given(@owners, room, room_size(order), :room(slot)))
  @with_rooms = proof_only(@with_rooms.with_key(slot))
}

internal fn Fields.release_room(edit self, slot: Slot) {
  proved require @has_room(slot)
  claim not @has_room(slot) and @has_pages_of(old self)
  claim every other: Slot { other == slot or @is_as_in(old self, other) }

  span = @span(slot)
  order = room_order(span.size)
  @words[span.start] = replace(edit @free_rooms[order], u32(span.start))
  @free_words += 1 << order
  @owners =
    proof_only(given(@owners, span.start, room_size(order), :free(order, @free_stacks[order].size)))
  @with_rooms = proof_only(@with_rooms.without(slot))
  @free_stacks =
    proof_only(@free_stacks.with_item_at(order, @free_stacks[order] + [u32(span.start)]))
}

// A wide object's room has 2 to the power of this many words.
fn room_order(field_count: Size) -> Int {
  claim result == order_of(field_count) and field_count <= room_size(result)

  u64(field_count - 1).bit_width()
}

// Packing

// Words that are in use, and have to stay together.
type Block = page(u32) | room(Slot)

// Slides the words that are in use down over the gaps between them, and forgets the free rooms.
// Objects refer to each other by their slots, so no field changes.
internal fn Fields.pack(edit self, tags: Tags) {
  proved require @has_rooms_for(tags)
  claim @has_contents_of(old self)

  var blocks = @blocks(tags)
  blocks.sort_by_int(block => @span_of(block).start)
  @free_rooms = [no_room; room_sizes]
  @free_words = 0
  @free_stacks = proof_only(empty_stacks())
  proof @blocks_are_in_order(blocks)

  var end = 1
  for at, block in blocks {
    invariant @has_contents_of(old self) and @has_no_free_rooms() and 1 <= end <= @words.size
    invariant every later in blocks[at..] {
      end <= @block_start(later)
        and @block_start(later) == (old self).block_start(later)
        and @block_end(later) == (old self).block_end(later)
    }

    invariant every other: Block {
      not @has_block(other) or @block_end(other) <= end or blocks[at..].has(other)
    }

    prove @has_block(block) and @block_end(block) == (old self).block_end(block)
    prove every later in blocks[at + 1..] { @block_end(block) <= @block_start(later) }
    end += @slide(block, end)
  }

  @drop_words_from(end)
}

fn Fields.blocks(self, tags: Tags) -> List<Block> {
  proved require @has_rooms_for(tags)
  claim every block: Block { result.count_of(block) == Int(@has_block(block)) }

  var blocks = List<Block>()
  for number, layout in @layouts {
    invariant every block: Block {
      blocks.count_of(block) == Int(@has_block(block) and block.is_before(number, 0))
    }

    page = u32(number)
    if stride_of(layout.class) > 0 { blocks.push(:page(page)) }
    if layout.class != wide_class { continue }
    for place in 0..page_size {
      invariant every block: Block {
        blocks.count_of(block)
          == Int(@has_block(block) and (block == :page(page) or block.is_before(number, place)))
      }

      slot = slot_at(page, place)
      if tags.has_object(slot) { blocks.push(:room(slot)) }
    }
  }

  blocks
}

inline fn Fields.span_of(self, block: Block) -> Span {
  claim if @has_block(block) {
    result.start == @block_start(block) and result.start + result.size == @block_end(block)
  }

  match block {
    :page(page) => Span { start: @first_word(page), size: page_size * stride_of(@class_of(page)) }
    :room(slot) => {
      span = @span(slot)
      Span { start: span.start, size: words_in_room(span.size) }
    }
  }
}

// Moves a block down to this word, and returns its size.
fn Fields.slide(edit self, block: Block, to: Size) -> Size {
  proved require @has_block(block) and 1 <= to <= @block_start(block) and @has_no_free_rooms()
  proved require every other: Block {
    other == block
      or not @has_block(other)
      or @block_end(other) <= to
      or @block_end(block) <= @block_start(other)
  }

  claim @has_contents_of(old self) and @has_no_free_rooms() and @words.size == old @words.size
  claim @block_start(block) == to
    and @block_end(block) == to + result
    and to + result <= (old self).block_end(block) <= @words.size
  claim every other: Block { @has_block(other) == (old self).has_block(other) }
  claim every other: Block {
    other == block
      or not @has_block(other)
      or (@block_start(other) == (old self).block_start(other)
        and @block_end(other) == (old self).block_end(other))
  }

  span = @span_of(block)
  proof @block_is_owned(block, span.start + span.size - 1)
  if span.start == to { return span.size }
  proof @others_are_clear(block, to)
  match block {
    :page(page) => @layouts[page].first_word = u32(to)
    :room(slot) => @words[@layouts[page_of(slot)].wide_start(slot)] = u32(to)
  }

  @words.copy_items(span.start, to, span.size)
  @owners = proof_only(moved(@owners, span.start, to, span.size))
  span.size
}

fn Fields.drop_words_from(edit self, end: Size) {
  proved require 1 <= end <= @words.size and @has_no_free_rooms()
  proved require every block: Block { not @has_block(block) or @block_end(block) <= end }
  claim @has_contents_of(old self)

  proof @slots_are_in_blocks()
  @words.truncate(end)
  @owners = proof_only(@owners[..end])
}
