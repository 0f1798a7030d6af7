// What the words mean, so that no other module's proof has to look at them.

part of fields

// A slot's fields. A wide slot has none until it's given a room.
pub spec fn Fields.of(self, slot: Slot) -> [Slot] {
  opaque

  claim if page_of(slot) < @page_count() and not @is_wide(slot) {
    result.size == stride_of(@class_at(page_of(slot)))
  }

  claim @has(slot) or result.size == 0

  if not @has(slot) { return [] }
  layout = @layouts[page_of(slot)]
  size = if @is_wide(slot) {
    Int(@words[cell_of(@layouts, slot) + 1])
  } else {
    stride_of(layout.class)
  }

  @words[@start_of(slot)..@start_of(slot) + size]
}

// Where they start among the words.
pub spec fn Fields.start_of(self, slot: Slot) -> Int {
  cell = cell_of(@layouts, slot)
  if @is_wide(slot) { Int(@words.get(cell) else 0) } else { cell }
}

pub spec fn Fields.page_count(self) -> Int { @layouts.size }

pub spec fn Fields.class_at(self, page: u32) -> Int {
  if @layouts.get(page) is some(layout) { layout.class } else { 0 }
}

pub spec fn Fields.is_wide(self, slot: Slot) -> Bool { @class_at(page_of(slot)) == wide_class }

pub spec fn Fields.has_room(self, slot: Slot) -> Bool { @with_rooms.has(slot) }

// Whether the slot has all the words that an object needs.
pub spec fn Fields.has(self, slot: Slot) -> Bool {
  page_of(slot) < @page_count() and (not @is_wide(slot) or @has_room(slot))
}

pub spec fn Fields.has_all_of(self, tags: Tags) -> Bool {
  every slot: Slot { not tags.is_held(slot) or @has(slot) }
}

pub spec fn Fields.is_blank(self, slot: Slot) -> Bool {
  every field in @of(slot) { field == nowhere }
}

pub spec fn Fields.has_pages_of(self, before: Fields) -> Bool {
  identical(@layouts, before.layouts)
}

pub spec fn Fields.is_as_in(self, before: Fields, slot: Slot) -> Bool {
  @of(slot) == before.of(slot) and @has_room(slot) == before.has_room(slot)
}

pub spec fn Fields.has_rooms_for(self, tags: Tags) -> Bool {
  every slot: Slot { @has_room(slot) == (@is_wide(slot) and tags.is_held(slot)) }
}

// Whether the only change is that this page is now of this class, with empty fields.
pub spec fn Fields.has_changed_class(self, before: Fields, page: u32, class: Int) -> Bool {
  @page_count() == before.page_count()
    and (every other: u32 {
      @class_at(other) == if other == page { class } else { before.class_at(other) }
    })
    and every slot: Slot {
      if page_of(slot) == page {
        @is_blank(slot) and not @has_room(slot)
      } else {
        @is_as_in(before, slot)
      }
    }
}

// Whether nothing has changed but where the words are.
pub spec fn Fields.has_contents_of(self, before: Fields) -> Bool {
  @page_count() == before.page_count()
    and (every page: u32 { @class_at(page) == before.class_at(page) })
    and every slot: Slot { @is_as_in(before, slot) }
}

// Who owns each word

// A cell is a slot's own words in its page. A free room goes by its order, and its depth in the
// stack of those.
spec type Owner = nobody | cell(Int) | room(Int) | free(Int, Int)

spec fn owns(owners: [Owner], start: Int, size: Int, owner: Owner) -> Bool {
  0 <= start
    and start + size <= owners.size
    and every word in start..start + size { owners.get(word) == owner }
}

// These are the owners once some words have been given to this one.
spec fn given(owners: [Owner], start: Int, size: Int, owner: Owner) -> [Owner] {
  opaque

  claim result.size == max(owners.size, start + size)
  claim every word in 0..result.size {
    result[word] == if start <= word < start + size { owner } else { owners.get(word) else :nobody }
  }

  range_list(0, max(owners.size, start + size))
    .map(word => if start <= word < start + size { owner } else { owners.get(word) else :nobody })
}

spec fn cell_of(layouts: [Layout], slot: Slot) -> Int {
  layout = layouts.get(page_of(slot)) else return 0
  layout.first_word + slot % page_size * stride_of(layout.class)
}

spec fn cells_of_page(page: u32, stride: Int) -> [Owner] {
  opaque

  require stride >= 0
  claim result.size == page_size * stride
  claim every word in 0..result.size { result[word] == :cell(page * page_size + word / stride) }

  range_list(0, page_size * stride).map(word => Owner.cell(page * page_size + word / stride))
}

spec fn cells_are_owned(layouts: [Layout], owners: [Owner]) -> Bool {
  every slot: Slot {
    if layouts.get(page_of(slot)) is some(layout) {
      owns(owners, cell_of(layouts, slot), stride_of(layout.class), :cell(slot))
    }
  }
}

spec fn rooms_are_owned(
  layouts: [Layout],
  words: [Slot],
  owners: [Owner],
  with_rooms: SpecSet<Slot>,
) -> Bool {
  every slot: Slot {
    if with_rooms.has(slot) {
      layouts.get(page_of(slot)) is some(layout)
        and layout.class == wide_class
        and words.get(cell_of(layouts, slot)) is some(start)
        and words.get(cell_of(layouts, slot) + 1) is some(size)
        and start != no_room
        and 0 < size <= room_size(order_of(size))
        and owns(owners, start, room_size(order_of(size)), :room(slot))
    }
  }
}

spec fn free_rooms_are_owned(
  tops: [u32],
  words: [Slot],
  owners: [Owner],
  stacks: [List<u32>],
) -> Bool {
  every order, stack in stacks {
    tops.get(order) == (stack.last() else no_room) and every depth, room in stack {
      room != no_room
        and words.get(room) == (stack.get(depth - 1) else no_room)
        and owns(owners, room, room_size(order), :free(order, depth))
    }
  }
}

spec fn empty_stacks() -> [List<u32>] { range_list(0, room_sizes).map(_ => List<u32>()) }

spec fn popped(stacks: [List<u32>], order: Int) -> [List<u32>] {
  stack = stacks.get(order) else return stacks
  stacks.with_item_at(order, stack[..max(stack.size - 1, 0)])
}

spec fn order_of(field_count: Size) -> Int {
  opaque

  claim result >= 0

  if field_count == 0 { 0 } else { u64(field_count - 1).bit_width() }
}

spec fn room_size(order: Int) -> Int {
  opaque

  claim result >= 1

  1 << max(order, 0)
}

// Whether just the stale slots' words have changed, and those are empty.
spec fn is_blanked_out(words: [Slot], before: [Slot], stale: u64, stride: Int) -> Bool {
  words.size == before.size and every word in 0..words.size {
    stride > 0 and words[word] == if has_bit(stale, word / stride) { nowhere } else { before[word] }
  }
}

proof fn only_stale_cells_change(
  layouts: [Layout],
  owners: [Owner],
  before: [Slot],
  after: [Slot],
  page: u32,
  stale: u64,
) {
  spec first = Int(layouts[page].first_word)
  spec stride = stride_of(layouts[page].class)
  spec end = first + page_size * stride

  require page < layouts.size, page < max_pages, cells_are_owned(layouts, owners)
  require owners.size == before.size, after.size == before.size, end <= before.size
  require is_blanked_out(after[first..end], before[first..end], stale, stride)
  require every word in 0..before.size { first <= word < end or after[word] == before[word] }

  claim every word in 0..before.size {
    is_stale =
      owners[word] is :cell(slot) and slot / page_size == page and has_bit(stale, slot % page_size)
    if is_stale and first <= word < end {
      after[word] == nowhere
    } else {
      after[word] == before[word]
    }
  } by {
    if first <= word < end {
      place = (word - first) / stride
      slot = u32(page * page_size + place)
      prove cell_of(layouts, slot) == first + place * stride
    }
  }

  claim every slot: Slot {
    page_of(slot) != page
      or (first <= cell_of(layouts, slot) and cell_of(layouts, slot) + stride <= end)
  }
}

// Packing

spec fn Fields.has_block(self, block: Block) -> Bool {
  match block {
    :page(page) => stride_of(@class_at(page)) > 0
    :room(slot) => @has_room(slot)
  }
}

spec fn Fields.block_start(self, block: Block) -> Int {
  match block {
    :page(page) => if @layouts.get(page) is some(layout) { Int(layout.first_word) } else { 0 }
    :room(slot) => @start_of(slot)
  }
}

spec fn Fields.block_end(self, block: Block) -> Int {
  @block_start(block) + match block {
    :page(page) => page_size * stride_of(@class_at(page))
    :room(slot) => room_size(order_of(@words.get(cell_of(@layouts, slot) + 1) else 0))
  }
}

// Whether `blocks` finds it before it comes to this place in this page.
spec fn Block.is_before(self, page: Int, place: Int) -> Bool {
  match self {
    :page(number) => number < page
    :room(slot) => slot < page * page_size + place
  }
}

spec fn Fields.has_no_free_rooms(self) -> Bool {
  every stack in @free_stacks { stack.is_empty() }
}

// These are the owners once some words have been copied.
spec fn moved(owners: [Owner], from: Int, to: Int, size: Int) -> [Owner] {
  opaque

  claim result.size == owners.size
  claim every word in 0..result.size {
    result[word]
      == if to <= word < to + size {
        owners.get(word - to + from) else :nobody
      } else {
        owners[word]
      }
  }

  range_list(0, owners.size).map(
    word => owners.get(if to <= word < to + size { word - to + from } else { word }) else :nobody
  )
}

spec fn Owner.is_in(self, block: Block) -> Bool {
  match block {
    :page(page) => self is :cell(slot) and slot / page_size == page
    :room(slot) => self == :room(slot)
  }
}

proof fn Fields.block_is_owned(self, block: Block, word: Int) {
  require @has_block(block), @block_start(block) <= word < @block_end(block)
  claim 0 < word < @owners.size and @owners[word].is_in(block)

  if block is :page(page) {
    stride = stride_of(@class_at(page))
    place = (word - @block_start(block)) / stride
    slot = u32(page * page_size + place)
    prove cell_of(@layouts, slot) == @block_start(block) + place * stride
  }
}

proof fn Fields.blocks_are_in_order(self, blocks: [Block]) {
  require every block: Block { blocks.count_of(block) == Int(@has_block(block)) }
  require every j in 0..blocks.size {
    every i in 0..j { @block_start(blocks[i]) <= @block_start(blocks[j]) }
  }

  claim every j in 0..blocks.size {
    every i in 0..j { @block_end(blocks[i]) <= @block_start(blocks[j]) }
  } by {
    @block_is_owned(blocks[j], @block_start(blocks[j]))
    if @block_start(blocks[j]) < @block_end(blocks[i]) {
      @block_is_owned(blocks[i], @block_start(blocks[j]))
    }
  }
}

proof fn Fields.slots_are_in_blocks(self) {
  claim every slot: Slot {
    page = page_of(slot)
    stride = stride_of(@class_at(page))
    cell = cell_of(@layouts, slot)
    if stride == 0 {
      cell == 0
    } else {
      @has_block(:page(page))
        and @block_start(:page(page)) <= cell
        and cell + stride <= @block_end(:page(page))
    }
  }

  claim every slot: Slot { @has_room(slot) == @has_block(:room(slot)) }
}

// Whether these words are outside the ones from `to` to the block's end.
spec fn Fields.are_clear(self, start: Int, end: Int, block: Block, to: Int) -> Bool {
  end <= to or @block_end(block) <= start
}

proof fn Fields.others_are_clear(self, block: Block, to: Int) {
  require to >= 0,
    every other: Block {
      other == block
        or not @has_block(other)
        or @are_clear(@block_start(other), @block_end(other), block, to)
    }

  claim every slot: Slot {
    cell = cell_of(@layouts, slot)
    end = cell + stride_of(@class_at(page_of(slot)))
    if block == :page(page_of(slot)) and @has_block(block) {
      @block_start(block) <= cell and end <= @block_end(block)
    } else {
      @are_clear(cell, end, block, to)
    }
  }

  claim every slot: Slot {
    not @has_room(slot)
      or block == :room(slot)
      or @are_clear(@start_of(slot), @block_end(:room(slot)), block, to)
  }

  @slots_are_in_blocks()
}
