// The heap's memory: one list of 32-bit words, cut into blocks. A block holds an object's header
// and then its fields, so a write usually touches one cache line of its object.
//
//   tag | field count | reference count | value slot | field 0 | field 1 | ...
//
// The tag is an "in use" bit, a generation of 23 bits and 8 flags. Blocks are never split or
// joined, so a tag stays a tag, and its generation tells a block's objects apart. Every other word
// is below 2^31, so no address in the middle of a block can pass for an object.

// The position of a block's first word.
pub type Address = u32

// What an empty field holds. No block starts at word 0.
pub const nowhere: Address = 0

const max_words = 1 << 31

const field_count_word = 1
const count_word = 2  // In a free block, this links to the next free one of its class.
const slot_word = 3
const header_words = 4

const in_use: u32 = 0x8000_0000
const generation_bits: u32 = 0x7fff_ff00
const generation_step: u32 = 0x100
const flag_bits: u32 = 0xff

// Up to this many fields, a block fits its object exactly. Above it, room is rounded up to a power
// of two, so that objects of many different sizes can reuse each other's blocks.
const max_exact_fields = 16
const class_count = 44

pub type Blocks {
  words: List<u32> = [0],
  first_free: [Address; class_count] = [nowhere; class_count],
  block_count: u32 = 0,
  word_limit: Int = max_words,
}

pub fn Blocks.new() -> Blocks { Blocks {} }

fn size_class(field_count: Size) -> Int {
  if field_count <= max_exact_fields { field_count } else { 12 + u64(field_count - 1).bit_width() }
}

fn room_in(class: Int) -> Int {
  if class <= max_exact_fields { class } else { 1 << (class - 12) }
}

// Returns a block with empty fields and a count of zero, or none if there's no room for it.
pub inline fn Blocks.allocate(edit self, field_count: Size, flags: u8) -> Address? {
  if field_count >= max_words { return none }
  class = size_class(field_count)
  var block = @first_free[class]
  if block == nowhere {
    block = try @add_block(class)
  } else {
    @first_free[class] = @words[Int(block) + count_word]
  }

  edit words = @words[Int(block)..Int(block) + header_words + field_count]
  words[0] |= in_use | u32(flags)
  words[field_count_word] = u32(field_count)
  words[count_word] = 0
  words[header_words..].fill(nowhere)
  block
}

fn Blocks.add_block(edit self, class: Int) -> Address? {
  block = @words.size
  size = header_words + room_in(class)
  if size > @word_limit - block { return none }
  @words.grow_by(size, 0)
  @words[block + slot_word] = @block_count
  @block_count += 1
  u32(block)
}

// Frees a block, so that its stamp never matches again.
pub inline fn Blocks.release(edit self, block: Address) {
  edit header = @words[Int(block)..Int(block) + header_words]
  generation = header[0] & generation_bits
  if generation == generation_bits {
    // The block is retired, since starting again at 0 would revive its old stamps.
    header[0] = generation
    return
  }

  class = size_class(header[field_count_word])
  header[0] = generation + generation_step
  header[count_word] = @first_free[class]
  @first_free[class] = block
}

// Starts to load a block's header into the cache.
pub fn Blocks.prefetch(self, block: Address) { @words.prefetch(block) }

// Identifies the object that's now in a block, among all that the block ever holds.
pub fn Blocks.stamp(self, block: Address) -> u32 { @words[block] & ~flag_bits }

// Whether the object that had this address and stamp is still there.
pub fn Blocks.holds(self, block: Address, stamp: u32) -> Bool {
  block < @words.size and @stamp(block) == stamp
}

// Whether any of these flags is set. A free block has none.
pub fn Blocks.has_flag(self, block: Address, flags: u8) -> Bool {
  (@words[block] & u32(flags)) != 0
}

pub fn Blocks.set_flags(edit self, block: Address, flags: u8) { @words[block] |= u32(flags) }

pub fn Blocks.clear_flags(edit self, block: Address, flags: u8 = 0xff) {
  @words[block] &= ~u32(flags)
}

// Blocks are numbered from 0 in the order that they were made, and keep their numbers when they're
// reused. The heap stores each object's value under that number.
pub fn Blocks.slot(self, block: Address) -> u32 { @words[Int(block) + slot_word] }

pub fn Blocks.count(self, block: Address) -> edit u32 { @words[Int(block) + count_word] }

pub fn Blocks.field_count(self, block: Address) -> Size { @words[Int(block) + field_count_word] }

// The caller checks that the index is below the field count.
pub fn Blocks.field(self, block: Address, index: Size) -> edit Address {
  @words[Int(block) + header_words + index]
}

pub fn Blocks.fields(self, block: Address) -> [Address] {
  first = Int(block) + header_words
  @words[first..first + @field_count(block)]
}
