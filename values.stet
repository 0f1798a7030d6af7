// The objects' values. Each page keeps its own in a list with no gaps, so a vacant slot needs no
// placeholder, and a value takes just one byte more than its own size. New objects' values go at
// the end, where the many that die young are dropped all at once.

import masks
import ./tags { Slot, bit_of, page_of, page_size, slot_at }

// Dropping a value takes two loads, and the first says where the second is. So a page's entry and
// a slot's place are asked for this many objects early, and the values at half that distance.
const place_lookahead = 16
const value_lookahead = place_lookahead / 2

// This is for values of 8 bytes, such as Ints. Larger ones are only partly prefetched.
const values_per_cache_line = 8

type Page<T: Owned> {
  values: List<T>,
  settled: u64,  // The slots whose objects are older than this period. Their values come first.
}

pub type Values<T: Owned> {
  pages: List<Page<T>>,
  places: List<u8>,  // For each slot that holds an object, where its value is in the page's list.

  // A page that loses its last value leaves its list's memory here, for a page of any size.
  spare: List<List<T>>,
  most_field_words: Int = 0,  // The most that the spare memory has made way for.
}

pub fn Values.new() -> Values<T> { Values { pages: [], places: [], spare: [] } }

// Call this before a page's first value is added.
pub inline fn Values.cover(edit self, page: u32) {
  while @pages.size <= page {
    @pages.push(Page { values: List<T>(), settled: 0 })
    @places.grow_by(page_size, 0)
  }

  edit values = @pages[page].values
  if values.is_empty() and @spare.pop() is some(room) { values = room }
  values.reserve_exact(page_size - values.size)
}

// Fields can only use freed values' memory by way of the program's allocator. So if they're about
// to have more words than they've ever had, this gives it the memory that no page is using.
pub inline fn Values.make_way_for_fields(edit self, field_words: Int) {
  if field_words <= @most_field_words { return }
  @most_field_words = field_words
  @spare = []
}

pub inline fn Values.add(edit self, slot: Slot, take value: T) {
  edit values = @pages[page_of(slot)].values
  @places[slot] = u8(values.size)
  values.push(value)
}

pub inline fn Values.of(self, slot: Slot) -> edit T { @pages[page_of(slot)].values[@places[slot]] }

// Starts to load the memory that adding values to these pages will need, in this order.
pub inline fn Values.prefetch_for_adding(self, pages: [u32]) {
  if pages.get(1) is some(later) { @pages.prefetch(later) }
  next = pages.first() else return
  @places.prefetch(slot_at(next, 0))
  own = @pages[next].values
  values = if own.is_empty() and @spare.last() is some(room) { room } else { own }
  for place in values.size..page_size by values_per_cache_line { values.prefetch(place) }
}

// Drops the values of a page's new objects, other than the ones that have survived.
pub inline fn Values.keep_only(edit self, page: u32, survivors: u64) {
  edit entry = @pages[page]
  var size = entry.settled.count_ones(), left = survivors
  entry.settled |= survivors
  if size + survivors.count_ones() == entry.values.size { return }

  // A page's slots are given out in order, so no swap disturbs a later survivor.
  while left != 0 {
    slot = slot_at(page, masks.first_set_bit(left))
    left = masks.clear_first_set_bit(left)
    entry.values.swap(size, replace(edit @places[slot], u8(size)))
    size += 1
  }

  entry.values.truncate(size)
  if size == 0 { @spare.push(entry.values.take()) }
}

// Drops the values of old objects. Call it only while there are no new ones.
pub simd fn Values.drop_all(edit self, slots: [Slot]) {
  for at, slot in slots {
    if slots.get(at + place_lookahead) is some(later) {
      @pages.prefetch(page_of(later))
      @places.prefetch(later)
    }

    if slots.get(at + value_lookahead) is some(next) {
      values = @pages[page_of(next)].values
      values.prefetch(@places[next])
      values.prefetch(values.size - 1)
    }

    @drop(slot)
  }
}

// The page's last value fills the gap.
inline fn Values.drop(edit self, slot: Slot) {
  edit entry = @pages[page_of(slot)]
  edit places = @places.chunk(page_of(slot), page_size)
  gap = places[slot % page_size]
  last = u8(entry.values.size - 1)
  moved = masks.bitmask_x64(k => places[k] == last) & entry.settled
  places[masks.first_set_bit(moved)] = gap
  _ = entry.values.swap_remove(gap)
  entry.settled &= ~bit_of(slot)
  if entry.settled == 0 { @spare.push(entry.values.take()) }
}

// How many values are being kept.
pub fn Values.count(self) -> Int { @pages.sum(page => page.values.size) }
