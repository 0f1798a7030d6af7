// Gives out the slots that objects live in, and takes them back. A slot has a tag (tags.stet) and
// fields (fields.stet).
//
// A freed slot or room is first offered to objects of its own size. Empty pages and free rooms are
// idle, and are pooled for all sizes when the heap would otherwise have to grow. A page keeps its
// tags through that, so its slots' generations only ever go up. The tags outlast an emptying
// too, but nothing else does, and they aren't looked at until a later batch needs that many pages.

part proofs/slots

import masks
import ./classes { Class }
import ./fields {
  Fields, class_count, max_narrow_fields, spare_class, stride_of, wide_class, words_in_room,
}
import ./tags { Slot, Tags, bit_of, is_among, page_of, page_size, slot_at }

const max_words = 1 << 31  // That's 8 GiB.

// An object with more fields than this would need a room of all those words, so it never fits.
const max_fields = max_words / 2

// Sweeping asks for a page's tags this many pages early, so that it needn't wait for them.
const sweep_lookahead = 4

// Each mask has a bit for each of a page's slots. Allocating doesn't change the vacant ones until
// the settling. The stale ones have been vacated since the page was last opened, and still have a
// freed object's fields.
type PageState {
  vacant: u64,
  stale: u64 = 0,
  taken: u64 = 0,  // The slots that hold objects, or may in this period. An empty page has none.
}

pub type Slots {
  pub tags: Tags = Tags.new(),
  pub fields: Fields = Fields.new(),
  pages: List<PageState> = [PageState { vacant: 0 }],
  classes: [Class; class_count] = [Class.new(); class_count],
  opened_classes: u64 = 0,
  empty_page_words: Int = 0,    // How many the empty pages have, other than the spare ones.
  word_limit: Int = max_words,  // This covers the tags too, other than those of spare pages.
}

pub fn Slots.new() -> Slots {
  claim result.is_valid()
  claim every slot: Slot { not result.tags.is_held(slot) }

  Slots {}
}

pub fn Slots.page_count(self) -> Size {
  claim if @is_valid() {
    every slot: Slot { page_of(slot) < result or not @tags.is_held(slot) }
  }

  @pages.size
}

pub inline fn Slots.may_have_objects(self, page: u32) -> Bool {
  claim if @is_valid() and not result {
    every slot: Slot { page_of(slot) != page or not @tags.is_held(slot) }
  }

  @pages[page].taken != 0
}

// Finding room

// Gets ready for an object, and returns how many words the fields may have once it's allocated. If
// it doesn't fit, this changes nothing and returns none.
internal inline fn Slots.make_room(edit self, field_count: Size) -> Int? {
  proved require @is_valid()
  claim if result is none { identical(self, old self) }
  claim @is_valid() and every slot: Slot { @is_as_in(old self, slot) }

  if field_count > max_fields { return none }
  growth = @growth_for(field_count) else return @fields.words.size
  if not @fits(growth) { return none }
  if not @should_pool(growth) { return @fields.words.size + growth.as_is }
  @pool_idle_room()
  @fields.words.size + growth.once_pooled
}

// How many words an object would add to the heap. Pooling may take away the page or the room that
// it would have reused, so it may add more after that.
type Growth { as_is: Int, once_pooled: Int }

// Returns none if the object can reuse what's there.
inline fn Slots.growth_for(self, field_count: Size) -> Growth? {
  class = class_for(field_count)
  opens_page = @classes[class].unused == 0
  adds_page = opens_page and @upcoming_pages(field_count).is_empty()
  adds_room = class == wide_class and not @fields.has_free_room(field_count)
  if not adds_page and not adds_room { return none }

  page = words_in_page(class)
  room = if class == wide_class { words_in_room(field_count) } else { 0 }
  Growth {
    as_is: page * Int(adds_page) + room * Int(adds_room),
    once_pooled: page * Int(opens_page) + room,
  }
}

// Whether the object can be allocated, with or without pooling.
inline fn Slots.fits(self, growth: Growth) -> Bool {
  @fits_as_is(growth) or @used_words() + growth.once_pooled <= @word_limit
}

inline fn Slots.fits_as_is(self, growth: Growth) -> Bool {
  @total_words() + growth.as_is <= @word_limit
}

// Pooling takes time for each word in use and each page. So unless it saves a refusal, it waits
// until a quarter as many words are idle, which pays for that.
inline fn Slots.should_pool(self, growth: Growth) -> Bool {
  not @fits_as_is(growth) or @idle_words() > max(@used_words(), @pages.size) / 4
}

// The words that count toward the limit.
inline fn Slots.total_words(self) -> Int {
  @fields.words.size + page_size * (@pages.size - @classes[spare_class].pages.size)
}

inline fn Slots.idle_words(self) -> Int { @empty_page_words + @fields.free_words }

inline fn Slots.used_words(self) -> Int { @total_words() - @idle_words() }

// This includes its tags.
inline fn words_in_page(class: Size) -> Int { page_size * (1 + stride_of(class)) }

inline fn class_for(field_count: Size) -> Size { min(field_count, wide_class) }

// Allocating

// Makes a new object with empty fields. Call `make_room` first.
internal inline fn Slots.allocate(edit self, field_count: Size) -> Slot {
  proved require @is_valid()
  claim @is_valid() and @has_allocated(old self, result, field_count)

  if field_count <= max_narrow_fields {
    if @classes[field_count].unused == 0 { @open_page(field_count) }
    return @take_slot(field_count)
  }

  if @classes[wide_class].unused == 0 { @open_page(wide_class) }
  slot = @take_slot(wide_class)
  @fields.give_room(slot, field_count)
  slot
}

// This is the common case, which needs no room to be found. It returns none if the object is wide,
// or needs another page.
internal inline fn Slots.allocate_in_open_page(edit self, field_count: Size) -> Slot? {
  proved require @is_valid()
  claim @is_valid()
  claim if result is some(slot) {
    @has_allocated(old self, slot, field_count)
  } else {
    identical(self, old self)
  }

  if field_count > max_narrow_fields or @classes[field_count].unused == 0 { return none }
  @take_slot(field_count)
}

// The pages that will be opened next for objects of this size.
pub inline fn Slots.upcoming_pages(self, field_count: Size) -> [u32] {
  class = @classes[class_for(field_count)]
  class.pages[class.opened..]
}

// Returns the lowest unused slot of the class's open page.
inline fn Slots.take_slot(edit self, class: Size) -> Slot {
  proved require @has_valid_pages() and class < spare_class and @classes[class].unused != 0
  claim @has_valid_pages() and identical(@fields, old @fields)
  claim (old @tags).is_vacant(result)
    and @tags.is_update_of(old @tags, result, (old @tags).state(result).born())
  claim @fields.class_at(page_of(result)) == class
    and page_of(result) < @fields.page_count()
    and @fields.is_blank(result)

  slot = @classes[class].take_slot()
  @tags.occupy(slot)
  slot
}

// Empties the fields of the page's vacant slots, so that allocating needn't touch them.
fn Slots.open_page(edit self, class: Size) {
  proved require @is_valid() and class < spare_class and @classes[class].unused == 0
  claim @is_valid() and @classes[class].unused != 0
  claim every slot: Slot { @is_as_in(old self, slot) }

  if @classes[class].opened == @classes[class].pages.size { @add_page(class) }
  @opened_classes |= u64(1) << class
  edit open = @classes[class]
  page = open.pages[open.opened]
  edit state = @pages[page]
  if state.taken == 0 { @empty_page_words -= words_in_page(class) }
  state.taken |= state.vacant
  open.open_next(state.vacant)
  @fields.blank_out(page, replace(edit state.stale, 0))
  if open.pages.get(open.opened) is some(next) { @prefetch_vacant(next, stride_of(class)) }
}

// Starts to load the tags and fields of a page's vacant slots.
inline fn Slots.prefetch_vacant(self, page: u32, stride: Size) {
  var left = @pages[page].vacant
  start = @fields.first_word(page)

  // This skips the slots that are near the last one, since they're likely to share its cache line.
  near = if stride <= 2 { u64(0xff) } else { 1 }
  while left != 0 {
    place = left.trailing_zeros()
    left &= ~(near <<% place)
    @tags.prefetch(slot_at(page, place))
    @fields.words.prefetch(start + place * stride)
    @fields.words.prefetch(start + (place + 1) * stride - 1)
  }
}

// Gives the class a spare page, or a new one if there's none.
fn Slots.add_page(edit self, class: Size) {
  proved require @is_valid() and class < spare_class
  claim @has_rearranged(old self)

  while @classes[spare_class].pages.is_empty() {
    invariant @has_rearranged(old self)

    @add_spare_page()
  }

  page = @classes[spare_class].remove_last()
  @fields.assign_page(page, class)
  @classes[class].add(page)
  @pages[page].stale = 0
  @empty_page_words += words_in_page(class)
}

// The page's tags may be an earlier batch's, and then some or all of its slots may be worn out.
fn Slots.add_spare_page(edit self) {
  proved require @is_valid()
  claim @has_rearranged(old self)

  page = @fields.add_page()
  if @tags.size() == page_size * @pages.size { @tags.add_page() }
  vacant = @tags.vacant_slots(page)
  @pages.push(PageState { vacant })
  if vacant != 0 { @classes[spare_class].add(page) }
}

// Makes every empty page spare, and closes the gaps that they and the free rooms leave.
fn Slots.pool_idle_room(edit self) {
  proved require @is_valid()
  claim @has_rearranged(old self)

  for class in 0..spare_class {
    invariant every other in 0..class_count {
      @has_forgotten_empty_pages(old self, other, other < class)
    }

    @classes[class].keep_only(page => @pages[page].taken != 0)
  }

  // Spare pages are taken from the end of their list, so this has the lowest one reused first.
  for number in reverse 0..@pages.size {
    invariant @is_pooled_from(old self, number)

    page = u32(number)
    if @pages[page].taken != 0 or @fields.class_of(page) == spare_class { continue }
    @fields.release_page(page)
    if @pages[page].vacant != 0 { @classes[spare_class].add(page) }
  }

  @empty_page_words = 0
  @fields.pack(@tags)
}

// Freeing

// Frees every object that's still new, and ends the period's allocating. It reports each page that
// was allocated from, with the slots that were given out and those of them that have survived.
internal fn Slots.sweep(edit self, report: fn(u32, u64, u64)) {
  proved require @is_valid()
  claim @is_valid() and @is_swept()
  claim every slot: Slot {
    if (old @tags).is_newborn(slot) {
      @has_freed(old self, slot)
    } else {
      @is_as_in(old self, slot)
    }
  }

  while @opened_classes != 0 {
    invariant @is_valid() and @is_partly_swept(old self)

    class = masks.first_set_bit(@opened_classes)

    // Going backward starts with what's still cached, and lets a full page be swapped out.
    while @classes[class].opened > 0 {
      (page, born, survivors) = @sweep_last_page(class)
      report(page, born, survivors)
    }

    @opened_classes = masks.clear_first_set_bit(@opened_classes)
  }
}

inline fn Slots.sweep_last_page(edit self, class: Size) -> (u32, u64, u64) {
  proved require @is_valid() and class < class_count and @classes[class].opened > 0
  claim @is_valid() and @is_partly_swept(old self) and @opened_classes == old @opened_classes

  position = @classes[class].opened - 1
  if @classes[class].pages.get(position - sweep_lookahead) is some(ahead) {
    @tags.prefetch_page(ahead)
  }

  page = @classes[class].pages[position]
  born = @pages[page].vacant & ~@classes[class].unused
  after = @tags.sweep(page)
  dead = born & ~after.held
  prove every slot: Slot {
    is_among(slot, page, dead) == (page_of(slot) == page and (old @tags).is_newborn(slot))
  }

  if class == wide_class { release_rooms(edit @fields, page, dead) }
  @pages[page] = PageState { vacant: after.vacant, stale: dead, taken: after.held }
  if after.held == 0 { @empty_page_words += words_in_page(class) }
  @classes[class].close_last(is_full: after.vacant == 0)
  (page, born, born & after.held)
}

// Frees an old object.
internal inline fn Slots.release(edit self, slot: Slot) {
  proved require @is_valid() and @is_swept() and @tags.is_old(slot) and @tags.state(slot).count == 0
  claim @is_valid() and @is_swept() and @has_freed(old self, slot)
  claim every other: Slot { other == slot or @is_as_in(old self, other) }

  page = page_of(slot)
  class = @fields.class_of(page)
  if class == wide_class { @fields.release_room(slot) }
  @pages[page].taken &= ~bit_of(slot)
  if @pages[page].taken == 0 { @empty_page_words += words_in_page(class) }
  if not @tags.vacate(slot) { return }
  if @pages[page].vacant == 0 { @classes[class].add(page) }
  @pages[page].vacant |= bit_of(slot)
  @pages[page].stale |= bit_of(slot)
}

// Frees every object, and starts again with no pages. The tags are kept, since starting them over
// would revive the freed objects' stamps.
internal fn Slots.free_all(edit self) {
  proved require @is_valid()
  claim @is_valid()
  claim every slot: Slot { @tags.state(slot) == (old @tags).state(slot).emptied() }

  @tags.free_all(@page_count())
  self = Slots { tags: replace(edit @tags, Tags.new()), word_limit: @word_limit }
}

fn release_rooms(edit fields: Fields, page: u32, dead: u64) {
  proved require every slot: Slot {
    if is_among(slot, page, dead) { fields.has_room(slot) }
  }

  claim fields.has_pages_of(old fields)
  claim every slot: Slot {
    if is_among(slot, page, dead) {
      not fields.has_room(slot)
    } else {
      fields.is_as_in(old fields, slot)
    }
  }

  var left = dead
  while left != 0 {
    invariant every place in 0..page_size { has_bit(dead, place) or not has_bit(left, place) }
    invariant every slot: Slot {
      if is_among(slot, page, dead) and not is_among(slot, page, left) {
        not fields.has_room(slot)
      } else {
        fields.is_as_in(old fields, slot)
      }
    }

    fields.release_room(slot_at(page, masks.first_set_bit(left)))
    left = masks.clear_first_set_bit(left)
  }
}
