import random
import ./tags { is_new, nowhere }

fn Slots.try_add(edit self, field_count: Size) -> Slot? {
  _ = try @make_room(field_count)
  @allocate(field_count)
}

fn Slots.add(edit self, field_count: Size) -> Slot {
  @try_add(field_count) else panic("the test's objects fit")
}

// Ends the period, which frees the new objects other than these.
fn Slots.keep(edit self, kept: [Slot]) {
  for slot in kept { @tags.admit(slot) }
  @sweep((_, _, _) => {})
}

fn Slots.fields_of(self, slot: Slot) -> List<Slot> {
  var fields = List<Slot>()
  @fields.append(slot, edit fields)
  fields
}

fn Slots.fill_fields(edit self, slot: Slot) {
  span = @fields.span(slot)
  for word in span.start..span.start + span.size { @fields.store(slot, word, slot) }
}

// Takes slots that have had one object, and leaves each of them just one more. A tag has 23 bits
// for its generation.
fn Slots.wear_out(edit self, worn: [Slot]) {
  for slot in worn {
    for _ in 0..(1 << 23) - 3 { _ = @tags.vacate(slot) }
  }
}

test "a reused slot starts empty, and its old stamp doesn't match" {
  var slots = Slots.new()
  field_count = each(0, 1, 2, 3, 4, 5, 8, 9, 16, 17, 32)
  first = slots.add(field_count)
  stamp = slots.tags.stamp(first)
  slots.fill_fields(first)
  slots.tags.set_marks(first, 0xff)
  expect slots.tags.holds(first, stamp)

  lasts = each(true, false)
  slots.keep(if lasts { [first] } else { [] })
  if lasts { slots.release(first) }
  expect not slots.tags.holds(first, stamp) and not slots.tags.has_flag(first, 0xff)

  second = slots.add(field_count)
  expect second == first and not slots.tags.holds(first, stamp)
  expect slots.fields_of(second) == List.filled(field_count, nowhere)
    and slots.tags.count(second) == 0
}

test "reused slots start empty, and the objects between them keep their fields" {
  var slots = Slots.new()
  field_count = each(0..=max_narrow_fields + 1)
  spacing = each(2, 63, 1000)
  all = List.filled_by(2 * page_size, _ => slots.add(field_count))
  for slot in all { slots.fill_fields(slot) }
  kept = all.filter(slot => Int(slot) % spacing == 0)
  slots.keep(kept)
  for _ in kept.size..all.size {
    slot = slots.add(field_count)
    expect all.has(slot) and slots.fields_of(slot) == List.filled(field_count, nowhere)
  }

  expect kept.all(slot => slots.fields_of(slot) == List.filled(field_count, slot))
}

test "a slot is never given out again once its last generation has been freed" {
  var slots = Slots.new()
  field_count = each(1, max_narrow_fields + 1)
  lasts = each(true, false)
  worn = slots.add(field_count)
  first_stamp = slots.tags.stamp(worn)
  slots.keep([])
  slots.wear_out([worn])
  expect slots.add(field_count) == worn
  last_stamp = slots.tags.stamp(worn)

  // In a full page, the worn slot is the only one that could make the page worth opening again.
  neighbors = List.filled_by(each(1, page_size - 1), _ => slots.add(field_count))
  slots.keep(if lasts { neighbors + [worn] } else { neighbors })
  if lasts { slots.release(worn) }
  for _ in 0..2 {
    for _ in 0..2 * page_size { expect slots.add(field_count) != worn }
    slots.keep([])
    expect not slots.tags.holds(worn, first_stamp) and not slots.tags.holds(worn, last_stamp)
  }
}

test "a page that changes size keeps its worn-out slots retired" {
  var slots = Slots.new()
  worn = List.filled_by(page_size, _ => slots.add(1))[..each(1, page_size)].list()
  slots.keep([])
  slots.wear_out(worn)

  expect List.filled_by(worn.size, _ => slots.add(1)) == worn
  slots.keep([])
  later = List.filled_by(page_size, _ => slots.add(2))
  expect later.all(slot => not worn.has(slot))

  // Even a page with no slot left gives up its words.
  pages = Set.of(later.map(slot => page_of(slot)))
  expect slots.fields.words.size == 1 + pages.size * 2 * page_size
}

test "emptying retires a worn-out slot, and doesn't wear its neighbors" {
  var slots = Slots.new()
  worn = List.filled_by(page_size, _ => slots.add(1))[..each(1, page_size)].list()
  slots.keep([])
  slots.wear_out(worn)

  expect List.filled_by(worn.size, _ => slots.add(1)) == worn
  if each(true, false) { slots.keep(worn) }
  for _ in 0..3 {
    slots.free_all()
    later = List.filled_by(page_size, _ => slots.add(2))
    expect later == List.filled_by(page_size, at => worn[0] + u32(worn.size + at))
  }
}

test "after emptying, as many objects fit as in a new heap" {
  var slots = Slots.new()
  slots.word_limit = 5000
  var fresh = copy slots
  (before, after) = (each(0, 3, 40), each(0, 16, 17, 1000))
  while slots.try_add(before) is not none {}
  slots.free_all()
  while fresh.try_add(after) is not none { expect slots.try_add(after) is not none }
  expect slots.try_add(after) is none
}

// An allocation is repeated up to 99 times, so that pages fill up. A settling keeps one in every
// few of the new objects, and then releases one of the old ones.
type Step = allocate(u8, u8) | settle(u8, u8)

test "objects never overlap, and only their own stamps match" (steps: List<Step>) {
  var slots = Slots.new(), used = List<(Slot, u32)>(), released = List<(Slot, u32)>()
  for step in steps {
    match step {
      :allocate(size, times) => for _ in 0..=times % 99 {
        slot = slots.add(size % 40)
        expect slots.fields_of(slot) == List.filled(size % 40, nowhere)
        slots.fill_fields(slot)
        used.push((slot, slots.tags.stamp(slot)))
      }
      :settle(spacing, pick) => {
        born = used.filter(((slot, _)) => slots.tags.has_flag(slot, is_new))
        dying = Set.of(born.filter(((slot, _)) => slot % (1 + u32(spacing) % 5) != 0))
        slots.keep(born.filter(object => not dying.has(object)).map(((slot, _)) => slot))
        used.retain(object => not dying.has(object))
        released.extend(dying.keys())
        if used.is_empty() { continue }
        gone = used.swap_remove(Int(pick) % used.size)
        slots.release(gone.0)
        released.push(gone)
      }
    }
  }

  expect released.all(((slot, stamp)) => not slots.tags.holds(slot, stamp))
  expect Set.of(used.map(((slot, _)) => slot)).size == used.size
  for (slot, stamp) in used {
    expect slots.tags.holds(slot, stamp) and slots.fields_of(slot).all(field => field == slot)
  }
}

// What these objects, each a slot and a size, would need if all other room were given back.
fn words_needed(objects: [(Slot, Size)]) -> Int {
  pages = Map.of(objects, ((slot, size)) => (page_of(slot), size))
  pages.values().sum(size => words_for_page(size))
    + objects.sum(((_, size)) => words_for_room(size))
}

fn words_for_page(field_count: Size) -> Int {
  64 * (1 + if field_count > 16 { 2 } else { field_count })
}

fn words_for_room(field_count: Size) -> Int {
  if field_count <= 16 { return 0 }
  var room = 32
  while room < field_count { room *= 2 }
  room
}

// Each period makes objects of a few sizes, and then frees some or all of the new and old ones.
test "whatever sizes came before, room is only lacking if living objects take it up" (seed: u64) {
  var rng = random.new(seed), slots = Slots.new(), living = List<(Slot, Size)>(), most = 0
  at_first = slots.fields.words.size + slots.tags.size()
  limit = rng.between(2000, 40_000)
  slots.word_limit = at_first + limit
  for _ in 0..20 {
    old_count = living.size
    for _ in 0..rng.below(4) {
      size = if rng.chance(0.6) { rng.below(17) } else { 17 + rng.below(1 << rng.below(13)) }
      for _ in 0..rng.below(200) {
        slot = slots.try_add(size) else {
          expect words_needed(living) + words_for_page(size) + words_for_room(size) > limit
          break
        }

        expect slots.fields_of(slot) == List.filled(size, nowhere)
        slots.fill_fields(slot)
        living.push((slot, size))
      }
    }

    most = max(most, words_needed(living))
    expect most <= limit and slots.fields.words.size <= at_first + min(limit, most * 5 / 4)

    chances = [0.0, 0.01, 0.5, 1.0]
    (old_chance, new_chance) = (chances[rng.below(4)], chances[rng.below(4)])
    born = living.split_off(old_count).filter(_ => rng.chance(new_chance))
    slots.keep(born.map(((slot, _)) => slot))
    living.retain(((slot, _)) => {
      if rng.chance(old_chance) { return true }
      slots.release(slot)
      false
    })

    living.append(born)
    expect living.all(((slot, size)) => slots.fields_of(slot) == List.filled(size, slot))
  }
}

test "an object that keeps growing reuses its room" {
  var slots = Slots.new()
  lasts = each(true, false)
  for field_count in max_narrow_fields + 1..=1024 {
    slot = slots.add(field_count)
    slots.keep(if lasts { [slot] } else { [] })
    if lasts { slots.release(slot) }
  }

  expect slots.fields.words.size < 2500
}

test "full memory refuses an object, until one is released" {
  var slots = Slots.new()
  all = List.filled_by(page_size, _ => slots.add(1))
  slots.word_limit = slots.fields.words.size + slots.tags.size() + 2 * page_size - 1
  expect slots.try_add(each(1, 2, 17)) is none
  slots.keep(all)
  slots.release(all[5])
  expect slots.try_add(1) == all[5]
  expect slots.try_add(1) is none
  slots.word_limit += 1
  expect slots.try_add(1) is not none
}

test "a wide object needs both a slot and room" {
  var slots = Slots.new()
  slots.word_limit = slots.fields.words.size + slots.tags.size() + 3 * page_size + 32 - 1
  before = slots
  expect slots.try_add(17) is none
  expect slots.fields.words == before.fields.words and slots.tags.size() == before.tags.size()
  slots.word_limit += 1
  wide = slots.add(17)
  expect slots.try_add(17) is none
  slots.keep([])
  expect slots.try_add(32) == wide
}

test "a wide object fits in room that smaller ones have freed, around others that live" {
  var slots = Slots.new()
  all = List.filled_by(40, at => slots.add(if at % 4 == 0 { at / 4 } else { 32 }))
  for slot in all { slots.fill_fields(slot) }
  kept = all.filter(slot => slot % 8 == 0)
  before = kept.map(slot => slots.fields_of(slot))
  slots.keep(kept)
  slots.word_limit = slots.fields.words.size + slots.tags.size()

  expect slots.try_add(1024) is none
  expect slots.fields_of(slots.add(512)) == List.filled(512, nowhere)
  expect kept.map(slot => slots.fields_of(slot)) == before
}

test "an object that could never fit is refused" {
  var slots = Slots.new()
  expect slots.try_add(each((1 << 30) + 1, max_words, 1 << 56)) is none
}
