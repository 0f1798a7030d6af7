// Each period adds values in some of a page's vacant slots, keeps some of those, and then drops
// some of the old ones. Each mask says which.
test "every value stays with its slot, and no others are kept" (periods: List<(u64, u64, u64)>) {
  page: u32 = 2
  var values = Values<Text>.new(), plain = Map<Slot, Text>()
  for period, (adding, keeping, dropping) in periods {
    values.cover(page)
    born = slots_in(page, adding).filter(slot => not plain.has(slot))
    for slot in born {
      plain[slot] = "{slot} from {period}"
      values.add(slot, "{slot} from {period}")
    }

    expect plain.all((slot, value) => values.of(slot) == value)
    survivors = born.filter(slot => (keeping & bit_of(slot)) != 0)
    values.keep_only(page, survivors.sum(slot => bit_of(slot)))
    plain.retain((slot, _) => survivors.has(slot) or not born.has(slot))
    dead = slots_in(page, dropping).filter(slot => plain.has(slot))
    values.drop_all(dead)
    plain.retain((slot, _) => not dead.has(slot))
    expect plain.all((slot, value) => values.of(slot) == value) and values.count() == plain.size
  }
}

fn slots_in(page: u32, mask: u64) -> List<Slot> {
  List.filled_by(page_size, k => slot_at(page, k)).filter(slot => (mask & bit_of(slot)) != 0)
}
