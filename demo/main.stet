// Three players pass cards around a shared table. Watch how little counting that takes.

import coalesced { CountedHeap, Ref, Task }

const card_names = ["ace", "king", "queen", "jack"]

// A turn moves every card one place along, and then scribbles a note that's never kept. While the
// cards move, the first one is in no field at all, which is fine until the period is settled.
fn take_turn(edit heap: CountedHeap<Text>, player: Task, table: Ref) {
  first = heap.read(table, 0)
  for place in 1..card_names.size {
    heap.write(player, table, place - 1, heap.read(table, place))
  }

  heap.write(player, table, card_names.size - 1, first)

  note = heap.allocate("note", 1)
  heap.write(player, note, 0, first)
}

fn print_cards(heap: CountedHeap<Text>, cards: [Ref]) {
  shown = cards.map(card => match (heap.value(card), heap.count(card)) {
    (some(name), some(count)) => "{name}={count}"
    else => "(freed)"
  })

  Console.print("  counts: {shown.join(" ")}")
}

fn main() {
  var heap = CountedHeap<Text>.new()
  players = List.filled_by(3, _ => heap.start_task(1))
  table = heap.allocate("table", card_names.size)
  for player in players { heap.set_root(player, 0, table) }
  cards = List.filled_by(card_names.size, place => heap.allocate(card_names[place], 0))
  for place, card in cards { heap.write(players[0], table, place, card) }
  Console.print("Deal: {heap.settle()}")
  print_cards(heap, cards)

  for turn in 0..1001 { take_turn(edit heap, players[turn % 3], table) }
  Console.print("Play: {heap.settle()}")
  print_cards(heap, cards)
  for number, player in players {
    share = heap.task_stats(player)
    Console.print("  player {number}: {share.writes} writes, {share.objects_logged} logged")
  }

  // One player stays on, and keeps just the ace.
  heap.set_root(players[0], 0, cards[0])
  for player in players[1..] { heap.end_task(player) }
  Console.print("Leave: {heap.settle()}")
  print_cards(heap, cards)
}
