// Several real tasks share one heap, and the simulation varies the order of their calls.

import coalesced { Refusal }
import sim
import tasks
import ./pair { Pair }

// The players all write to one object with two fields, the board.
type Game { pair: Pair, board: Int }

shared port Table = Game { join, leave, swap_in, clear, tie, settle, collect }

fn Game.new() -> Game {
  var pair = Pair {}
  board = pair.allocate(2)
  pair.set_root(pair.start_task(), 0, board)
  pair.settle()
  Game { pair, board }
}

fn Game.join(edit self) -> Int { @pair.start_task() }

fn Game.leave(edit self, task: Int) fails Refusal { @pair.end_task(task) }

// Puts a new object in a field, and keeps the field's last one in a root. Like any step that holds
// an object outside the roots and fields, it has to be one call, so that no settling comes between.
fn Game.swap_in(edit self, task: Int, field: Int) fails Refusal {
  taken = @pair.plain.objects[@board].fields[field]
  piece = @pair.allocate(1)
  @pair.write(task, @board, field, piece)
  @pair.set_root(task, 0, taken)
}

fn Game.clear(edit self, task: Int, field: Int) fails Refusal {
  @pair.write(task, @board, field, none)
}

// Has the piece in a field, if there is one, refer to itself. Only a collection can free it then.
fn Game.tie(edit self, task: Int, field: Int) fails Refusal {
  piece = @pair.plain.objects[@board].fields[field] else return
  @pair.write(task, piece, 0, piece)
}

// Compares the two heaps, and returns how many objects are left.
fn Game.collect(edit self) -> Int fails Refusal {
  @pair.collect()
  @pair.heap.object_count()
}

// Compares the two heaps, and returns how many objects have been logged so far.
fn Game.settle(edit self) -> Int fails Refusal {
  @pair.settle()
  @pair.heap.totals.objects_logged
}

fn play() {
  task = Table.join()
  for _ in 0..4 {
    Table.swap_in(task, Sim.below(2))
    _ = tasks.sleep(0s)
    Table.clear(task, Sim.below(2))
    _ = tasks.sleep(0s)
  }

  Table.leave(task)
}

test "an object that four tasks write to is logged once in each period" {
  with Table = Game.new() {
    for period in 1..=2 {
      simulate(only: [], () => tasks.each_index(4, _ => play()))
      expect Table.settle() == period
    }
  }
}

test "counts agree with the plain heap's wherever the periods end among the tasks' writes" {
  with Table = Game.new() {
    simulate(only: [], () => tasks.each_index(4, index => {
      if index > 0 { return play() }
      for period in 1..=6 {
        expect Table.settle() <= period
        _ = tasks.sleep(0s)
      }
    }))

    expect Table.settle() >= 1
  }
}

test "collections among the tasks' writes free just the cycles that they've dropped" {
  with Table = Game.new() {
    simulate(only: [], () => tasks.each_index(4, index => {
      if index > 1 { return play() }
      task = Table.join()
      for _ in 0..6 {
        if index == 0 { _ = Table.collect() } else { Table.tie(task, Sim.below(2)) }
        _ = tasks.sleep(0s)
      }
    }))

    last = Table.join()
    for field in 0..2 { Table.clear(last, field) }
    expect Table.collect() == 1
  }
}
