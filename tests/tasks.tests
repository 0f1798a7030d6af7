// Several real tasks share one heap, and the simulation varies the order of their calls.

import coalesced { Refusal, Task }
import sim
import tasks
import ./pair { Pair }

// The players all write to one object with two fields, the board.
type Game { pair: Pair, board: Int }

shared port Table = Game { join, leave, swap_in, clear, tie, settle, collect }

fn Game.new() -> Game {
  var pair = Pair {}
  board = pair.allocate(2)
  pair.set_root(pair.start_task(), 0, board)
  pair.settle()
  Game { pair, board }
}

fn Game.join(edit self) -> Int { @pair.start_task() }

fn Game.leave(edit self, task: Int) fails Refusal { @pair.end_task(task) }

// Puts a new object in a field, and keeps the field's last one in a root. Like any step that holds
// an object outside the roots and fields, it has to be one call, so that no settling comes between.
fn Game.swap_in(edit self, task: Int, field: Int) fails Refusal {
  taken = @pair.plain.objects[@board].fields[field]
  piece = @pair.allocate(1)
  @pair.write(task, @board, field, piece)
  @pair.set_root(task, 0, taken)
}

fn Game.clear(edit self, task: Int, field: Int) fails Refusal {
  @pair.write(task, @board, field, none)
}

// Has the piece in a field, if there is one, refer to itself. Only a collection can free it then.
fn Game.tie(edit self, task: Int, field: Int) fails Refusal {
  piece = @pair.plain.objects[@board].fields[field] else return
  @pair.write(task, piece, 0, piece)
}

// Compares the two heaps, and returns how many objects are left.
fn Game.collect(edit self) -> Int fails Refusal {
  @pair.collect()
  @pair.heap.object_count()
}

// Compares the two heaps, and returns how many objects have been logged so far.
fn Game.settle(edit self) -> Int fails Refusal {
  @pair.settle()
  @pair.heap.totals.objects_logged
}

fn play() {
  task = Table.join()
  for _ in 0..4 {
    Table.swap_in(task, Sim.below(2))
    _ = tasks.sleep(0s)
    Table.clear(task, Sim.below(2))
    _ = tasks.sleep(0s)
  }

  Table.leave(task)
}

test "an object that four tasks write to is logged once in each period" {
  with Table = Game.new() {
    for period in 1..=2 {
      simulate(only: [], () => tasks.each_index(4, _ => play()))
      expect Table.settle() == period
    }
  }
}

test "counts agree with the plain heap's wherever the periods end among the tasks' writes" {
  with Table = Game.new() {
    simulate(only: [], () => tasks.each_index(4, index => {
      if index > 0 { return play() }
      for period in 1..=6 {
        expect Table.settle() <= period
        _ = tasks.sleep(0s)
      }
    }))

    expect Table.settle() >= 1
  }
}

test "collections among the tasks' writes free just the cycles that they've dropped" {
  with Table = Game.new() {
    simulate(only: [], () => tasks.each_index(4, index => {
      if index > 1 { return play() }
      task = Table.join()
      for _ in 0..6 {
        if index == 0 { _ = Table.collect() } else { Table.tie(task, Sim.below(2)) }
        _ = tasks.sleep(0s)
      }
    }))

    last = Table.join()
    for field in 0..2 { Table.clear(last, field) }
    expect Table.collect() == 1
  }
}

// Workers build chains, and one of them may empty the heap under the others.
type Workshop { pair: Pair = Pair {} }

shared port Bench = Workshop { hire, add_link, end_period, empty }

fn Workshop.hire(edit self) -> Task { @pair.tasks[@pair.start_task(1)] }

// Returns false if the task was ended by an emptying.
fn Workshop.add_link(edit self, name: Task) -> Bool fails Refusal {
  task = @pair.tasks.find(name) else {
    expect @pair.heap.set_root(name, 0, none) fails :task_ended
    return false
  }

  link = @pair.allocate(1)
  @pair.write(task, link, 0, @pair.plain.roots[task][0])
  @pair.set_root(task, 0, link)
  true
}

fn Workshop.end_period(edit self) fails Refusal { @pair.settle() }

// Returns how many objects there were.
fn Workshop.empty(edit self) -> Int fails Refusal {
  count = @pair.heap.object_count()
  @pair.empty()
  count
}

test "emptying among the tasks' writes ends them all, and frees each of their objects once" {
  with Bench = Workshop {} {
    freed = simulate(only: [], () => tasks.map([0, 1, 2, 3], index => {
      var task = Bench.hire(), freed_here = 0
      for _ in 0..4 {
        while not Bench.add_link(task) { task = Bench.hire() }
        if index == 0 { freed_here += Bench.empty() }
        if index == 1 { Bench.end_period() }
        _ = tasks.sleep(0s)
      }

      freed_here
    }))

    expect freed.sum() + Bench.empty() == 16
  }
}
