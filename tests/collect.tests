// Finding and collecting what no task can reach, as a program that imports the package sees it.

import coalesced { CountedHeap, Ref, Stats, Task, TaskStats }

// Objects are named by letters. The task has two roots.
type Diagram { heap: CountedHeap<Ref?>, task: Task, refs: Map<Char, Ref> }

// Makes an object for each name, and writes the arrows, where "ab" has a field of a refer to b. An
// object has just the fields that its arrows need.
fn Diagram.new(names: Str, arrows: [Str]) -> Diagram {
  var heap = CountedHeap<Ref?>.new(), refs = Map<Char, Ref>()
  task = heap.start_task(2)
  for name in names.chars {
    refs[name] = heap.allocate(none, arrows.count(arrow => Char(arrow[0]) == name))
  }

  var s = Diagram { heap, task, refs }
  for at, arrow in arrows {
    field = arrows[..at].count(earlier => earlier[0] == arrow[0])
    s.heap.write(task, s.ref(Char(arrow[0])), field, s.ref(Char(arrow[1])))
  }

  s
}

fn Diagram.ref(self, name: Char) -> Ref { @refs.get(name) else panic("the diagram has that name") }

// Each object that's left, with its count.
fn Diagram.counts(self) -> Text {
  @refs.filter_map((name, ref) => "{name}={try @heap.count(ref)}").join(" ")
}

// The names in each group that's found, in alphabetical order.
fn Diagram.cycles(self) -> Text {
  names = Map.of_pairs(@refs.map((name, ref) => (ref, "{name}")))
  groups = @heap.unreachable_cycles().map(group => group.map(ref => names.get(ref) else "?"))
  groups.map(group => group.sorted().join("")).sorted().join(" ")
}

fn Diagram.figures(self) -> (Int, Int, Int) {
  (@heap.object_count(), @heap.allocated_this_period(), @heap.logged_this_period())
}

test "a dropped cycle is kept by settling, and freed by collecting" {
  var s = Diagram.new("ab", ["ab", "ba"])
  s.heap.set_root(s.task, 0, s.ref('a'))
  _ = s.heap.settle()
  s.heap.set_root(s.task, 0, none)
  expect s.heap.settle().freed == 0 and s.counts() == "a=1 b=1"
  expect s.cycles() == "ab"

  expect "{s.heap.collect()}"
    == "0 writes, 0 logged, 0 allocated, 2 freed (0 uncounted, 2 collected), "
      + "0 of 2 count changes avoided"
  expect s.heap.object_count() == 0 and s.heap.unreachable_cycles().is_empty()
  expect s.heap.collect() == Stats {}
}

test "a new cycle is counted, and then collected with what only it held" {
  var s = Diagram.new("sabtx", ["ab", "as", "ba", "bt", "ts"])
  s.heap.set_root(s.task, 0, s.ref('s'))
  expect s.figures() == (5, 5, 0) and s.cycles() == "ab"

  stats = s.heap.collect()
  expect stats == Stats {
    writes: 6,
    allocated: 5,
    freed: 4,
    freed_uncounted: 1,
    collected: 3,
    increases: 6,
    decreases: 5,
    eager_increases: 6,
    eager_decreases: 5,
  }

  expect "{stats}".contains("4 freed (1 uncounted, 3 collected)") and s.heap.totals == stats
  expect s.counts() == "s=1" and s.figures() == (1, 0, 0)
  expect s.heap.task_stats(s.task) == TaskStats { writes: 6 }
}

test "a cycle that one task hands to another is only collected once both have ended" {
  var s = Diagram.new("ab", ["ab", "ba"])
  s.heap.set_root(s.task, 0, s.ref('a'))
  heir = s.heap.start_task(1)
  s.refs['h'] = s.heap.allocate(none, 1)
  s.heap.set_root(heir, 0, s.ref('h'))
  _ = s.heap.settle()
  s.heap.write(heir, s.ref('h'), 0, s.ref('b'))
  s.heap.end_task(s.task)
  expect s.heap.logged_this_period() == 1 and s.heap.unreachable_cycles().is_empty()
  expect s.heap.collect().freed == 0 and s.counts() == "a=1 b=2 h=1"

  s.heap.end_task(heir)
  stats = s.heap.collect()
  expect stats.freed == 3 and stats.collected == 2 and stats.decreases == 4
}

test "what lies between two cycles is collected but isn't listed, and a rooted cycle is kept" {
  var s =
    Diagram.new("pabmcders", ["pp", "ab", "ba", "bm", "mc", "cd", "de", "ec", "ee", "rs", "sr"])
  s.heap.set_root(s.task, 0, s.ref('r'))
  for _ in 0..2 { expect s.cycles() == "ab cde p" }

  settled = s.heap.settle()
  expect settled.writes == 12 and settled.allocated == 9
  expect settled.freed == 0 and settled.increases == 12
  stats = s.heap.collect()
  expect stats.collected == 7 and stats.decreases == 9 and s.counts() == "r=2 s=1"
}

test "a Ref in a value doesn't save a cycle, and its room is reused without reviving it" {
  var s = Diagram.new("abcd", ["ab", "ba", "cd", "dc"])
  (c, d) = (s.ref('c'), s.ref('d'))
  keeper = s.heap.allocate(c, 0)
  s.heap.set_root(s.task, 0, keeper)
  _ = s.heap.settle()
  s.heap.set_root(s.task, 1, s.ref('b'))
  copied = copy s
  expect s.heap.collect().collected == 2 and s.counts() == "a=1 b=2"
  expect s.heap.value(keeper) is some(value) and value == c

  for _ in 0..1000 {
    object = s.heap.allocate(none, 1)
    expect s.heap.read(object, 0) is none and object != c and object != d
  }

  expect s.heap.read(c, 0) fails :freed
  expect copied.heap.read(c, 0) == d and copied.heap.read(d, 0) == c
}

// A count of more than 63 doesn't fit in its object's tag.
test "large counts are exact after a collection, and start afresh in reused room" {
  var s = Diagram.new("kg", [])
  (kept, garbage) = (s.ref('k'), s.ref('g'))
  s.heap.set_root(s.task, 0, kept)
  holder = s.heap.allocate(none, 201)
  s.heap.write(s.task, holder, 200, holder)
  for field in 0..200 {
    s.heap.write(s.task, holder, field, if field < 100 { kept } else { garbage })
  }

  _ = s.heap.settle()
  expect s.counts() == "k=101 g=100"
  expect s.heap.collect().decreases == 201 and s.counts() == "k=1"

  heir = s.heap.allocate(none, 0)
  holders = s.heap.start_task(63)
  for index in 0..63 { s.heap.set_root(holders, index, heir) }
  _ = s.heap.settle()
  expect s.heap.count(heir) == 63
}
