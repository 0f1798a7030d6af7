# coalesced

A heap with coalesced reference counting, as a Stet package. Simulated tasks write references freely, and no write touches a count. The first time that an object changes in a period, its old fields are logged. `settle` ends the period: it compares old and current fields, applies the differences, and frees what has fallen to zero. New objects that die within their period aren't counted. `collect` also frees the cycles that no task can reach, and `empty` frees everything.

Add it to your program with `stet add PATH/TO/THIS/FOLDER local/coalesced`.

```stet
import local/coalesced { CountedHeap }

fn main() {
  var heap = CountedHeap<Text>.new()
  ann = heap.start_task(1)  // Ann has one root, and Bo has none.
  bo = heap.start_task(0)
  shelf = heap.allocate("shelf", 2)  // An object has a value, and here two fields.
  book = heap.allocate("book", 0)
  heap.set_root(ann, 0, shelf)
  heap.write(ann, shelf, 0, book)
  _ = heap.settle()

  for _ in 0..1000 {
    heap.write(ann, shelf, 0, none)  // Nothing holds the book now, but it's safe until `settle`.
    heap.write(bo, shelf, 0, book)
  }

  _ = heap.allocate("scrap", 0)
  Console.print("{heap.settle()}")
}
```
```text
2000 writes, 1 logged, 1 allocated, 1 freed (1 uncounted), 2000 of 2000 count changes avoided
```

demo/main.stet is a longer example. Build and run it with `stet build demo/main.stet -o tmp/demo && tmp/demo`.

## Cycles
An object is *reachable* if a running task's root refers to it, or a field of a reachable object does. Settling keeps a cycle that isn't, such as a dropped tree with parent pointers. `collect` frees those, and `unreachable_cycles` lists them so that you can mend the leak. Both look at the whole heap, so this example only collects when the heap has doubled since the last collection, and otherwise settles.

```stet
import local/coalesced { CountedHeap }

fn main() {
  var heap = CountedHeap<Text>.new(), left_by_collection = 0
  task = heap.start_task(100)
  for round in 0..1000 {
    // Each pair takes the place of an older one, which only a collection can free.
    (parent, child) = (heap.allocate("parent", 1), heap.allocate("child", 1))
    heap.write(task, parent, 0, child)
    heap.write(task, child, 0, parent)
    heap.set_root(task, round % 100, parent)

    if heap.object_count() >= 2 * left_by_collection {
      _ = heap.collect()
      left_by_collection = heap.object_count()
    } else {
      _ = heap.settle()
    }
  }

  Console.print("{heap.totals.collected} collected, {heap.object_count()} in the heap")
  Console.print("{heap.unreachable_cycles().size} cycles are waiting")
}
```
```text
1656 collected, 344 in the heap
72 cycles are waiting
```

## Batches
`empty` gets a heap ready for its next batch. It ends every task, frees every object and starts the statistics again, at any point in a period. Start new tasks afterward: the last batch's `Task`s and `Ref`s are refused for good, with `task_ended` and `freed`.

```stet
import local/coalesced { CountedHeap }

fn main() {
  var heap = CountedHeap<Text>.new()
  for name in ["first", "second"] {
    task = heap.start_task(1)
    object = heap.allocate(name, 0)
    heap.set_root(task, 0, object)
    _ = heap.settle()
    Console.print("{name}: {heap.totals.allocated} allocated")
    Console.print("  {heap.empty()} freed, and still there: {heap.has(object)}")
  }
}
```
```text
first: 1 allocated
  1 freed, and still there: false
second: 1 allocated
  1 freed, and still there: false
```

**An emptied heap keeps 4 bytes for each object that it had places for** at its largest, or 256 bytes for each page of 64 places. That's how it tells an earlier batch's `Ref` from a later one's, and later batches reuse those places. The memory for fields, values, tasks, roots and the log is all given back to your program's allocator, which may hold some of it instead of returning it to the system. So the larger the objects, the larger the share that's given back.

A batch of two million objects with 16 fields and an `Int` each peaks at 160 MB, and leaves its heap with 8 MB. Eight heaps that take such batches in turn peak at 215 MB.

## Calls
| Call | What it does |
|-|-|
| `new(number)`, `number` | Makes a heap with a number from 0 to 255, or reads that number. `new()` gives 0, and a copy keeps its original's. |
| `start_task(root_count)`, `end_task(task)` | Starts a task with empty roots, or ends it and lets go of them. |
| `root(task, index)`, `set_root(task, index, target)` | Reads or writes a root. A target is a `Ref` or `none`. |
| `allocate(value, field_count)` | Makes an object with empty fields, and returns its `Ref`. |
| `read(object, field)`, `write(task, object, field, target)` | Reads or writes a field. |
| `value(object)`, `field_count(object)`, `has(object)` | Looks at an object. The value can be edited in place. |
| `settle()` | Ends the period, and returns its `Stats` (see stats.stet). |
| `collect()` | Ends the period as `settle` does, and then frees every object that isn't reachable. It's never refused. It returns one `Stats` for both parts, whose `collected` is how many of the freed objects `settle` would have kept. |
| `empty()` | Ends every task, frees every object, and returns how many objects that was. It's never refused. A new period begins, with the totals and its own figures at 0, and the period that was cut short is in no statistics. The heap keeps its number. |
| `unreachable_cycles()` | Lists the cycles that no task can reach, as lists of `Ref`s in no promised order. It goes by the roots and fields as they are now, and changes nothing. |
| `object_count()` | How many objects the heap has, including new ones and unreachable ones that aren't yet freed. It takes constant time. |
| `allocated_this_period()`, `logged_this_period()` | How many objects this period has allocated or logged so far. These take constant time too. |
| `count(object)` | The number of roots and fields that referred to it after the last settling or collection. |
| `totals`, `task_stats(task)` | The sum of the periods that have ended since the heap was made or last emptied, and a running task's share of the writes and logging. |

For a freed object or another heap's, `value`, `field_count` and `count` return none, and `has` returns false. Other calls fail with a `Refusal`: `freed`, `no_such_field`, `no_such_root`, `task_ended`, `full` or `wrong_heap`. The first argument that's at fault decides which.

- **Only roots and fields keep an object alive.** A `Ref` in your own variable, or inside a value, is good until the next `settle` or `collect`, and after that only if something else holds its object. None outlasts `empty`.
- **You choose when to settle, collect or empty.** Nothing is freed until then.
- **`settle` keeps cycles,** even new ones. Call `collect`, or empty one of a cycle's fields before you let go of it.
- **Two unreachable objects are listed in one group just when each leads to the other.** An object is a group by itself only if it refers to itself. One that merely hangs from a cycle, or lies between two, is collected but isn't listed.
- **Each call is one indivisible step.** To share a heap among real tasks, put it behind a port, as tests/tasks.tests does.
- **Refs and Tasks can be compared, and used as keys.** Two of one heap are equal just when they came from the same `allocate` or `start_task`.
- **Give each heap its own number.** A `Ref` or a `Task` from a heap with a different number is refused with `wrong_heap`. Heaps with the same number, such as two from `new()` or a heap and its copy, may take each other's for their own.
- **Objects can take up 8 GiB in all,** apart from their values. `start_task` is never refused, so asking for more roots than memory holds ends the program.

## Memory
**Objects.** Each takes 4 bytes and 4 for each field. Above 16 fields, their room is rounded up to a power of two. Outside the 8 GiB, a value takes one byte more than its own size, and a page about 100 bytes. Once a count has passed 63, add up to 4 bytes for each place in a page.

**Freed room serves objects of any size, unless it's in a page where an object still lives.** A page has places for 64 objects of one size and their values, and keeps that size until it's empty. Objects of more than 16 fields all share pages, at 12 bytes a place, and their fields' room is never tied to a page.
- The memory of an empty page's values goes to the next page that needs some, whatever its size. When the fields are about to need more memory than they've ever had, it's given back first, so it serves them too. So neither values nor fields grow while it's idle.
- The fields only grow while the idle room that could change size is at most a quarter of what's in use. Their memory is kept for later fields, and doesn't serve values.
- An empty page keeps about 420 bytes for whichever objects come next. Its 4-byte tags count toward that quarter, and the rest doesn't.
- So take the peaks of your fields, your values and your pages separately, add them up, and allow for that quarter on top.

**Roots.** A root takes 8 bytes, and a task about 100, which are kept for later tasks. After the next settling or collection, an ended task's roots take no memory, however many were set.

**Periods.** Nothing copies the fields of an object that wasn't logged, whether it's new or being freed. This is all that they need:

| For | Bytes | Kept afterward |
|-|-|-|
| Each object that a period logs | 4, and 8 for each of its fields | As much as the largest log needed, for later periods |
| Each root of a running task that has let go of its object, while settling | 4, so 12 for that root in all. An ended task's roots stay within their 8 | No |
| Each new object that survives, or that's searched for cycles, while settling | Up to 20 | No |
| Each old object that a settling frees | 4 | No |
| Settling itself | Under 100 KB for each heap | Yes |
| Collecting, beyond its settling | Up to 4 for each object and each root, and a bit for each place in a page | No |
| Finding cycles | As for collecting, and about 50 for each unreachable object that has fields. Add 4 for each field that links two of those, 30 for each group and 16 for each page | Only the result, at 8 for each `Ref` and a list for each group |

`empty` gives back everything but the 4-byte tags. A list that's growing may reserve twice its size, which the system only counts once it's used. What's given back goes to your program's allocator, which was seen to hold up to 60 MB of it for reuse.

## Speed
A write takes constant time, except that an object's first change in a period copies its fields. Settling looks only at new objects and their neighbors in memory, logged ones, the ones whose counts change, and the roots of tasks that set one or ended.

Freed fields' room goes first to objects of its own size. When `allocate` finds none of those, and the room that could change size is more than a quarter of what's in use, it slides the living objects' fields together instead of growing the heap. That call takes time in proportion to the heap, and briefly needs a few dozen bytes for each page and each object of more than 16 fields. On average it costs a constant for each field that was freed.

**In a nearly full heap, one `allocate` can take a second or more in every period,** because there it slides the fields whenever that saves a refusal. Sliding 8 GiB takes 1 to 2 s if the objects are large or have at most 16 fields. The worst case is 60 million objects of 17 fields, which takes 3 s, or 36 s if their rooms have been reused in a scattered order.

**To avoid that, leave a fifth of the 8 GiB free,** so that the living objects' pages and rooms take at most 6.4 GiB. The limit then causes no slide of its own. A slide is still a long wait, but it only comes once a quarter of what's in use has been freed and not reused. With less free, it comes each time that objects of other sizes have used up what's free. Here each period lets go of one object of 2^20 fields, and allocates two of half that size:

| Objects at first | Free | Periods for each slide | Average period |
|-:|-:|-:|-:|
| 2,047 | 4 MiB | 1 | 1 to 1.5 s |
| 1,900 | 0.6 GiB | 150 | 15 ms |
| 1,638 | 1.6 GiB | 400 | 6 ms |

Collecting and finding take time in proportion to the heap's objects, fields and roots, whatever their shape or depth. A ring of two million objects takes about 70 ms to find and 45 ms to collect. Until it's emptied, the heap keeps its empty pages and its ended tasks' places, and those are looked at too, so once that ring is gone a collection still takes 30 µs. A collection doesn't make later settlings any slower.

Emptying takes time in proportion to what the heap has held since it was last emptied. After a batch that's the largest so far, it briefly needs a second copy of what it keeps. It takes about 6 ms for the batch of two million objects above, and a batch of ten then takes under 1 µs, as in a new heap. A place wears out after 8 million objects, and a batch also steps over the pages whose places all have.

These are from one core of a busy, shared x86-64 machine, with 100,000 steps in a period. The times include the reads, allocation and settling.

bench/mixed.stet has 8 tasks take 20 million steps on a heap of a million objects, swapping references, building short-lived lists and trees, and replacing old objects. It takes about 5 s and 46 MB, of which 8 MB is the caller's own list of objects. A tenth of the time is settling, and most of the rest is spent waiting for memory. bench/main.stet times simpler loads:

| Load | Time for each write | Count changes avoided |
|-|-:|-:|
| Shuffling references among 1,000 objects | 14 ns | 98% |
| Building short-lived trees | 12 ns | over 99.9% |
| Shuffling references among 1,000,000 objects | 260 ns | 2% |

The last is the worst case: few objects change twice in a period, and nearly every access misses the cache. Coalescing pays when periods are long enough for writes to repeat. Even the shortest period costs about 150 ns.

## What's proved, and what's tested
These are proved for every sequence of calls:
- **An object is logged at most once in a period,** however many tasks write to it. It's logged by its first change, unless it's new, and only `settle`, `collect` and `empty` clear the log. `logged_this_period` is the size of that log.
- **After settling or collecting, each count is what counting every write would give:** the number of roots and fields that refer to the object. That includes a heap that was emptied earlier.
- **Settling frees just what counting every write would.** No object is left with a count of zero. An object survives if a root or another survivor holds it, and so does every cycle, even a new one. Only `settle`, `collect` and `empty` free an object or change a count.
- **After a collection, the heap has exactly the objects that were reachable before it.** They keep their Refs and fields.
- **Straight after emptying, the heap has no object and no running task.** Its totals and this period's figures are 0.
- **`unreachable_cycles` lists only objects that are in the heap and that no task can reach,** so a collection straight afterward frees them all. That it misses no cycle, and groups them rightly, is only tested.
- **Moving a reference never kills its target.** Whatever a task can reach is reached by the same path after settling or collecting, and no root or field ever refers to a freed object.
- **A freed object and an ended task are refused for good,** whatever takes their place, and however often the heap is emptied.
- **Reusing room leaves every living object's fields and count as they were,** even when the fields are moved.
- **A `Ref` or a `Task` from a heap with a different number is refused,** with `wrong_heap` unless an earlier argument is at fault. `has` is false for such a Ref, and `value`, `field_count` and `count` are none. A heap's number never changes, and Refs or Tasks from heaps with different numbers are never equal.
- A write changes just the field or the root that it names, and a new object's fields are empty. An object keeps its number of fields, and a task its number of roots.
- `read`, `write`, `root`, `set_root`, `end_task` and `task_stats` are refused exactly when the task isn't running in this heap, an object isn't in it, or the index is out of range.
- A refused call changes nothing.

The proofs have these limits:
- **They don't stop you from mixing up two heaps with the same number,** such as two from `new()`. One may take the other's `Ref` or `Task` for its own. Its counts stay right, but the call acts on the wrong object or task.
- **They say nothing of what an object's value is.** They're made for a heap of `Int`s, though no count depends on a value.
- **They don't show that a call ends, or that it can't panic,** or how much time or memory it takes. Indexes and arithmetic inside the package are checked at run time.

These are only tested:
- An object keeps its own value, whatever room is reused, and it is dropped once, by the settling, the collection or the emptying that frees it.
- The statistics are exact, including `totals` and `task_stats`. Just two parts of that are proved: the zeros after emptying, and the `objects_logged` that `settle` and `collect` return.
- A new object that dies within its period isn't counted, unless it's collected or hangs from an older object that dies in the same period.
- `object_count`, `allocated_this_period` and the number that `empty` returns are exact.
- After emptying, a batch gets the same statistics as in a new heap, and as many objects fit. The memory is given back.
- Collecting and finding stay quick on deep and wide shapes. Collecting a cache of trees with parent pointers takes at most three times the memory of settling one without them.
- `allocate` is only refused when the 8 GiB has no room for an object of that size. Freed room is reused at any size, and short periods in a large heap stay quick.
- Freed values' memory serves other sizes, settling and collecting copy no fields but the logged ones, and an ended task's roots take no memory after the next settling or collection.
- A batch takes about as long as in a new heap, whatever batches came before it.
- A refused call gives the right `Refusal`. That's only proved for `wrong_heap`.

If you change the package, you'll find the claims on the calls in coalesced.stet, those about several calls in proved.stet, and their definitions and lemmas in proofs/. None of that runs. Keep a function with a `proved require` `internal` and not `pub`, or every program that imports the package would have to repeat these proofs.

Most tests compare the heap with a plain one that counts every write (tests/plain.tests), including every statistic, with and without collections, and the cycles that are found. After an emptying, the plain heap is a new one. That comparison runs on generated steps, with another heap's Refs and Tasks mixed in, on every graph of three objects with two fields each, on crowded heaps of up to a few thousand objects, with sizes that keep changing, and with concurrent tasks in varied orders. tests/memory.tests repeats generated calls under a limit on memory. tests/budget.tests counts the bytes and steps of generated loads, and test/footprint.stet reads the system's figures for large ones. test/large.stet runs chains of two million objects, and uses one slot until its generations run out. test/cycles.stet finds and collects cycles among two million objects, and refills that cache. test/empty.stet gives eight heaps batches of two million objects, under a limit on memory, and times small batches after a large one. slow/full.stet finds, collects and empties in a full heap, and needs 16 GiB, so run it by hand with `stet build slow/full.stet -o tmp/full && tmp/full`. test/sizes.stet changes the objects' size in each period, up to 2^30 fields, and needs over 4 GiB. test/importer.sh compares Tasks from another project.
