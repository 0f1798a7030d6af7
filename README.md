# coalesced

This Stet package is a heap of objects that refer to each other, and that are freed when nothing refers to them any more. It's for programs that move references around constantly, such as an interpreter or a simulation of one.

Ordinary reference counting changes two counts on every write, and most of those changes soon cancel out. This heap lets you write freely, and brings the counts up to date only when you ask. It then applies just the net changes, and tells you how much work that avoided. The technique is called coalesced reference counting.

## A first program
The example uses these terms:
- An **object** has a value of your own type, and a fixed number of **fields**. Each field is empty or refers to an object. You name an object by its `Ref`.
- A **task** is a simulated writer. Its **roots** are its variables, which keep the objects in them alive. An object's **count** is how many roots and fields refer to it.
- A **period** is the time between two calls of `settle`. The first time that an older object changes in a period, its old fields are saved, or *logged*. `settle` compares them with its current fields, updates the counts, and frees the objects that have fallen to zero.

In your own Stet project, run `stet add PATH/TO/THIS/FOLDER local/coalesced`. Save this program as src/main.stet, and run it with `stet run src/main.stet`.

```stet
import local/coalesced { CountedHeap }

fn main() {
  var heap = CountedHeap<Text>.new()
  ann = heap.start_task(1)  // Ann has one root, and Bo has none.
  bo = heap.start_task(0)
  shelf = heap.allocate("shelf", 2)  // An object has a value, and here two fields.
  book = heap.allocate("book", 0)
  heap.set_root(ann, 0, shelf)
  heap.write(ann, shelf, 0, book)
  _ = heap.settle()

  for _ in 0..1000 {
    heap.write(ann, shelf, 0, none)  // Nothing holds the book now, but it's safe until `settle`.
    heap.write(bo, shelf, 0, book)
  }

  _ = heap.allocate("scrap", 0)
  Console.print("{heap.settle()}")
}
```
```text
2000 writes, 1 logged, 1 allocated, 1 freed (1 uncounted), 2000 of 2000 count changes avoided
```

The 2,000 writes cancel out, so no count changes. The scrap dies in the period that made it, so it's freed without ever being counted.

For a longer example, run `stet run demo/main.stet` in this folder.

## What's proved, and what's only tested
Two more calls free objects. `collect` settles, and then frees every object that isn't *reachable*, which means that no running task's root leads to it through any chain of fields. `empty` frees everything and ends every task.

Stet's compiler **proves** these for every sequence of calls:
- **An object is logged at most once in a period,** by its first change, however many tasks write to it. A new object isn't logged.
- **After settling or collecting, each count is what counting every write would give.** That's the number of roots and fields that refer to the object.
- **Settling frees just what counting every write would.** No object is left at zero. One survives if a root or another survivor holds it, and so does every cycle, even a new one.
- **Moving a reference never kills its target.** Whatever a task can reach is reached by the same path after settling or collecting, and no root or field ever refers to a freed object.
- **A collection leaves exactly the objects that were reachable,** and `unreachable_cycles` lists only objects that a collection would free.
- **Emptying leaves no object and no running task.** Only `settle`, `collect` and `empty` free an object or change a count.
- **A freed object and an ended task are refused for good,** whatever takes their place. Reusing memory leaves every living object's fields and count as they were.
- **Heaps that you give different numbers refuse each other's Refs and Tasks,** which are never equal.
- **A write changes just the field or the root that it names,** and a new object's fields are empty.
- **A refused call changes nothing.** A read or a write is refused exactly when the task isn't running in this heap, an object isn't in it, or the index is out of range.

These are **only tested,** mostly by comparing the heap with a plain one that counts every write:
- An object keeps its own value, which is dropped once, by the call that frees the object. The proofs are made for a heap of `Int`s, and say nothing of what a value is.
- The statistics are exact, and so are `object_count`, `allocated_this_period` and the number that `empty` returns. Only the zeros after emptying and a period's `objects_logged` are proved.
- A new object that dies within its period isn't counted, unless it's collected or hangs from an older object that dies in the same period.
- `unreachable_cycles` misses no cycle, and groups the objects rightly.
- After emptying, a heap gives the same statistics as a new one, and as many objects fit.
- `allocate` is only refused when the heap has no room for an object of that size.
- A refused call gives the right reason. That's only proved for `wrong_heap`.
- Calls end, don't panic, and keep to the rules for memory and time below. Indexes and arithmetic inside the package are checked at run time. The times in seconds and the allocator's figures were measured by hand.

**Nothing stops you from mixing up two heaps with the same number,** such as two from `new()`, or a heap and its copy. One may take the other's `Ref` or `Task` for its own. Its counts stay right, but the call acts on the wrong object or task. So give each heap its own number.

## Cycles
Like any reference counting, settling keeps a cycle that nothing can reach, such as a dropped tree with parent pointers. `collect` frees such cycles, and `unreachable_cycles` lists them so that you can mend the leak. Both look at the whole heap, so this example only collects when the heap has doubled since the last collection.

```stet
import local/coalesced { CountedHeap }

fn main() {
  var heap = CountedHeap<Text>.new(), left_by_collection = 0
  task = heap.start_task(100)
  for round in 0..1000 {
    // Each pair takes the place of an older one, which only a collection can free.
    (parent, child) = (heap.allocate("parent", 1), heap.allocate("child", 1))
    heap.write(task, parent, 0, child)
    heap.write(task, child, 0, parent)
    heap.set_root(task, round % 100, parent)

    if heap.object_count() >= 2 * left_by_collection {
      _ = heap.collect()
      left_by_collection = heap.object_count()
    } else {
      _ = heap.settle()
    }
  }

  Console.print("{heap.totals.collected} collected, {heap.object_count()} in the heap")
  Console.print("{heap.unreachable_cycles().size} cycles are waiting")
}
```
```text
1656 collected, 344 in the heap
72 cycles are waiting
```

Two unreachable objects are listed in one group just when each leads to the other. An object is a group by itself only if it refers to itself. One that merely hangs from a cycle, or lies between two, is collected but isn't listed.

## Batches
`empty` gets a heap ready for its next *batch* of work, at any point in a period, and starts the statistics again. Start new tasks afterward, because the last batch's Tasks and Refs are refused for good, with `task_ended` and `freed`.

## Calls
| Call | What it does |
|-|-|
| `new(number)`, `number` | Makes a heap with a number from 0 to 255, or reads that number. `new()` gives 0, and a copy keeps its original's. |
| `start_task(root_count)`, `end_task(task)` | Starts a task with empty roots, or ends it and lets go of them. |
| `root(task, index)`, `set_root(task, index, target)` | Reads or writes a root. A target is a `Ref` or `none`. |
| `allocate(value, field_count)` | Makes an object with empty fields, and returns its `Ref`. |
| `read(object, field)`, `write(task, object, field, target)` | Reads or writes a field. |
| `value(object)`, `field_count(object)`, `has(object)` | Looks at an object. The value can be edited in place. |
| `count(object)` | Returns how many roots and fields referred to it after the last settling or collection. |
| `settle()` | Ends the period, and returns its `Stats` (see stats.stet). |
| `collect()` | Settles, and then frees every object that isn't reachable. It returns one `Stats` for both parts, whose `collected` is how many of the freed objects `settle` would have kept. |
| `empty()` | Ends every task, frees every object, and returns how many objects that was. It doesn't settle first, so the period that it cuts short is in no statistics. |
| `unreachable_cycles()` | Returns groups of Refs, in no promised order. It goes by the roots and fields as they are now, and changes nothing. |
| `object_count()` | Returns how many objects the heap has, including those that are new or unreachable, in constant time. |
| `allocated_this_period()`, `logged_this_period()` | Return how many objects this period has allocated or logged so far, in constant time. |
| `totals`, `task_stats(task)` | Give the sum of the periods that have ended in this batch, and a running task's share of the writes and logging. |

For a freed object or another heap's, `value`, `field_count` and `count` return none, and `has` returns false. Other calls that take a Ref or a Task may fail with a `Refusal`, which is `freed`, `no_such_field`, `no_such_root`, `task_ended` or `wrong_heap`. The first argument that's at fault decides which. A Ref or a Task from a heap with a different number gets `wrong_heap` even if it has been freed or has ended there. `allocate` may fail with `full`, and no other call is ever refused.

- **Only roots and fields keep an object alive.** A `Ref` in your own variable, or inside a value, is good until the next `settle` or `collect`, and after that only if something else holds its object. None outlasts `empty`.
- **You choose when to settle, collect or empty.** Nothing is freed until then.
- **Each call is one indivisible step.** To share a heap among real tasks, put it behind a port, as tests/tasks.tests does.
- **Refs and Tasks can be compared, and used as keys.** Two of one heap are equal just when they came from the same `allocate` or `start_task`, even in different batches.
- **Objects can take up 8 GiB in all,** apart from their values, and one can have up to 2^30 fields. Roots have no limit, so asking for more than memory holds ends the program.

## Sizing a machine
These figures depend on how the heap is laid out:
- Each object has a **place**, and a **page** is 64 places. A place has a 4-byte **tag**, which holds its object's count and tells a stale Ref from a current one.
- An object of up to 16 fields shares its page, which holds their fields too, with others of the same size.
- An object of more than 16 fields is **wide**. Wide objects all share pages, at 12 bytes a place. Each has its fields in a separate **room**, whose size is rounded up to a power of two.
- Empty pages and freed rooms are **idle**. To let objects of other sizes use that memory, the heap sometimes **slides** the living objects' fields together.

### Objects and roots
An object takes 4 bytes, and 4 for each field that it has room for. Outside the 8 GiB, a value takes one byte more than its own size, and a page about 100 bytes. Once a count has passed 63, add up to 4 bytes for each place.

**To size a heap, take the peaks of your fields, your values and your pages separately, add them up, and allow a quarter on top.** That's because of how freed memory is reused:
- A page keeps its size for as long as any object lives in it.
- The fields only grow while the idle memory is at most a quarter of what's in use. Their memory is kept for later fields, and doesn't serve values.
- The memory of an empty page's values goes to the next page that needs some, whatever its size. It's given back before the fields take more memory than they've ever had, so it serves them too.
- An empty page keeps about 420 bytes for whichever objects come next. Its tags count toward that quarter, and the rest doesn't.

A root takes 8 bytes. A task takes about 100, which are kept for later tasks. After the next settling or collection, an ended task's roots take no memory, however many were set.

### Periods
Nothing copies the fields of an object that wasn't logged. This is all the memory that a period needs:

| For | Bytes | Kept afterward |
|-|-|-|
| Each object that a period logs | 4, and 8 for each of its fields | As much as the largest log needed, for later periods |
| Each root of a running task that has let go of its object, while settling | 4, so 12 for that root in all. An ended task's roots stay within their 8 | No |
| Each new object that survives, or that's searched for cycles, while settling | Up to 20 | No |
| Each old object that a settling frees | 4 | No |
| Settling itself | Under 100 KB for each heap | Yes |
| Collecting, beyond its settling | Up to 4 for each object and each root, and a bit for each place in a page | No |
| Finding cycles | As for collecting, and about 50 for each unreachable object that has fields. Add 4 for each field that links two of those, 30 for each group and 16 for each page | Only the result, at 8 for each `Ref` and a list for each group |

### What's given back
An emptied heap gives back everything but its tags, which take 4 bytes for each place that it had at its largest, or 256 bytes a page. Later batches reuse those places. After a batch that's the largest so far, emptying briefly needs a second copy of them. A batch of two million objects with 16 fields and an `Int` each peaks at 160 MB, and leaves its heap with 8 MB. Eight heaps that take such batches in turn peak at 215 MB.

**The system may report much more than the heap has.** What the heap gives back goes to your program's allocator, which may hold it for reuse, and this package sets no limit on how much. In one run, 50,000 tasks set 1,000 roots each, and then ended. After settling, the heap had 6 MB but the system reported 167 MB, which the next heap reused. So size a machine by the peak, and don't count on other programs getting any of it back.

A list that's growing may also reserve twice its size, which the system only counts once it's used.

### The wait in a full heap
When `allocate` finds no freed memory of the right size, and the idle memory is more than a quarter of what's in use, it slides instead of growing the heap. That call takes time in proportion to the heap, and briefly needs a few dozen bytes for each page and each wide object. On average, it costs a constant for each field that was freed.

**In a nearly full heap, one `allocate` can take a second or more in every period,** because there it slides whenever that saves a refusal. Sliding 8 GiB takes 1 to 2 s if the objects have at most 16 fields, or have very many. The worst case is 60 million objects of 17 fields, which takes 3 s, or 36 s if their rooms have been reused in a scattered order.

**To avoid that, leave a fifth of the 8 GiB free,** so that the living objects' pages and rooms take at most 6.4 GiB. The limit then causes no slide of its own. A slide is still a long wait, but it only comes once a quarter of what's in use has been freed and not reused. With less free, it comes each time that objects of other sizes have used up what's free. Here each period lets go of one object of 2^20 fields, and allocates two of half that size:

| Objects at first | Free | Periods for each slide | Average period |
|-:|-:|-:|-:|
| 2,047 | 4 MiB | 1 | 1 to 1.5 s |
| 1,900 | 0.6 GiB | 150 | 15 ms |
| 1,638 | 1.6 GiB | 400 | 6 ms |

## Speed
Coalescing pays when periods are long enough for writes to repeat. In bench/main.stet, on a shared x86-64 machine, shuffling references among 1,000 objects takes 14 ns a write, and avoids 98% of the count changes. Among a million objects, it takes 260 ns and avoids 2%. Even the shortest period costs about 150 ns. bench/mixed.stet takes 20 million mixed steps on a heap of a million objects, in about 5 s and 46 MB, of which 8 MB is its own list of objects.

- **A write** takes constant time, except that an object's first change in a period copies its fields.
- **Settling** looks only at new objects and their neighbors in memory, logged objects, and those whose counts change. It also compares all the roots of each task that set one or ended. In bench/roots.stet, that takes about 8 instructions for each root that hasn't changed.
- **Collecting and finding cycles** take time in proportion to the heap, including this batch's empty pages and ended tasks. A ring of two million objects takes about 45 ms to collect.
- **Emptying** takes time in proportion to what the batch has held, which is about 6 ms for two million objects. A place wears out after 8 million objects, and a batch also steps over the pages whose places all have.

## Changing the package
AGENTS.md says where everything is and how to check a change. NOTES.md has the rules that must always hold.
