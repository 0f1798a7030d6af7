# Reviews

## 2027-01-07, at d600d08
**No bug found.** All of this was tried from another project that imports the package:
- 1,500 random runs of 120 periods against a newly written heap that counts every write. They mixed settling, collecting, emptying and copying in mid-period, tasks that come and go, 0 to 130 fields, and objects with many references. Values, fields, counts, groups of cycles and stale Refs and Tasks all agreed. So did each statistic that such a heap can tell.
- Values that are empty, optional, 32 KB long, or heaps themselves. Indexes and field counts at each limit. 20 million emptyings, which wear out slots.
- Two million tasks, a million linked cycles, 3,000 objects that all refer to each other, and a million short periods of changing sizes beside five million living objects. None was slow.
- The README's three examples, a release of an importer, and the ticket's case 6 (218 MB for eight heaps, and 157 MB for one). slow/full.stet wasn't run.

### Gaps for the owner to decide
1. **One large batch slows every later emptying.** After a batch of 2,000,000 objects, 10,000 batches of 10 objects take 9.6 s, where a heap that never had the large batch takes 0.02 s. 10,000 collections of that emptied heap take 0.2 s. The README gives the 1 ms for each emptying. Is that "in proportion to the heap, as a collection does", for a heap that's mostly given small batches?
2. **Settling can double the memory with nothing logged.** Allocate one object of 2^26 empty fields, and root it: the peak is 256 MB. Settling prints "0 logged", and the peak becomes 512 MB. The README only allows for copies of the fields that a period logs, so someone who sizes a machine by it could run out. Should settling need less, or the README say more?
3. **Emptying gives back less of a batch of small objects.** Case 6 with 1 field in place of 16 peaks at 113 MB for eight heaps and 40 MB for one, which is 2.8 times. The ticket's measure is met, and the README gives the bytes that are kept.
4. **One write to a very wide object costs its whole width.** With 1,000,000 fields, 10,000 periods of one write each take 34 s, against 0.004 s with 17 fields. That follows from SPEC.md's saving of an object's old fields.

### Gaps that the owner has already accepted
- Two heaps from `new()` take each other's names. One returned its own value for the other's Ref, and ended its own task for the other's Task.
- A task with 1,000,000 roots makes 10,000 periods of one `set_root` take 18 s. `start_task` with 2^50 roots ends the program.
- A page with one living object keeps its size. Keeping every 64th of a million objects in each of 16 rounds takes 747 MB if the sizes go from 1 to 16 fields, and 99 MB if they're all 16.

## 2027-01-07, second review, at 315a831
**One bug found, in the use of memory.** No count, value or statistic was wrong. This review looked where the first didn't, mostly from a project that imports the package:
- The README's memory figures for roots, for reused room, and for finding among ten million objects. Finding stays within its figures.
- A heap filled with 2,147,483,520 objects of no fields, then collected and used again. Changing sizes in a heap of 8 GiB.
- 8.4 million periods that wear out a whole page, with narrow and wide objects that die new, die old or are collected. No stale Ref came back.
- Three million Refs and Tasks as keys, and an importer's use of `Stats`, `TaskStats` and `Refusal`.
- slow/full.stet, the demo, both benchmarks, an importer's `stet prove deps`, and those tests that can run as JavaScript and as Wasm. All passed.

### Bug
1. **An ended task's roots still take 8 bytes each after the next settling, if they were set.**
   - **Input:**
     ```stet
     var heap = CountedHeap<Int>.new()
     object = heap.allocate(0, 0)
     task = heap.start_task(50_000_000)
     for index in 0..50_000_000 { heap.set_root(task, index, object) }
     _ = heap.settle()
     heap.end_task(task)
     _ = heap.settle()
     // Read VmRSS here, and use the heap afterward so that it isn't dropped.
     ```
   - **Right answer:** about 2 MB, which is what it takes if only the first root is set. The README says "An ended task's roots take no memory after the next settling." The room that it lets a period keep is for logged fields, and both settlings print "0 logged".
   - **What it did:** it keeps 386 MB, with no task and no object, even after 1,000 collections. Only emptying or dropping the heap gives that back. The peak is 577 MB, or 12 bytes a root, where the README says "A root takes 8 bytes".
   - **It adds up over heaps.** Eight heaps that each run one such task of 10,000,000 roots in turn keep 643 MB, against 2 MB with one root set. With 1,000,000 roots each, under `tasks.isolated` with a limit of 40 MB, they're stopped for lack of memory, and with one root set they finish.

### Gaps for the owner to decide
1. **Beside large living objects, freed values' memory doesn't serve other sizes.** In a heap of `[u8; 1024]` values, root 1,024 objects of 65,536 fields (256 MB), settling after each. Then run 17 periods that each allocate 100,000 objects and keep none. The peak is 1,988 MB if their sizes go from 0 to 16 fields, and 366 MB if they're all 16. Without the large objects, the changing sizes take 112 MB. The README's "Speed" allows idle room of a quarter of what's in use, but doesn't say that this leaves out values, and elsewhere it says that an empty page's memory is "for whichever objects come next". Should values count toward that quarter?
2. **In a full heap, a change of size costs over a second a period.** Root 2,047 objects of 2^20 fields. In each period, let go of the oldest, settle, and root two new ones of 2^19 fields. 100 periods take 115 s, against 0.3 s when it starts with 1,900 objects. The README says that sliding can happen in every period there, but not how long it takes. Is that wait better than a refusal?
