# Reviews

## 2027-01-07, at d600d08
**No bug found.** All of this was tried from another project that imports the package:
- 1,500 random runs of 120 periods against a newly written heap that counts every write. They mixed settling, collecting, emptying and copying in mid-period, tasks that come and go, 0 to 130 fields, and objects with many references. Values, fields, counts, groups of cycles and stale Refs and Tasks all agreed. So did each statistic that such a heap can tell.
- Values that are empty, optional, 32 KB long, or heaps themselves. Indexes and field counts at each limit. 20 million emptyings, which wear out slots.
- Two million tasks, a million linked cycles, 3,000 objects that all refer to each other, and a million short periods of changing sizes beside five million living objects. None was slow.
- The README's three examples, a release of an importer, and the ticket's case 6 (218 MB for eight heaps, and 157 MB for one). slow/full.stet wasn't run.

### Gaps for the owner to decide
1. **One large batch slows every later emptying.** After a batch of 2,000,000 objects, 10,000 batches of 10 objects take 9.6 s, where a heap that never had the large batch takes 0.02 s. 10,000 collections of that emptied heap take 0.2 s. The README gives the 1 ms for each emptying. Is that "in proportion to the heap, as a collection does", for a heap that's mostly given small batches?
2. **Settling can double the memory with nothing logged.** Allocate one object of 2^26 empty fields, and root it: the peak is 256 MB. Settling prints "0 logged", and the peak becomes 512 MB. The README only allows for copies of the fields that a period logs, so someone who sizes a machine by it could run out. Should settling need less, or the README say more?
3. **Emptying gives back less of a batch of small objects.** Case 6 with 1 field in place of 16 peaks at 113 MB for eight heaps and 40 MB for one, which is 2.8 times. The ticket's measure is met, and the README gives the bytes that are kept.
4. **One write to a very wide object costs its whole width.** With 1,000,000 fields, 10,000 periods of one write each take 34 s, against 0.004 s with 17 fields. That follows from SPEC.md's saving of an object's old fields.

### Gaps that the owner has already accepted
- Two heaps from `new()` take each other's names. One returned its own value for the other's Ref, and ended its own task for the other's Task.
- A task with 1,000,000 roots makes 10,000 periods of one `set_root` take 18 s. `start_task` with 2^50 roots ends the program.
- A page with one living object keeps its size. Keeping every 64th of a million objects in each of 16 rounds takes 747 MB if the sizes go from 1 to 16 fields, and 99 MB if they're all 16.
