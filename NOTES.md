# Notes

## Open questions about the spec
None.

## Rules that must always hold
1. An object is logged at most once per period, however many tasks write to it.
2. After settling, counts equal those that counting every write would give.
3. Moving a reference never kills its target. Nothing that a task can reach is ever freed.
4. Whatever has fallen to zero is freed by the end of that settling, along with all that only it held.
5. A new object that dies within its period costs no logging and no counting, unless an older object that dies in the same period holds it, or it's collected.
6. A reference to a freed object is refused, and never finds the object that took its place, even after the heap has been emptied. The same goes for a task that has ended. A refused call changes nothing.
7. The statistics are exact: the work avoided is what counting every write would have done, less what was done.
8. A heap never reads or changes anything for a Ref or a Task from a heap with a different number.
9. Reusing or giving back memory never changes a living object's value, fields or count, and never revives a freed object or an ended task.
10. Averaged over many periods, a plain settling's time follows what changed, and not the size of the heap, also after a collection or an emptying.
11. After a collection, the heap has exactly the objects that were reachable before it, and every task reaches the same objects by the same paths.
12. After every settling or collection, whatever was collected or emptied before it, each count is the number of roots and fields that refer to the object.
13. Finding cycles changes nothing, and lists no object that a task can reach.
14. Collecting and finding take time in proportion to the heap and no more, whatever the shape or depth of its objects. An emptying's time follows what the heap has held since it was last emptied.
15. Straight after emptying, the heap has no object and no running task.
16. After emptying, a batch gets the same counts and statistics as it would in a new heap.
17. A heap needs and keeps no more memory than README.md says.
18. Settling and collecting need no second copy of the fields of objects that weren't logged.
19. After the next settling or collection, an ended task's roots take no memory, however many were set.

## Other rules
- "Counting every write" means that counts change at once, roots included, and that objects at zero are freed at the period's end.
- `settle` keeps and counts a cycle that nothing else refers to, even if all its members are new. Only `collect` and `empty` free one.
- `collect` settles first, so the new objects that it collects are counted, and add to the increases.
- Each non-empty field of a collected object adds one decrease and one eager decrease. Collecting adds no writes and no logging, to the heap's figures or to any task's.
- Printed statistics mention the collected objects only if there are some.
- A refused `allocate` doesn't count as an object allocated in this period.
- New objects under an old holder that dies in the same period are counted, and then freed by the same settling. That extends to all that they hold.
- A write that stores what's already there isn't a change, so it doesn't log its object.
- Old and current fields are compared one by one. A reference that ends the period in another field costs one increase and one decrease.
- Roots are coalesced like fields, but they aren't objects, so they never add to `objects_logged`.
- Roots are compared a task at a time. Setting one root makes the next settling compare all of that task's.
- `start_task` is never refused.
- A task that starts takes the place of the last one to end whose place is still free. Roots are compared place by place, so if it sets a root to what that root held at the last settling, no count changes.
- Any running task may write to any object that hasn't been freed, whether or not its roots reach it.
- A value is dropped during the settling, the collection or the emptying that frees its object, in no promised order. One that's given to a refused `allocate` is dropped by that call, and the rest are dropped with the heap.
- Above 16 fields, an object's room is rounded up to a power of two, so the largest has 2^30 fields.
- `empty` doesn't settle first, so the period that it cuts short appears in no statistics.
- A `Ref` or a `Task` from before an emptying gets `freed` or `task_ended`, and never equals a later one.
- An emptied heap keeps each page's tags, since rule 6 needs them. For the time that collecting, finding and emptying take, the heap includes the empty pages that it has used since it was last emptied.
- `allocate` is refused with `full` only if the object and one more page of its size wouldn't fit in 8 GiB, beside the pages and rooms that living objects are in.
- A `Ref` or a `Task` from a heap with a different number gets `wrong_heap`, even if it has been freed or has ended there, and never equals one of this heap's.
- Arguments are checked from left to right: the task, the object, the field or root, and then the target.
- A `Ref` or a `Task` from another heap with the same number is either refused or names some object or task of this one. It can't corrupt the counts.
