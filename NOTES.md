# Notes

## Open questions about the spec
None.

## Rules that must always hold
1. An object is logged at most once per period, however many tasks write to it.
2. After every settling or collection, whatever was collected or emptied before it, each count is what counting every write would give: the number of roots and fields that refer to the object.
3. Settling and collecting never free what a task can reach, so moving a reference never kills its target. A collection leaves exactly the objects that were reachable, and every task reaches them by the same paths.
4. Whatever has fallen to zero is freed by the end of that settling, along with all that only it held.
5. A new object that dies within its period costs no logging and no counting, unless an older object that dies in the same period holds it, or it's collected.
6. Reusing or giving back memory, even by emptying the heap, never revives a freed object or an ended task: each is refused, and never finds what took its place. Nor does it change a living object's value, fields or count.
7. A refused call changes nothing, and a heap never reads or changes anything for a Ref or a Task from a heap with a different number.
8. The statistics are exact: the work avoided is what counting every write would have done, less what was done.
9. Finding cycles changes nothing, and lists no object that a task can reach.
10. Straight after emptying, the heap has no object and no running task, and the next batch gets the same counts and statistics as it would in a new heap.
11. Averaged over many periods, a plain settling's time follows what changed, and not the size of the heap, also after a collection or an emptying. Collecting and finding take time in proportion to the heap and no more, whatever the shape or depth of its objects. An emptying's time follows what the heap has held since it was last emptied.
12. A heap needs and keeps no more memory than README.md says. In particular, settling and collecting make no second copy of the fields of objects that weren't logged, and after either, an ended task's roots take no memory, however many were set.

## Other rules
- "Counting every write" means that counts change at once, roots included, and that objects at zero are freed at the period's end.
- New objects under an old holder that dies in the same period are counted, and then freed by the same settling. That extends to all that they hold.
- `collect` settles first, so the new objects that it collects add to the increases. Each non-empty field of a collected object adds one decrease and one eager decrease. Collecting adds no writes and no logging, to the heap's figures or to any task's.
- Printed statistics mention the collected objects only if there are some.
- A write that stores what's already there isn't a change, so it doesn't log its object.
- Old and current fields are compared one by one. A reference that ends the period in another field costs one increase and one decrease.
- Roots are coalesced like fields, but they aren't objects, so they never add to `objects_logged`.
- A task that starts takes the place of the last one to end whose place is still free. Roots are compared place by place, so if it sets a root to what that root held at the last settling, no count changes.
- Any running task may write to any object that hasn't been freed, whether or not its roots reach it.
- Freed objects' values are dropped in no promised order. One that's given to a refused `allocate` is dropped by that call, and those still in a heap are dropped with it.
- `allocate` is refused with `full` only if the object and one more page of its size wouldn't fit in 8 GiB, beside the pages and rooms that living objects are in.
- Arguments are checked in this order: the task, the object, the field or root, and then the target.
