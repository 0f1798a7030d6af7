// Heaps that have numbers, as a program that imports the package sees them.

import coalesced { CountedHeap }

test "a heap has the number that it was given, or else 0, and so does its copy" (number: u8) {
  expect CountedHeap<Int>.new().number == 0
  var heap = CountedHeap<Int>.new(number)
  copied = copy heap
  _ = heap.allocate(1, 1)
  _ = heap.settle()
  expect heap.number == number and copied.number == number
}
