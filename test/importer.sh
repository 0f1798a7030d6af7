#!/bin/sh
# Code in this folder may compare private fields, so only another project shows what importers can.
set -eu

package=$PWD
project=$(mktemp -d)
trap 'rm -rf "$project"' EXIT
cd "$project"

cp "$package/package.stet" .
mkdir src
cat > src/main.stet <<'END'
import local/coalesced { CountedHeap }

fn main() {
  var heap = CountedHeap<Int>.new()
  (a, b) = (heap.start_task(0), heap.start_task(0))
  heap.end_task(a)
  c = heap.start_task(0)  // This takes a's place.
  var other = CountedHeap<Int>.new(1)
  Console.print("{a == a} {a == b} {a == c} {b == c} {a == other.start_task(0)}")

  names = Map.of_pairs([(a, "a"), (b, "b"), (c, "c")])
  Console.print("{names.size} {names.get(a) else "?"} {names.get(c) else "?"}")
}
END

stet add "$package" local/coalesced
stet run src/main.stet > printed
printf 'true false false false false\n3 a c\n' | diff - printed
