#!/bin/sh
# Runs each of the README's programs from another project, and compares what it prints with the
# text that follows it.
set -eu

package=$PWD
project=$(mktemp -d)
trap 'rm -rf "$project"' EXIT
cd "$project"

awk '
  /^```stet$/ { count += 1; file = count ".program"; next }
  /^```text$/ { file = count ".expected"; next }
  /^```$/ { file = ""; next }
  file != "" { print > file }
' "$package/README.md"

cp "$package/package.stet" .
mkdir src
cp 1.program src/main.stet
stet add "$package" local/coalesced
for program in *.program; do
  cp "$program" src/main.stet
  stet run src/main.stet > printed
  diff "${program%.program}.expected" printed
done
