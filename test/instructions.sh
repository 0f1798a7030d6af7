#!/bin/sh
# Limits the instructions that bench/roots.stet runs. Unlike its time, their number doesn't depend
# on what else the machine is doing.
set -eu

if [ "$(uname -m)" != x86_64 ] || ! command -v valgrind > /dev/null; then
  echo "counting instructions needs valgrind on x86-64" > "${SKIP_FILE:-/dev/stderr}"
  exit 0
fi

scratch=$(mktemp -d)
trap 'rm -rf "$scratch"' EXIT
stet build bench/roots.stet -o "$scratch/roots"
status=0

# Takes a limit on the instructions, and then the load's arguments.
run_within() {
  limit=$1
  shift
  valgrind --quiet --tool=cachegrind --cache-sim=no --cachegrind-out-file="$scratch/counts" \
    --log-file="$scratch/log" "$scratch/roots" "$@" > "$scratch/totals"
  count=$(sed -n 's/^summary: //p' "$scratch/counts")
  if ! [ "$count" -le "$limit" ]; then
    echo "roots $*: $count instructions, over the limit of $limit"
    status=1
  fi
}

# Takes the writes, the objects freed and the count changes of the last run.
check_totals() {
  echo "$1 writes, 0 logged, $1 allocated, $2 freed (0 uncounted), 0 of $3 count changes avoided" |
    diff - "$scratch/totals"
}

million=1000000
run_within $((7360 * million)) 3000 1000 200
check_totals 600000 597000 1197000
run_within $((6810 * million)) 1 3000000 200
check_totals 200 199 399
run_within $((5310 * million)) 10000 100 300
check_totals 3000000 2990000 5990000
run_within $((4950 * million)) 8 1000 50000
check_totals 400000 399992 799992

exit $status
