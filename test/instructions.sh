#!/bin/sh
# Limits the instructions that bench/roots.stet runs. Unlike its time, their number doesn't depend
# on what else the machine is doing.
set -eu

if [ "$(uname -m)" != x86_64 ] || ! command -v valgrind > /dev/null; then
  echo "counting instructions needs valgrind on x86-64" > "${SKIP_FILE:-/dev/stderr}"
  exit 0
fi

scratch=$(mktemp -d)
trap 'rm -rf "$scratch"' EXIT
stet build bench/roots.stet -o "$scratch/roots"
status=0

# Takes a limit on the instructions, and then the load's arguments.
run_within() {
  limit=$1
  shift
  valgrind --quiet --tool=cachegrind --cache-sim=no --cachegrind-out-file="$scratch/counts" \
    --log-file="$scratch/log" "$scratch/roots" "$@" > "$scratch/totals"
  count=$(sed -n 's/^summary: //p' "$scratch/counts")
  if ! [ "$count" -le "$limit" ]; then
    echo "roots $*: $count instructions, over the limit of $limit"
    status=1
  fi
}

# Takes the writes, the objects freed and the count changes of the last run.
check_totals() {
  echo "$1 writes, 0 logged, $1 allocated, $2 freed (0 uncounted), 0 of $3 count changes avoided" |
    diff - "$scratch/totals"
}

million=1000000
run_within $((7360 * million)) 3000 1000 200 1
check_totals 600000 597000 1197000
run_within $((6810 * million)) 1 3000000 200 1
check_totals 200 199 399
run_within $((5310 * million)) 10000 100 300 1
check_totals 3000000 2990000 5990000
run_within $((4950 * million)) 8 1000 50000 1
check_totals 400000 399992 799992

# However the roots are shared among tasks, however many are set, and whether or not the tasks are
# replaced, a period has this many instructions for each root, each write and each task.
per_root=11
per_write=125
per_task=850
periods=40
for tasks in 1 50 5000; do
  roots=$((50000 / tasks))
  for set_count in 1 $((roots / 5)) $((roots / 2)); do
    budget=$((periods * tasks * (roots * per_root + set_count * per_write + per_task)))
    run_within $budget $tasks $roots $periods $set_count
    run_within $budget $tasks $roots $periods $set_count replaced
  done
done

exit $status
