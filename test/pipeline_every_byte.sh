#!/bin/bash
# Runs each pipeline in README.md on payloads with every byte, and checks that they arrive unchanged.
. "$(dirname "$0")/helpers.sh"

extract_readme

# The one for slow exporters may also be used without its lines for holes.
grep -v 'print "empty' readme/slow-exporters.bash > readme/slow-and-dense.bash

# Each byte comes alone, and at the start, middle and end of a payload. One is longer than a pipe.
{
  printf 'a\nb\0c\nd\n\n\xc3\xa9\n%0200000d\n' 0
  for byte in $(seq 0 9) $(seq 11 255); do
    escape=$(printf '\\x%02x' "$byte")
    printf "$escape\n${escape}x${escape}x$escape\n"
  done
} > payloads
count=$(wc -l < payloads)
seq 0 $((count - 1)) | paste -d ' ' - payloads > source
seq 0 $((count - 1)) | sed 's/^/a\t/' | paste - payloads > expected
echo 'cat source' > export.sh

# Takes a pipeline, and any options.
check() {
  echo "checking $1"
  partition a 0 $((count - 1)) "bash $1" | write_plan
  rm -rf out
  backfill --out out --max-restarts 0 "${@:2}"
  echo "a complete 0 $count/$count" | expect_rows
  expect_records out < expected
}

for locale in C C.UTF-8; do
  for pipeline in readme/*.bash; do LC_ALL=$locale check "$pipeline"; done
done

# This exporter stalls unless the filter passes on its first two lines at once.
echo 'head -n 2 source; until [ -s out/records.tsv ]; do sleep 0.1; done; tail -n +3 source' > export.sh
for pipeline in readme/slow-*.bash; do check "$pipeline" --stall-timeout 10s; done
