#!/bin/sh
# Runs README.md's pipelines for holes, with an exporter that dies once, after any of its bytes.
. "$(dirname "$0")/helpers.sh"

# An offset that's cut short may be an earlier record's, an earlier hole or a new one.
printf '2 a=5\n3 a=1234\n25 a=7\n47 a=89\n480 a=1\n5000000000 a=22\n' > source

# A partition is named for its end, and for the number of bytes that its exporter gets out.
cat > export.sh <<'END'
if mkdir "died-$BACKFILL_PARTITION" 2> /dev/null; then
  head -c "${BACKFILL_PARTITION#*-}" source
  exit 1
fi
awk -v from="$1" '$1 >= from' source
END

names=$(for end in 5000000000 9000000000; do seq -f "$end-%g" 0 "$(wc -c < source)"; done)
for name in $names; do partition "$name" 0 "${name%-*}" 'bash replay.sh'; done | write_plan

check() {
  rm -rf died-* "$1"
  backfill --out "$1" --restart-delay 0s
  for name in $names; do echo "$name retried 1 6/6 $((${name%-*} - 5))"; done | expect_rows
  for name in $names; do sed "s/^/$name /" source; done | tr ' ' '\t' | expect_records "$1"
}

extract_readme
for pipeline in readme/holes.bash readme/slow-exporters.bash; do
  cp $pipeline replay.sh
  check out
  with_every_checkpoint $pipeline > replay.sh
  check checkpointed
done
