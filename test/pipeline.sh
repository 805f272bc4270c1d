#!/bin/sh
# Runs real pipelines whose exporter dies once, partway through a record.
set -eu

printf '0 amount=5\n1 amount=1234\n2 amount=789\n' > source

# A partition is named for how it's run, and for the number of bytes that its exporter gets out.
cat > export.sh <<'END'
if mkdir "died-$BACKFILL_PARTITION" 2> /dev/null; then
  head -c "${BACKFILL_PARTITION#*-}" source
  exit 1
fi
tail -n "+$(($1 + 1))" source
END

# This one hides the crash, and ends the line that was cut.
cat > plain.sh <<'END'
sh export.sh "$BACKFILL_FROM" | while read -r line || [ -n "$line" ]; do
  echo "record $BACKFILL_PARTITION $line"
done
END

# This is README.md's, with a checkpoint for each record.
cat > pipefail.sh <<'END'
set -o pipefail
sh export.sh "$BACKFILL_FROM" "$BACKFILL_END" | awk -v name="$BACKFILL_PARTITION" '
  { print "checkpoint", name, $1 }
  { print "record", name, $0 }'
END

# The plain one is safe only up to its end record.
names="$(seq -f plain-%g 0 "$(head -n 2 source | wc -c)") $(seq -f pipefail-%g 0 "$(wc -c < source)")"
entries=$(for name in $names; do
  printf '{"name":"%s","start":0,"end":2,"command":"bash %s.sh"}\n' "$name" "${name%-*}"
done | paste -s -d ,)
echo "{\"partitions\":[$entries]}" > plan.json

"$PROGRAM" plan.json --out out --restart-delay 0s > report 2> log
test "$(grep -c ' retried  *1  *3/3$' report)" = "$(echo $names | wc -w)"
for name in $names; do sed "s/^/$name /" source; done | tr ' ' '\t' | sort -s -k1,1 > expected
sort -s -k1,1 out/records.tsv | diff expected -
