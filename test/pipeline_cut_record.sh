#!/bin/sh
# Runs real pipelines whose exporter dies once, partway through a record.
. "$(dirname "$0")/helpers.sh"

printf '0 amount=5\n1 amount=1234\n2 amount=789\n' > source

# A partition is named for how it's run, and for the number of bytes that its exporter gets out.
cat > export.sh <<'END'
if mkdir "died-$BACKFILL_PARTITION" 2> /dev/null; then
  head -c "${BACKFILL_PARTITION#*-}" source
  exit 1
fi
tail -n "+$(($1 + 1))" source
END

# This one hides the crash, and ends the line that was cut.
cat > plain.sh <<'END'
sh export.sh "$BACKFILL_FROM" | while read -r line || [ -n "$line" ]; do
  echo "record $BACKFILL_PARTITION $line"
done
END

# This one doesn't.
extract_readme
with_every_checkpoint readme/pipelines.bash > pipefail.sh

# The plain one is safe only up to its end record.
names="$(seq -f plain-%g 0 "$(head -n 2 source | wc -c)") $(seq -f pipefail-%g 0 "$(wc -c < source)")"
for name in $names; do partition "$name" 0 2 "bash ${name%-*}.sh"; done | write_plan

backfill --out out --restart-delay 0s
for name in $names; do echo "$name retried 1 3/3"; done | expect_rows
for name in $names; do sed "s/^/$name /" source; done | tr ' ' '\t' | expect_records out
