#!/bin/sh
# Reads a 15 MB record beside 63 busy partitions, and then children that trickle or flood.
. "$(dirname "$0")/helpers.sh"
time_limit=300

printf 'record big 0 %015000000d\n' 0 > long_record

# A busy child prints records from before its range, which keep the tool at work but take no disk.
# It carries on until each of the others has ended.
cat > busy.sh <<'END'
from=0
while [ -n "$(ls running)" ]; do
  seq $from $((from + 99999)) | sed "s/^/record $BACKFILL_PARTITION /"
  from=$((from + 100000))
done
echo "record $BACKFILL_PARTITION $BACKFILL_END"
END
cat > other.sh <<'END'
trap 'rm "running/$BACKFILL_PARTITION"' EXIT
trap 'exit 1' TERM
case $BACKFILL_PARTITION in
  big) cat long_record ;;
  trickles) printf 'record trickles 0 '; while sleep 0.02; do printf x; done ;;
  floods) yes checkpoint floods 0 ;;
  repeats) yes "record repeats 0 $(printf %0100000d 0)" ;;
esac
END

# Takes the exit code and the partitions that run beside the busy ones, and reads their expected rows.
replay_beside_busy() {
  exit_code=$1
  shift
  rm -rf out running
  mkdir running
  {
    for name in "$@"; do touch "running/$name"; partition "$name" 0 0 'exec sh other.sh'; done
    for name in $(seq -f p%g 63); do partition "$name" 999999999 999999999 'exec sh busy.sh'; done
  } | write_plan
  expect_exit "$exit_code" backfill --out out --jobs $((63 + $#)) --stall-timeout 5s --max-restarts 0
  { cat; seq -f 'p%g complete 0 1/1' 63; } | expect_rows
}

replay_beside_busy 0 big <<'END'
big complete 0 1/1
END
grep ^big out/records.tsv | tr '\t' ' ' | sed 's/^/record /' | cmp long_record -

replay_beside_busy 1 trickles floods repeats <<'END'
trickles abandoned 0 0/1 stalled
floods abandoned 0 0/1 stalled
repeats abandoned 0 1/1 stalled
END
