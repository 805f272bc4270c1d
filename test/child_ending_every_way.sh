#!/bin/bash
# Runs a pipeline that's started in each of several ways, by a command that ends in each of several
# ways. The tool has to use all that the pipeline prints by itself, and nothing that it prints
# because the tool ended part of it.
. "$(dirname "$0")/helpers.sh"

# A partition is named START-ENDING. The exporter pauses within its third record.
cat > export.sh <<'END'
printf '0 a=1\n1 a=22\n2 a=3'
case $BACKFILL_PARTITION in
  *-finishes | *-closes) sleep 1 ;;
  *) exec sleep 300 ;;
esac
printf '33\n3 a=4444\n'
END

# If its exporter dies, this filter ends the cut record, declares the rest empty and vouches for it.
cat > filter.sh <<'END'
trap '' TERM
name=$BACKFILL_PARTITION
while read -r offset payload || [ -n "$offset" ]; do
  echo "record $name $offset $payload"
  due=$((offset + 1))
  if [ "$due" = 2 ]; then touch "paused-$name"; fi
done
[ "$due" -gt 3 ] || echo "empty $name $due 3"
echo "checkpoint $name 4"
touch "ended-$name"
END

cat > replay.sh <<'END'
name=$BACKFILL_PARTITION
case ${name%-*} in
  background) sh export.sh | sh filter.sh & ;;
  substitution) sh export.sh > >(sh filter.sh) & ;;
  timeout) sh export.sh | timeout 600 sh filter.sh & ;;
  session) sh export.sh | setsid sh filter.sh & ;;
  daemon) setsid -f sh -c 'sh export.sh | sh filter.sh' ;;
  relay) exec > >(cat); sh export.sh | sh filter.sh & ;;
esac
setsid sleep 300 > /dev/null &
until [ -e "paused-$name" ]; do sleep 0.1; done
sleep 0.5
case ${name#*-} in
  closes) exec > /dev/null; until [ -e "ended-$name" ]; do sleep 0.1; done; sleep 1; exit 4 ;;
  fails) exit 137 ;;
  dies) kill -9 $$ ;;
  misbehaves) echo junk ;;
  waits) wait ;;
esac
END

starts='background daemon relay session substitution timeout'
options='--out out --jobs 30 --max-restarts 0'

# Takes the endings, and plans each with each start. Every process of a child inherits a lock on `alive`.
plan_endings() {
  names=$(for start in $starts; do for ending in "$@"; do echo "$start-$ending"; done; done)
  for name in $names; do
    partition "$name" 0 3 'exec 8> alive; flock -s 8; exec bash replay.sh'
  done | write_plan
  rm -rf out paused-* ended-*
}

# Takes the reason for a child that only the tool ends, if there's one of those.
check_endings() {
  for name in $names; do
    case ${name#*-} in
      finishes) count=4 row='complete 0 4/4' ;;
      closes) count=4 row='abandoned 0 4/4 exited with code 4' ;;
      fails) count=1 row='abandoned 0 1/4 exited with code 137' ;;
      dies) count=1 row='abandoned 0 1/4 killed by signal 9' ;;
      misbehaves) count=1 row="abandoned 0 1/4 printed a line that isn't a record or a checkpoint" ;;
      leaves | waits) count=1 row="abandoned 0 1/4 $1" ;;
    esac
    echo "$name $row" >&3
    printf "$name\t%s\t%s\n" 0 a=1 1 a=22 2 a=333 3 a=4444 | head -n $count
  done 3> expected_rows | expect_records out
  expect_rows < expected_rows
  flock -n alive true
}

# None of these waits for a stall.
plan_endings finishes closes fails dies misbehaves
expect_exit 1 backfill $options --stall-timeout 1h
check_endings

plan_endings leaves waits
expect_exit 1 backfill $options --stall-timeout 6s
check_endings stalled

plan_endings leaves waits
start_backfill $options
for name in $names; do wait_until test -e "paused-$name"; done
sleep 2
kill $tool
expect_exit 143 wait $tool
check_endings 'the run was interrupted'
