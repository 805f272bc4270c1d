# What the scripts in this folder share. Each starts in an empty folder, with the tool in $PROGRAM.
#
# A script's name begins with its topic:
#   child_ending  how one child ends, and what becomes of its processes and of what they print
#   run_ending    how a whole run ends early
#   run_again     what a later run makes of the output folder
#   restart       when a partition gets another child
#   stall         when a child has stalled
#   limit         the limits on jobs, lines and open files
#   pipeline      replay commands that are pipelines, including README.md's
#   readme        README.md's example
#   scale         the largest runs
set -eu

# Takes a partition's name, start, end and command, and prints its entry for `write_plan`.
partition() { printf '{"name":"%s","start":%s,"end":%s,"command":"%s"}\n' "$@"; }

# Writes plan.json, with the entries on standard input.
write_plan() { printf '{"partitions":[%s]}\n' "$(paste -s -d ,)" > plan.json; }

# How many seconds `backfill` may take.
time_limit=100

# Runs the tool on plan.json with these options, and keeps its `report` and its `log`.
backfill() { timeout "$time_limit" "$PROGRAM" plan.json "$@" > report 2> log; }

# Does the same in the background, and sets $tool to the tool's own process id.
start_backfill() {
  "$PROGRAM" plan.json "$@" > report 2> log &
  tool=$!
}

# Repeats a command until it succeeds, for about 30 s at most.
wait_until() {
  for _ in $(seq 300); do
    if "$@"; then return; fi
    sleep 0.1
  done
  echo "gave up waiting for: $*" >&2
  return 1
}

# Takes an exit code, and then a command that has to end with it.
expect_exit() {
  expected_code=$1 code=0
  shift
  "$@" || code=$?
  [ "$code" = "$expected_code" ] || { echo "exit code $code, not $expected_code: $*" >&2; return 1; }
}

# The report has to be exactly what's on standard input.
expect_report() { diff - report; }

# The same for a report that's worked out: its rows, with no header and one space between columns.
expect_rows() {
  tail -n +2 report | tr -s ' ' > rows
  diff - rows
}

# Takes an output folder, whose records have to be those on standard input. Each partition's have to
# be in the same order, but partitions may be interleaved in any way.
expect_records() {
  LC_ALL=C sort -s -k1,1 > expected_records
  LC_ALL=C sort -s -k1,1 "$1/records.tsv" | cmp expected_records -
  test "$(wc -c < "$1/records.tsv")" = "$(wc -c < expected_records)"  # sort would end a cut line
}

# For an output that's too large to sort. Takes its folder, its number of records, each partition's
# first offset and the step between offsets. Each payload has to be amount=OFFSET.
expect_amounts() {
  awk -F '\t' -v total="$2" -v first="$3" -v step="$4" '
    $2 != first + step * seen[$1]++ || $3 != "amount=" $2 { print "bad line " NR ": " $0; exit 1 }
    END { if (NR != total) { print NR " lines"; exit 1 } }' "$1/records.tsv"
}

# Copies README.md's fenced blocks to files that are named for their heading and language, such as
# readme/slow-exporters.bash. So what's tested is what a user would copy.
extract_readme() {
  mkdir readme
  awk '
    /^```$/ { file = ""; next }
    file { print > file; next }
    /^#+ / { heading = tolower($0); sub(/^#+ /, "", heading); gsub(/[^a-z]+/, "-", heading) }
    /^```/ { file = "readme/" heading "." substr($0, 4) }' "$(dirname "$0")/../README.md"
}

# Takes one of README.md's pipelines, and prints it with a checkpoint for each record.
with_every_checkpoint() {
  grep -q '% 1000 == 0' "$1"
  sed 's/% 1000 == 0//' "$1"
}
