// These run the real main on a simulated machine. A partition's command is its name.
import exec { Script, ScriptStep }
import tasks
import unix { SignalKind }
import server/scenarios { CommandResult, read_file, run_command, set_disk_fault, write_file }
import ./helpers { next_child, plan_json, records, resumed_from, same_range, written }

with scenarios

// ---- Helpers that run the tool ----

fn with_tool(scene: fn()) { scenarios.run(main, autostart: false, scene) }

// The same, where each child is a call of `replay` in place of a script.
fn with_tool_and_children(replay: fn(Assignment) -> u8, scene: fn()) {
  scenarios.run(main, autostart: false, other_programs: _ => replay(read_assignment()), scene)
}

fn write_plan(partitions: [(Str, Int, Int)]) { write_file("plan.json", plan_json(partitions)) }

type Stop = kill | power_cut

fn run_until(stop: Stop, after: Duration) {
  _ = scenarios.start_command("plan.json --out out")
  scenarios.wait(after)
  match stop {
    :kill => scenarios.kill()
    :power_cut => scenarios.power_loss()
  }
}

// ---- Helpers that script children ----

// The child prints these lines, each with its partition's name after the first word.
fn next_child_prints(name: Str, lines: [Str], code: Int = 0) {
  printed = lines.map(line => {
    (keyword, rest) = line.cut(' ')
    "{keyword} {name} {rest else ""}\n"
  })

  next_child(name, [:stdout(printed.join(""))], code)
}

// Each "ok" is a child that delivers the next two records, and each "no" one that prints nothing.
fn next_children_step(name: Str, end: Int, steps: Str) {
  var from = 0
  for step in steps.words() {
    if step == "no" {
      next_child(name, [], code: 4)
      continue
    }

    lines = ["record {from} x", "record {from + 1} x", "checkpoint {from + 2}"]
    next_child_prints(name, lines, code: if from + 1 == end { 0 } else { 3 })
    from += 2
  }
}

// Each child prints the records from 0 to one of `lasts`. Only the one that reaches 9 exits with 0.
fn next_children_begin_again(name: Str, lasts: [Int]) {
  for last in lasts {
    next_child(name, [records(name, 0, last)], code: Int(last != 9))
  }
}

// ---- Replay commands that do as the tool tells them ----

// What the tool tells a child.
data Assignment { name: Text, from: Int, end: Int }

fn read_assignment() -> Assignment {
  name = Env.get("BACKFILL_PARTITION") else panic("a child is told its partition")
  from = Env.get("BACKFILL_FROM")?.to_int() else panic("a child is told where to begin")
  end = Env.get("BACKFILL_END")?.to_int() else panic("a child is told where to end")
  Assignment { name: "{name}", from, end }
}

// Stands in for a replay command that sends nothing before BACKFILL_FROM. It's slow enough that
// checkpoints are saved partway through, both level with the records and behind them.
fn replay_from_checkpoint(assignment: Assignment) -> u8 {
  Assignment { name, from, end } = assignment
  for offset in from..=end {
    if offset % 2 == 0 { Console.print("checkpoint {name} {offset}") }
    _ = tasks.sleep(700ms)
    Console.print("record {name} {offset} v{offset}")
  }

  0
}

// Like `replay_from_checkpoint`, but only 11 and 14 have records.
fn replay_with_holes(assignment: Assignment) -> u8 {
  Assignment { name, from, end } = assignment
  for offset in from..=end {
    if offset % 3 == 1 { Console.print("checkpoint {name} {offset}") }
    _ = tasks.sleep(500ms)
    Console.print(
      if offset is 11 | 14 {
        "record {name} {offset} v{offset}"
      } else {
        "empty {name} {offset} {offset}"
      }
    )
  }

  0
}

// Prints a checkpoint at every hundredth offset, and dies after 105 records.
fn replay_flakily(assignment: Assignment) -> u8 {
  Assignment { name, from, end } = assignment
  if name == "dead" { return 3 }
  for offset in from..=end {
    if offset == from + 105 { return 1 }
    if offset % 100 == 0 { Console.print("checkpoint {name} {offset}") }
    Console.print("record {name} {offset} amount={offset}")
  }

  0
}

// ---- Helpers that check a run ----

fn refused(message: Str) -> CommandResult {
  CommandResult { exit_code: 2, stderr: "backfill: {message}\n" }
}

// What's logged for a record that is dropped.
fn unvouched(name: Str, offset: Int) -> Text {
  "\"dropped a record that wasn't vouched for\",\"partition\":\"{name}\",\"offset\":{offset}}"
}

fn lines_of(name: Str) -> List<Text> {
  text = read_file("out/records.tsv") else ""
  text.lines().filter(line => line.starts_with(name)).map(line => copy line)
}

// Each partition has just the records from 10 to `end`.
fn expect_whole_output(names: [Str], end: Int) {
  for name in names {
    expect lines_of(name) == List.filled_by(end - 9, at => "{name}\t{10 + at}\tv{10 + at}")
  }

  expect read_file("out/records.tsv")?.size == names.size * (end - 9) * "a\t10\tv10\n".size
}

// For the partitions a and b, when their children are `replay_with_holes`.
fn expect_rerun_to_finish() {
  result = run_command("plan.json --out out --max-restarts 0")
  expect result.exit_code == 0 and result.stdout == """
    PARTITION  STATUS    RESTARTS  RECORDS  EMPTY  REASON
    a          complete         0      2/2      5
    b          complete         0      2/2      5

    """
  scenarios.power_loss()
  expect lines_of("").sorted() == ["a\t11\tv11", "a\t14\tv14", "b\t11\tv11", "b\t14\tv14"]
  expect run_command("plan.json --out out").stdout == result.stdout
}

// ---- The plan, the options and the report ----

test "each partition is reported as complete, retried or abandoned" {
  with_tool(() => {
    write_plan(same_range(["a", "b", "c"], 10, 12))
    next_child("a", [records("a", 10, 12)])
    next_child("b", [records("b", 10, 12)], code: 1)
    next_child("b", [records("b", 10, 12)])
    for _ in 0..2 { next_child("c", [records("c", 10, 11)], code: 5) }

    result = run_command("plan.json --out out --jobs 1 --max-restarts 1 --restart-delay 0s")
    expect result.exit_code == 1
    expect result.stdout == """
      PARTITION  STATUS     RESTARTS  RECORDS  REASON
      a          complete          0      3/3
      b          retried           1      3/3
      c          abandoned         1      1/3  exited with code 5

      """
    expect result.stderr.contains(`"msg":"dropped a duplicate","partition":"b","offset":11}`)
    expect read_file("out/records.tsv")
      == written("a", 10, 12) + written("b", 10, 12) + written("c", 10, 10)
  })
}

test "an empty plan has an empty report" {
  with_tool(() => {
    write_plan([])
    expect run_command("plan.json --out out")
      == CommandResult { stdout: "PARTITION  STATUS  RESTARTS  RECORDS  REASON\n" }
  })
}

test "a bad plan or option starts nothing" {
  with_tool(() => {
    expect run_command("plan.json --out out") == refused(`"plan.json": no such file or folder`)
    write_plan(same_range(["a", "a"], 10, 12))
    expect run_command("plan.json --out out")
      == refused(`plan.json: the partition a is listed twice`)
    write_plan([("a", 10, 9)])
    expect run_command("plan.json --out out")
      == refused(`plan.json: "partitions[0]": its start is after its end`)
    write_plan([("a", 10, 12)])
    for option in ["--jobs 0", "--max-restarts -1", "--restart-delay -1s", "--stall-timeout 0s"] {
      expect run_command("plan.json --out out {option}").exit_code == 2
    }

    result = run_command("plan.json --out out --max-line-bytes {each(0, -1)}")
    expect result.exit_code == 2 and result.stdout == ""
    expect result.stderr.contains("max-line-bytes")

    expect Exec.calls.is_empty() and read_file("out/records.tsv") is none
  })
}

test "the options and their defaults set the limit on children, the restarts and the waits" {
  // Five partitions stall at each try.
  (options, at_once, children, seconds) = each(
    ("--jobs 5", 5, 20, 4 * 60 + 3),
    ("--jobs 5 --max-restarts 1 --restart-delay 7s --stall-timeout 10s", 5, 10, 2 * 10 + 7),
    ("--max-restarts 0", 4, 5, 2 * 60),
  )
  with_tool(() => {
    write_plan(same_range(["a", "b", "c", "d", "e"], 10, 12))
    Exec.register("sh", Script { steps: [:sleep(1h)] })
    began = Clock.monotonic()
    process = scenarios.start_command("plan.json --out out {options}")
    scenarios.wait(1s)
    expect Exec.calls.size == at_once
    expect process.wait_for_exit(1h) == 1
    expect (Exec.calls.size, (Clock.monotonic() - began).seconds()) == (children, seconds)
  })
}

test "jobs are lowered only if the children that could run don't fit" {
  expect fit_jobs(400, unfinished: 150, room: 150) == 400
  expect fit_jobs(150, unfinished: 600, room: 150) == 150
  expect fit_jobs(4, unfinished: 0, room: 0) == 4
  expect fit_jobs(4, unfinished: 1, room: 0) fails Fatal { exit: :cannot_start, .. }
  expect fit_jobs(400, unfinished: 151, room: 150) == 150
}

// ---- A record is written only once its child vouches for it ----

// The exporter dies within `1 amount=1234`, and the filter after it ends the line and exits with 0.
test "a record that's cut inside a pipeline is replaced by the whole one, in this run or the next" {
  is_same_run = each(true, false)
  with_tool(() => {
    write_plan([("a", 0, 2)])
    next_child("a", [:stdout("record a 0 amount=5\nrecord a 1 amount=12\n")])
    next_child("a", [:stdout("record a 0 amount=5\nrecord a 1 amount=1234\nrecord a 2 amount=7\n")])
    if is_same_run {
      result = run_command("plan.json --out out --restart-delay 0s")
      expect result.exit_code == 0 and result.stdout == """
        PARTITION  STATUS   RESTARTS  RECORDS  REASON
        a          retried         1      3/3

        """
    } else {
      first = run_command("plan.json --out out --max-restarts 0")
      expect first.exit_code == 1 and first.stdout == """
        PARTITION  STATUS     RESTARTS  RECORDS  REASON
        a          abandoned         0      1/3  exited without emitting its end offset

        """
      second = run_command("plan.json --out out --max-restarts 0")
      expect second.exit_code == 0 and second.stdout == """
        PARTITION  STATUS    RESTARTS  RECORDS  REASON
        a          complete         0      3/3

        """
    }

    expect read_file("out/records.tsv") == "a\t0\tamount=5\na\t1\tamount=1234\na\t2\tamount=7\n"
  })
}

test "a later record or the very next checkpoint vouches for a record, and no other line does" {
  with_tool(() => {
    children: List<(Str, Str, Int)> = [
      ("next", "checkpoint next 12\n", 3),
      ("same", "checkpoint same 11\n", 3),
      ("ahead", "checkpoint ahead 13\n", 3),
      ("repeat", "record repeat 10 x\n", 3),
      ("gap", "record gap 13 x\n", 0),
      ("noise", "export failed\n", 0),
      ("torn", "record torn 12 x", 3),
    ]
    write_plan(children.map(child => (child.0, 10, 14)))
    for (name, last_line, code) in children {
      next_child(name, [records(name, 10, 11), :stdout(last_line)], code)
    }

    result = run_command("plan.json --out out --max-restarts 0")
    expect result.exit_code == 1 and result.stdout == """
      PARTITION  STATUS     RESTARTS  RECORDS  REASON
      next       abandoned         0      2/5  exited with code 3
      same       abandoned         0      1/5  exited with code 3
      ahead      abandoned         0      1/5  exited with code 3
      repeat     abandoned         0      2/5  exited with code 3
      gap        abandoned         0      2/5  emitted offset 13 before 12
      noise      abandoned         0      1/5  printed a line that isn't a record or a checkpoint
      torn       abandoned         0      1/5  exited with code 3

      """
  })
}

test "a clean exit or a checkpoint past the end vouches for the end record" {
  with_tool(() => {
    write_plan(same_range(["clean", "crash", "marked"], 10, 11))
    next_child("clean", [records("clean", 10, 11)])
    next_child("crash", [records("crash", 10, 11)], code: 3)
    next_child("marked", [records("marked", 10, 11), :stdout("checkpoint marked 12\n")], code: 3)
    result = run_command("plan.json --out out --max-restarts 0")
    expect result.exit_code == 1 and result.stdout == """
      PARTITION  STATUS     RESTARTS  RECORDS  REASON
      clean      complete          0      2/2
      crash      abandoned         0      1/2  exited with code 3
      marked     abandoned         0      2/2  exited with code 3

      """
  })
}

test "a child that's stopped by a stall or a signal leaves its last record for the next run" {
  is_signaled = each(false, true)
  with_tool(() => {
    write_plan([("a", 10, 12)])
    next_child("a", [records("a", 10, 10), :stdout("record a 11 cut\n"), :sleep(30s)])
    process = scenarios.start_command("plan.json --out out --max-restarts 0 --stall-timeout 2s")
    scenarios.wait(1500ms)
    if is_signaled { process.signal(:term) }
    expect process.wait_for_exit(5s) == if is_signaled { 143 } else { 1 }
    reason = if is_signaled { "the run was interrupted" } else { "stalled" }
    expect process.stdout() == """
      PARTITION  STATUS     RESTARTS  RECORDS  REASON
      a          abandoned         0      1/3  {reason}

      """
    expect process.stderr().count(unvouched("a", 11)) == 1 and lines_of("a") == ["a\t10\tv10"]

    next_child("a", [records("a", 10, 12)])
    expect run_command("plan.json --out out").exit_code == 0
    expect lines_of("a") == ["a\t10\tv10", "a\t11\tv11", "a\t12\tv12"]
  })
}

// ---- No part of a line past the limit is used ----

test "a child that prints a line past the limit is restarted, and none of that line is written" {
  with_tool(() => {
    write_plan([("a", 0, 2)])
    next_child("a", [:stdout("record a 0 amount=5\nrecord a 1 amount=1\nrecord a 2 amount=999\n")])
    next_child("a", [:stdout("record a 0 amount=5\nrecord a 1 amount=12\nrecord a 2 amount=77\n")])
    result = run_command("plan.json --out out --max-line-bytes 20 --restart-delay 0s")
    expect result.exit_code == 0 and result.stdout == """
      PARTITION  STATUS   RESTARTS  RECORDS  REASON
      a          retried         1      3/3

      """
    expect result.stderr.count(`"stopping the child at a long line","partition":"a","limit":20}`)
      == 1
    expect read_file("out/records.tsv") == "a\t0\tamount=5\na\t1\tamount=12\na\t2\tamount=77\n"
  })
}

test "the limit counts the bytes of each line of standard output, and a first reason is kept" {
  with_tool(() => {
    many = List.filled_by(5000, at => "record many {at + 1}\n").join("")
    vouch = ["0 x", "1 x", "2 xxxxxx", "2 x", "3 x"].map(rest => "record vouch {rest}\n").join("")
    children: List<(Str, Int, Int, List<ScriptStep>)> = [
      ("vouch", 0, 4, [:stdout(vouch)]),
      ("bytes", 0, 0, [:stdout("record bytes 0 ééé\n")]),
      ("first", 0, 0, [:stdout("junk\n{"x".repeat(30)}\n")]),
      ("noise", 0, 0, [:stdout("{"x".repeat(21)}\n")]),
      ("tail", 0, 0, [:stdout("record tail 0 x\n{"x".repeat(21)}")]),
      ("short", 0, 0, [:stdout("record short 0 x\n{"x".repeat(20)}")]),
      ("pieces", 0, 0, [:stdout("record pieces 0 xxx"), :sleep(200ms), :stdout("xx\n")]),
      ("errors", 0, 0, [:stderr("{"x".repeat(40)}\n"), :stdout("record errors 0 x\n")]),
      ("many", 1, 5000, [:stdout(many)]),
    ]
    write_plan(children.map(child => (child.0, child.1, child.2)))
    for (name, _, _, steps) in children { next_child(name, steps) }

    result = run_command("plan.json --out out --max-restarts 0 --max-line-bytes 20")
    expect result.exit_code == 1 and result.stdout == """
      PARTITION  STATUS     RESTARTS    RECORDS  REASON
      vouch      abandoned         0        1/5  printed a line longer than 20 bytes
      bytes      abandoned         0        0/1  printed a line longer than 20 bytes
      first      abandoned         0        0/1  printed a line that isn't a record or a checkpoint
      noise      abandoned         0        0/1  printed a line longer than 20 bytes
      tail       abandoned         0        0/1  printed a line longer than 20 bytes
      short      complete          0        1/1
      pieces     abandoned         0        0/1  printed a line longer than 20 bytes
      errors     complete          0        1/1
      many       complete          0  5000/5000

      """
  })
}

// ---- An offset is counted as empty only once its child vouches for that ----

test "partitions with holes complete, and the report counts the holes of any run" {
  with_tool(() => {
    largest = 9_223_372_036_854_775_806
    write_plan([("holes", 0, 9), ("dense", 0, 1), ("none", 0, largest), ("wide", 10, 19)])
    next_child_prints("holes", [
      "empty 0 1", "record 2 b", "record 3 c", "empty 4 6", "record 7 d", "empty 8 9",
    ])
    next_child_prints("dense", ["record 0 x", "record 1 y"])
    next_child_prints("none", ["empty 0 {largest}"])
    next_child_prints("wide", [
      "empty 0 11", "record 12 w", "empty 12 14", "empty 13 99", "empty 200 300",
    ])
    result = run_command("plan.json --out out --max-restarts 0")
    expect result.exit_code == 0 and result.stdout == """
      PARTITION  STATUS    RESTARTS  RECORDS                EMPTY  REASON
      holes      complete         0      3/3                    7
      dense      complete         0      2/2                    0
      none       complete         0      0/0  9223372036854775807
      wide       complete         0      1/1                    9

      """

    write_plan([("holes", 0, 9), ("dense", 0, 1)])
    expect run_command("plan.json --out out").stdout == """
      PARTITION  STATUS    RESTARTS  RECORDS  EMPTY  REASON
      holes      complete         0      3/3      7
      dense      complete         0      2/2      0

      """

    write_plan([("dense", 0, 1)])
    expect run_command("plan.json --out out").stdout == """
      PARTITION  STATUS    RESTARTS  RECORDS  REASON
      dense      complete         0      2/2

      """
    expect lines_of("").sorted()
      == ["dense\t0\tx", "dense\t1\ty", "holes\t2\tb", "holes\t3\tc", "holes\t7\td", "wide\t12\tw"]
  })
}

test "empty offsets count only once they're vouched for, and put off a stall as records do" {
  with_tool(() => {
    names = ["tail", "next", "after", "inside", "ahead", "short", "slow", "stuck"]
    write_plan(names.map(name => (name, 0, if name == "slow" { 6 } else { 9 })))
    next_child_prints("tail", ["record 0 x", "record 1 x", "empty 2 9"], code: 3)
    next_child_prints("next", ["record 0 x", "empty 1 4", "record 5 x"], code: 3)
    next_child_prints("after", ["record 0 x", "empty 1 2", "empty 3 4", "checkpoint 5"], code: 3)
    next_child_prints("inside", ["record 0 x", "empty 1 4", "checkpoint 3"], code: 3)
    next_child_prints("ahead", ["record 0 x", "empty 1 4", "checkpoint 6"], code: 3)
    next_child_prints("short", ["record 0 x", "empty 1 8"])
    var slow = List<ScriptStep>(), stuck = List<ScriptStep>()
    for offset in 0..=6 {
      slow.extend([:sleep(500ms), :stdout("empty slow {offset} {offset}\n")])
    }

    for _ in 0..50 { stuck.extend([:stdout("empty stuck 0 3\n"), :sleep(200ms)]) }
    next_child("slow", slow)
    next_child("stuck", stuck)

    result = run_command("plan.json --out out --max-restarts 0 --stall-timeout 2s --jobs 8")
    expect result.exit_code == 1 and result.stdout == """
      PARTITION  STATUS     RESTARTS  RECORDS  EMPTY  REASON
      tail       abandoned         0     1/10      0  exited with code 3
      next       abandoned         0      1/6      4  exited with code 3
      after      abandoned         0      1/6      4  exited with code 3
      inside     abandoned         0      1/8      2  exited with code 3
      ahead      abandoned         0     0/10      0  exited with code 3
      short      abandoned         0     0/10      0  exited without emitting its end offset
      slow       complete          0      0/0      7
      stuck      abandoned         0     0/10      0  stalled

      """
  })
}

test "a bad empty line, or a record that contradicts one, fails the child" {
  with_tool(() => {
    write_plan(same_range(["gap", "back", "extra", "other", "clash"], 0, 9))
    next_child_prints("gap", ["record 0 x", "record 1 x", "empty 3 9"])
    next_child_prints("back", ["empty 0 4", "empty 5 4", "empty 5 9"])
    next_child_prints("extra", ["empty 0 9 x"])
    next_child("other", [:stdout("empty gap 0 9\n")])
    next_child_prints("clash", ["record 0 x", "empty 1 3", "record 3 x", "empty 4 9"])
    result = run_command("plan.json --out out --max-restarts 0")
    expect result.exit_code == 1 and result.stdout == """
      PARTITION  STATUS     RESTARTS  RECORDS  REASON
      gap        abandoned         0     1/10  emitted offset 3 before 2
      back       abandoned         0     0/10  printed a line that isn't a record or a checkpoint
      extra      abandoned         0     0/10  printed a line that isn't a record or a checkpoint
      other      abandoned         0     0/10  printed a line for another partition
      clash      abandoned         0     0/10  emitted offset 3, which was declared empty

      """
  })
}

test "a later child may send records at dropped holes, and can't take back what's written" {
  with_tool(() => {
    write_plan([("cut", 0, 5), ("from", 0, 7)])
    next_child_prints(
      "cut",
      ["record 0 amount=5", "record 1 amount=6", "record 2 amount=12", "empty 3 5"],
      code: 3,
    )
    next_child_prints("cut", [
      "empty 0 1",
      "record 2 amount=1234",
      "empty 3 3",
      "record 4 amount=7",
      "record 5 amount=8",
    ])
    next_child_prints("from", ["record 0 x", "empty 1 6", "checkpoint 4"], code: 3)
    next_child_prints("from", ["empty 4 5", "record 6 y", "empty 7 7"])
    result = run_command("plan.json --out out --restart-delay 0s")
    expect result.exit_code == 0 and result.stdout == """
      PARTITION  STATUS   RESTARTS  RECORDS  EMPTY  REASON
      cut        retried         1      5/5      1
      from       retried         1      2/2      6

      """
    expect result.stderr.contains(`"msg":"restarting","partition":"from","from":4,`)
    expect lines_of("from") == ["from\t0\tx", "from\t6\ty"]
      and lines_of("cut") == [
        "cut\t0\tamount=5",
        "cut\t1\tamount=6",
        "cut\t2\tamount=1234",
        "cut\t4\tamount=7",
        "cut\t5\tamount=8",
      ]
  })
}

// ---- Headway starts the count of restarts again ----

test "a flaky replay finishes, while one that delivers nothing is abandoned after 3 restarts" {
  with_tool_and_children(replay_flakily, () => {
    write_plan([("flaky", 0, 999), ("dead", 0, 4)])
    result = run_command("plan.json --out out --restart-delay 0s")
    expect result.exit_code == 1 and result.stdout == """
      PARTITION  STATUS     RESTARTS    RECORDS  REASON
      flaky      retried           9  1000/1000
      dead       abandoned         3        0/5  exited with code 3

      """
    expect result.stderr.contains(`"restarting","partition":"flaky","from":900,"restarts":9}`)
    expect lines_of("") == List.filled_by(1000, at => "flaky\t{at}\tamount={at}")
  })
}

test "with no restarts allowed, headway earns none" {
  with_tool_and_children(replay_flakily, () => {
    write_plan([("flaky", 0, 999)])
    result = run_command("plan.json --out out --restart-delay 0s --max-restarts 0")
    expect result.exit_code == 1 and result.stdout == """
      PARTITION  STATUS     RESTARTS   RECORDS  REASON
      flaky      abandoned         0  104/1000  exited with code 1

      """
  })
}

test "each partition has its own count of restarts in a row, which begins at 0 in each run" {
  with_tool(() => {
    write_plan([("first", 0, 5), ("third", 0, 3), ("fourth", 0, 5), ("fifth", 0, 1)])
    next_children_step("first", 5, "ok no no no no ok no no ok")
    next_children_step("third", 3, "no no ok no no no ok")
    next_children_step("fourth", 5, "no no no ok no no ok no no ok")
    next_children_step("fifth", 1, "no no no no ok")
    first = run_command("plan.json --out out --restart-delay 0s --jobs {each(1, 4)}")
    expect first.exit_code == 1 and first.stdout == """
      PARTITION  STATUS     RESTARTS  RECORDS  REASON
      first      abandoned         3      2/6  exited with code 4
      third      abandoned         5      2/4  exited with code 4
      fourth     retried           9      6/6
      fifth      abandoned         3      0/2  exited with code 4

      """

    second = run_command("plan.json --out out --restart-delay 0s")
    expect second.exit_code == 0 and second.stdout == """
      PARTITION  STATUS    RESTARTS  RECORDS  REASON
      first      retried          4      6/6
      third      complete         0      4/4
      fourth     complete         0      6/6
      fifth      complete         0      2/2

      """
  })
}

test "headway counts however the child fails, and needs no checkpoint" {
  with_tool(() => {
    ways: List<(Str, ScriptStep, Int)> = [
      ("crash", :sleep(0s), 3),
      ("stalls", :sleep(30s), 0),
      ("junk", :stdout("junk\n"), 0),
      ("early", :sleep(0s), 0),
    ]
    write_plan(ways.map(way => (way.0, 10, 13)) + [("again", 0, 9)])
    for (name, last_step, code) in ways {
      for from in 10..13 {
        checkpoint = ScriptStep.stdout("checkpoint {name} {from + 1}\n")
        next_child(name, [records(name, from, from), checkpoint, last_step], code)
      }

      next_child(name, [records(name, 13, 13)])
    }

    next_children_begin_again("again", [1, 3, 5, 7, 9])
    result =
      run_command("plan.json --out out --restart-delay 0s --max-restarts 1 --stall-timeout 1s")
    expect result.exit_code == 0 and result.stdout == """
      PARTITION  STATUS   RESTARTS  RECORDS  REASON
      crash      retried         3      4/4
      stalls     retried         3      4/4
      junk       retried         3      4/4
      early      retried         3      4/4
      again      retried         4    10/10

      """
  })
}

test "headway takes a checkpoint that's used or a record past the start, before any bad line" {
  with_tool(() => {
    write_plan([("holes", 0, 59), ("tail", 5, 9), ("one", 5, 9), ("after", 5, 9)])
    for from in 0..60 by 10 {
      lines = ["empty {from} {from + 9}", "checkpoint {from + 10}"]
      next_child_prints("holes", lines, code: Int(from != 50))
    }

    // After a child that prints nothing, headway would earn another restart.
    for name in ["tail", "one", "after"] {
      if each(false, true) { next_child(name, [], code: 3) }
    }

    for _ in 0..4 {
      next_child_prints("tail", ["empty 5 9"], code: 3)
      next_child_prints("one", ["checkpoint 5", "record 5 x"], code: 3)
      next_child("after", [:stdout("junk\n"), records("after", 5, 6)])
    }

    result = run_command("plan.json --out out --restart-delay 0s --max-restarts 2")
    expect result.exit_code == 1 and result.stdout == """
      PARTITION  STATUS     RESTARTS  RECORDS  EMPTY  REASON
      holes      retried           5      0/0     60
      tail       abandoned         2      0/5      0  exited with code 3
      one        abandoned         2      0/5      0  exited with code 3
      after      abandoned         2      0/5      0  printed a line that isn't a record or a checkpoint

      """
  })
}

test "a rising checkpoint that's ignored, or a growing hole that isn't vouched for, isn't headway" {
  with_tool(() => {
    write_plan([
      ("ahead", 0, 99),
      ("unvouched", 0, 99),
      ("both", 0, 99),
      ("further", 0, 9),
      ("moves", 0, 9),
    ])
    for child in 1..=110 {
      next_child_prints("ahead", ["checkpoint {child}"], code: 1)
      next_child_prints("unvouched", ["record 0 x", "record 1 x", "empty 2 {child + 1}"], code: 1)
      next_child_prints("both", ["record 0 x", "record 1 x", "checkpoint {child + 10}"], code: 1)
      further = records("further", 0, child)
      next_child("further", [:stdout("checkpoint further 9\n"), further], code: Int(child != 9))
      moves = ["empty {child - 1} {child - 1}", "checkpoint {child}"]
      next_child_prints("moves", moves, code: Int(child != 10))
    }

    result = run_command("plan.json --out out --restart-delay 0s")
    expect result.exit_code == 1 and result.stdout == """
      PARTITION  STATUS     RESTARTS  RECORDS  EMPTY  REASON
      ahead      abandoned         3    0/100      0  exited with code 1
      unvouched  abandoned         3    1/100      0  exited with code 1
      both       abandoned         3    1/100      0  exited with code 1
      further    retried           8    10/10      0
      moves      retried           9      0/0     10

      """
  })
}

test "it doesn't matter to headway how far an earlier run got" {
  with_tool(() => {
    write_plan([("a", 0, 9)])
    next_children_begin_again("a", [8, 1, 3, 5, 7, 9])
    expect run_command("plan.json --out out --max-restarts 0").exit_code == 1
    expect run_command("plan.json --out out --max-restarts 1").stdout == """
      PARTITION  STATUS   RESTARTS  RECORDS  REASON
      a          retried         4    10/10

      """
  })
}

// ---- A run that ends early stops its children, and claims no success ----

test "a signal stops the children, and still gets a report and checkpoints" {
  (signal, exit_code) = each((SignalKind.term, 143), (SignalKind.int, 130), (SignalKind.hup, 129))
  with_tool(() => {
    write_plan(same_range(["a", "b", "c"], 10, 12))
    next_child("a", [records("a", 10, 12)])
    next_child("b", [records("b", 10, 11), :stdout("checkpoint b 12\n"), :sleep(1h)])
    process = scenarios.start_command("plan.json --out out --jobs 1")
    scenarios.wait(500ms)
    process.signal(signal)
    expect process.wait_for_exit(1s) == exit_code and Exec.signals.has(:term)
    expect process.stdout() == """
      PARTITION  STATUS     RESTARTS  RECORDS  REASON
      a          complete          0      3/3
      b          abandoned         0      2/3  the run was interrupted
      c          abandoned         0      0/3  the run was interrupted

      """

    next_child("b", [records("b", 12, 12)])
    next_child("c", [records("c", 10, 12)])
    expect run_command("plan.json --out out").exit_code == 0
    expect lines_of("b") == ["b\t10\tv10", "b\t11\tv11", "b\t12\tv12"]
  })
}

// In this test, `b` has a record to append after 5 s, and `c` has a checkpoint to save after 7 s.
test "however a run ends early, each child gets SIGTERM, and SIGKILL 2 s later" {
  (signals, fills_at, ends_at, exit_code): (List<SignalKind>, Duration?, Duration, Int) = each(
    ([], 4s, 5s, 3),
    ([], 6500ms, 8s, 3),
    ([:term], none, 3s, 143),
    ([:int], none, 3s, 130),
    ([:hup], none, 3s, 129),
    ([:quit], none, 3s, 131),
    ([:xcpu], none, 3s, 152),
    ([:int, :int], none, 3s, 130),
    ([:term], 2s, 3s, 143),
  )
  with_tool(() => {
    write_plan(same_range(["a", "b", "c"], 10, 12))
    children: List<(Str, List<ScriptStep>)> = [
      ("a", []),
      ("b", [:sleep(5s), records("b", 10, 11)]),
      ("c", [:sleep(7s), :stdout("checkpoint c 10\n")]),
    ]
    for (name, steps) in children {
      Exec.register("sh", Script { steps: steps + [:sleep(1h)], ignores_signals: true }, [name])
    }

    ending = Clock.monotonic() + ends_at
    process = scenarios.start_command("plan.json --out out")
    if fills_at is some(time) {
      scenarios.wait(time)
      set_disk_fault(:full)
    }

    scenarios.wait(ending - Clock.monotonic())
    for signal in signals {
      process.signal(signal)
      scenarios.wait(500ms)
    }

    scenarios.wait(ending + 1900ms - Clock.monotonic())
    expect Exec.signals.count(it => it is :term) == 3 and not Exec.signals.has(:kill)
    expect process.wait_for_exit(500ms) == exit_code and Exec.signals.count(it => it is :kill) == 3
    expect (process.stdout() == "") == (fills_at is not none)
  })
}

test "records that are read as a signal arrives are written, and counted just once" {
  signaled_at = 1ms * each(995..=1005)
  with_tool(() => {
    write_plan([("a", 10, 12)])
    next_child("a", [:sleep(1s), records("a", 10, 11), :sleep(1h)])
    process = scenarios.start_command("plan.json --out out")
    scenarios.wait(signaled_at)
    process.signal(:term)
    expect process.wait_for_exit(5s) == 143
    expect process.stdout().contains(" {lines_of("a").size}/3 ")

    next_child("a", [records("a", 10, 12)])
    expect run_command("plan.json --out out").exit_code == 0
    expect_whole_output(["a"], end: 12)
  })
}

test "a disk that fills up ends the run, and nothing is reported as complete" {
  with_tool(() => {
    write_plan([("a", 10, 12)])
    next_child("a", [:sleep(5s), records("a", 10, 12)])
    process = scenarios.start_command("plan.json --out out")
    scenarios.wait(1s)
    set_disk_fault(:full)
    expect process.wait_for_exit(1m) == 3
    expect process.stdout() == "" and process.stderr().contains("the output is incomplete")
    expect process.stderr().count(unvouched("a", 12)) == 1
  })
}

test "a report that nobody can read isn't a success" {
  with_tool(() => {
    write_plan([("a", 10, 12)])
    next_child("a", [:sleep(1s), records("a", 10, 12)])
    process = scenarios.start_command("plan.json --out out", has_piped_output: true)
    process.close_output()
    expect process.wait_for_exit(1m) == 3 and process.stderr().contains("the report was lost")
  })
}

// ---- Another run repeats nothing and skips nothing ----

test "another run takes up what was abandoned, and repeats nothing" {
  with_tool(() => {
    write_plan(same_range(["a", "b"], 10, 12))
    next_child("a", [records("a", 10, 12)])
    next_child("b", [records("b", 10, 11), :stdout("checkpoint b 11\n")], code: 1)
    expect run_command("plan.json --out out --jobs 1 --max-restarts 0").exit_code == 1

    // A partition is remembered through a run whose plan leaves it out.
    write_plan([("b", 10, 12)])
    next_child("b", [records("b", 11, 12)])
    expect run_command("plan.json --out out").exit_code == 0
    expect resumed_from("b") == ["10", "11"]

    write_plan(same_range(["a", "b"], 10, 12))
    expect run_command("plan.json --out out").exit_code == 0 and Exec.calls.size == 3
    expect read_file("out/records.tsv") == written("a", 10, 12) + written("b", 10, 12)

    write_plan([("a", 10, 13)])
    expect run_command("plan.json --out out")
      == refused("can't use out: an earlier run replayed a there as offsets 10 to 12")
  })
}

test "another run carries on from the holes, and refuses a record in one" {
  with_tool(() => {
    write_plan([("a", 0, 5), ("b", 0, 5)])
    next_child_prints("a", ["record 0 x", "empty 1 2", "record 3 x", "record 4 x"], code: 3)
    next_child_prints("b", ["record 0 x", "empty 1 2", "record 4 x"])
    first = run_command("plan.json --out out --max-restarts 0")
    expect first.exit_code == 1 and first.stdout == """
      PARTITION  STATUS     RESTARTS  RECORDS  EMPTY  REASON
      a          abandoned         0      2/4      2  exited with code 3
      b          abandoned         0      1/4      2  emitted offset 4 before 3

      """

    next_child("a", [records("a", 0, 5)])
    next_child_prints("b", ["record 0 x", "empty 1 2", "record 3 x", "record 4 x", "empty 5 5"])
    second = run_command("plan.json --out out --max-restarts 0")
    expect second.exit_code == 1 and second.stdout == """
      PARTITION  STATUS     RESTARTS  RECORDS  EMPTY  REASON
      a          abandoned         0      2/4      2  emitted offset 1, which was declared empty
      b          complete          0      3/3      3

      """
  })
}

test "a run doesn't cut finished records off a file that was edited since the last one" {
  with_tool(() => {
    write_plan([("a", 10, 12)])
    next_child("a", [records("a", 10, 12)])
    expect run_command("plan.json --out out").exit_code == 0

    edited = each(
      "partition\toffset\tpayload\na\t10\tv10\na\t11\tv11\na\t12\tv12\n",
      "a\t10\tcorrected\na\t11\tv11\na\t12\tv12\n",
    )
    write_file("out/records.tsv", edited)
    expect run_command("plan.json --out out")
      == refused("can't use out: its records.tsv has changed since checkpoints.json was saved")
    expect read_file("out/records.tsv") == edited
  })
}

test "of two runs at once on one folder, the second is refused" {
  with_tool(() => {
    write_plan([("a", 10, 12)])
    next_child("a", [records("a", 10, 10), :sleep(5s), records("a", 11, 12)])
    first = scenarios.start_command("plan.json --out out")
    scenarios.wait(500ms)
    expect run_command("plan.json --out out") == refused("can't use out: another run is using it")
    expect first.wait_for_exit(1m) == 0
    expect read_file("out/records.tsv") == written("a", 10, 12)
  })
}

test "whatever fails, another run leaves each record in the output once" {
  with_tool(() => {
    names = ["a", "b"]
    write_plan(same_range(names, 10, 12))
    for name in names {
      steps: List<ScriptStep> = [
        records(name, 10, 11),
        :stdout("checkpoint {name} 11\n"),
        :sleep(2s),
        records(name, 12, 12),
      ]
      Exec.register("sh", Script { steps }, [name])
    }

    simulate(() => { _ = run_command("plan.json --out out") })
    expect run_command("plan.json --out out").exit_code == 0
    scenarios.power_loss()
    expect_whole_output(names, end: 12)
  })
}

// The second run gets no restarts, so it can't make up for a resume that's too late.
test "whatever fails, another run resumes early enough for children that send only what's asked" {
  with_tool_and_children(replay_from_checkpoint, () => {
    write_plan(same_range(["a", "b"], 10, 14))
    first = simulate(() => run_command("plan.json --out out"))
    if first.exit_code == 0 { expect_whole_output(["a", "b"], end: 14) }

    expect run_command("plan.json --out out --max-restarts 0").exit_code == 0
    scenarios.power_loss()
    expect_whole_output(["a", "b"], end: 14)
  })
}

test "whatever fails, another run leaves each offset written once or counted as empty" {
  with_tool_and_children(replay_with_holes, () => {
    write_plan(same_range(["a", "b"], 10, 16))
    simulate(() => { _ = run_command("plan.json --out out") })
    expect_rerun_to_finish()
  })
}

test "after a kill or a power cut at any time, each child resumes at its saved checkpoint" {
  (stop, after) = (each(Stop.all), 250ms * each(1..=13))
  with_tool_and_children(replay_from_checkpoint, () => {
    write_plan([("a", 10, 14)])
    run_until(stop, after)
    expect run_command("plan.json --out out --max-restarts 0").exit_code == 0
    expect_whole_output(["a"], end: 14)

    // The checkpoint at 12 comes after 1.4 s, and the save that has it about a second later.
    from = if after < 2400ms { "10" } else { "12" }
    expect resumed_from("a") == ["10", from]
  })
}

test "after a kill or a power cut at any time, each offset is written once or counted as empty" {
  (stop, after) = (each(Stop.all), 250ms * each(1..=13))
  with_tool_and_children(replay_with_holes, () => {
    write_plan(same_range(["a", "b"], 10, 16))
    run_until(stop, after)
    expect_rerun_to_finish()
  })
}
