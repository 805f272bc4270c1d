// These run the real main on a simulated machine. A partition's command is its name.
import exec { Script, ScriptStep }
import server/scenarios { CommandResult, read_file, run_command, set_disk_fault, write_file }

with scenarios

fn with_tool(scene: fn()) { scenarios.run(main, autostart: false, scene) }

// Each partition has the offsets 10 to `end`.
fn write_plan(names: [Str], end: Int = 12) {
  entries =
    names.map(name => "\{\"name\":\"{name}\",\"start\":10,\"end\":{end},\"command\":\"{name}\"}")
  write_file("plan.json", "\{\"partitions\":[{entries.join(",")}]}")
}

fn records(name: Str, offsets: [Int]) -> ScriptStep {
  :stdout(offsets.map(offset => "record {name} {offset} v{offset}\n").join(""))
}

fn next_child(name: Str, steps: List<ScriptStep>, code: Int = 0) {
  Exec.register_once("sh", Script { steps, code }, [name])
}

test "each partition is reported as complete, retried or abandoned" {
  with_tool(() => {
    write_plan(["a", "b", "c"])
    next_child("a", [records("a", [10, 11, 12])])
    next_child("b", [records("b", [10, 11])], code: 1)
    next_child("b", [records("b", [10, 11, 12])])
    for _ in 0..2 { next_child("c", [records("c", [10])], code: 5) }

    result = run_command("plan.json --out out --jobs 1 --max-restarts 1 --restart-delay 0s")
    expect result.exit_code == 1
    expect result.stdout == """
      PARTITION  STATUS     RESTARTS  RECORDS  REASON
      a          complete          0      3/3
      b          retried           1      3/3
      c          abandoned         1      1/3  exited with code 5

      """
    expect result.stderr.contains(`"msg":"dropped a duplicate","partition":"b","offset":11}`)
    expect read_file("out/records.tsv")
      == "a\t10\tv10\na\t11\tv11\na\t12\tv12\nb\t10\tv10\nb\t11\tv11\nb\t12\tv12\nc\t10\tv10\n"
  })
}

test "an empty plan has an empty report" {
  with_tool(() => {
    write_plan([])
    expect run_command("plan.json --out out")
      == CommandResult { stdout: "PARTITION  STATUS  RESTARTS  RECORDS  REASON\n" }
  })
}

fn refused(message: Str) -> CommandResult {
  CommandResult { exit_code: 2, stderr: "backfill: {message}\n" }
}

test "a bad plan or option starts nothing" {
  with_tool(() => {
    expect run_command("plan.json --out out") == refused(`"plan.json": no such file or folder`)
    write_plan(["a", "a"])
    expect run_command("plan.json --out out")
      == refused(`plan.json: the partition a is listed twice`)
    write_plan(["a"], end: 9)
    expect run_command("plan.json --out out")
      == refused(`plan.json: "partitions[0]": its start is after its end`)
    write_plan(["a"])
    for option in ["--jobs 0", "--max-restarts -1", "--restart-delay -1s", "--stall-timeout 0s"] {
      expect run_command("plan.json --out out {option}").exit_code == 2
    }

    expect Exec.calls.is_empty() and read_file("out/records.tsv") is none
  })
}

test "a disk that fills up ends the run, and nothing is reported as complete" {
  with_tool(() => {
    write_plan(["a"])
    next_child("a", [:sleep(5s), records("a", [10, 11, 12])])
    process = scenarios.start_command("plan.json --out out")
    scenarios.wait(1s)
    set_disk_fault(:full)
    expect process.wait_for_exit(1m) == 3
    expect process.stdout() == "" and process.stderr().contains("the output is incomplete")
  })
}
