import system { FakeDisk }

with Fs, Disk, FileInfo, FileControl = FakeDisk.new()

fn stat(name: Str, state: Str, threads: Int, status: Int) -> Text {
  "27235 ({name}) {state} 27234 27235 1450 0 -1 4227084 75 0 1 0 0 0 0 0 20 0 {threads} 0 51680 0 0"
    + " 18446744073709551615 0 0 0 0 0 0 0 0 65538 1 0 0 17 1 0 0 0 0 0 0 0 0 0 0 0 0 {status}\n"
}

test "a command has ended once all its threads have, whatever its name" {
  name = each("sh", "a b", ") Z 1 (", "\n")
  expect parse_stat(stat(name, "Z", 1, 0)) == :succeeded
  expect parse_stat(stat(name, "Z", 1, each(3 << 8, 9))) == :failed
  expect parse_stat(stat(name, each("R", "S", "T"), 1, 0)) == :unknown
  expect parse_stat(stat(name, "Z", 2, 0)) == :unknown
}

expect parse_stat("") is none and parse_stat("1 (sh) Z 0\n") is none

test "looks grow further apart, and begin again at once when an exit is near" {
  (is_near, pauses) = each((false, [50, 101, 203, 250, 250]), (true, [0, 1, 3, 7, 15]))
  var now = Clock.monotonic(), watch = ExitWatch.new(1, now)
  if is_near { watch.expect_exit() }
  for pause in pauses {
    expect watch.due(now) == now + 1ms * pause
    now += 1ms * pause
    expect watch.look(now) == :unknown
  }
}
