import json

fn parse_list(entries: Str) -> Plan { parse(`{"partitions":[` + entries + "]}") }

test "partitions keep the plan's order" {
  plan = parse_list(
    `{"name":"b","start":0,"end":0,"command":"x"}, {"name":"a/é","start":5,"end":9,"command":"y"}`
  )
  expect plan.partitions.values() == [
    Partition { name: "b", start: 0, end: 0, command: "x" },
    Partition { name: "a/é", start: 5, end: 9, command: "y" },
  ]
}

test "a name can't be listed twice" {
  entry = `{"name":"a","start":0,"end":0,"command":"x"}`
  expect parse_list("{entry},{entry}") fails RepeatedName { name: "a" }
}

test "a partition that can't be replayed is refused" {
  entry = each(
    `{"name":"","start":0,"end":0,"command":"x"}`,
    `{"name":"a b","start":0,"end":0,"command":"x"}`,
    `{"name":"a\tb","start":0,"end":0,"command":"x"}`,
    `{"name":"a","start":1,"end":0,"command":"x"}`,
    `{"name":"a","start":-1,"end":0,"command":"x"}`,
    `{"name":"a","start":0,"end":9223372036854775807,"command":"x"}`,
    `{"name":"a","start":0,"end":0,"command":" "}`,
    `{"name":"a","start":0,"end":0,"command":"x\u0000"}`,
    `{"name":"a","start":0,"command":"x"}`,
    `{"name":"a","start":0,"end":0,"command":"x","retries":1}`,
  )
  expect parse_list(entry) fails json.Error { .. }
}

test "a range that has changed at either end is refused, even with nothing written" {
  (start, end) = each((4, 9), (6, 9), (5, 8), (5, 10))
  plan = parse_list(
    `{"name":"new","start":0,"end":0,"command":"x"}, {"name":"a","start":5,"end":9,"command":"x"}`
  )
  expect plan.resume(Map.of_pairs([("a", Progress.new(start, end))])) fails RangeChanged {
    name: "a",
    ..,
  }
}
