fn problem(f: fn() fails mistakes.Mistake) -> Text {
  f() catch e { return e.message }
  ""
}

test "a line is split at its bars, and its spacing is tidied" {
  fields = Fields.read("  Service\tSung  Mass|10:30 | AT St\u{a0}Bríd's | moves |")
  expect fields.kind == "service" and fields.name == "Sung Mass"
  expect fields.value("time") == "10:30" and fields.value("at") == "St Bríd's"
  expect fields.value("note") is none
  expect fields.flag("moves") and not fields.flag("unlisted")
}

test "nothing on a line goes unread" {
  expect problem(() => _ = Fields.read("a b | 9:00 | 10:00")) == "\"time\" is given twice"
  expect problem(() => _ = Fields.read("a b\u{1b}")) == "it holds a control character"
  expect problem(() => Fields.read("a | on x").allow_only(["on"])) == "\"a\" needs a name after it"
  expect problem(() => Fields.read("a b | no x").allow_only(["on", "at"]))
    == "\"no\" doesn't belong on this line, which can have: on, at"
  expect problem(() => _ = Fields.read("a b | at").value("at")) == "\"at\" needs something after it"
  expect problem(() => _ = Fields.read("a b | moves not").flag("moves"))
    == "\"moves\" takes nothing after it"
}
