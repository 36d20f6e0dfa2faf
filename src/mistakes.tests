test "mistakes are given in order of line, whichever was found first" {
  var found = Mistakes()
  found.add(9, "later")
  found.add(2, "earlier")
  found.fail_if_any() catch e {
    expect e.lines.map(it => "{it.line} {it.message}") == ["2 earlier", "9 later"]
    return
  }

  expect false
}

test "a stage fails just when it has found a mistake" {
  Mistakes().fail_if_any()
  expect one_mistake(3, "wrong").fail_if_any() fails Mistakes { .. }
}
