test "mistakes are given in order of line, whichever was found first" {
  var found = Mistakes()
  expect not found.has(9)
  found.add(9, "later")
  found.add(2, "earlier")
  expect found.has(9)
  expect found.in_order().map(it => "{it.line} {it.message}") == ["2 earlier", "9 later"]
}

test "a stage fails just when it has found a mistake" {
  Mistakes().fail_if_any()
  expect one_mistake(3, "wrong").fail_if_any() fails Mistakes { .. }
}
