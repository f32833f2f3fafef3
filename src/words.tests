test "a list may have capitals, blank lines, repeats, CR LF and a byte-order mark" {
  list = parse("\u{feff}Owl\r\n\r\n  cat \nOWL\nnoon")
  expect list.size() == 3
  expect list.skipped == 0
  expect list.has(each("owl", "cat", "noon"))
  expect not list.has("")
}

test "entries that tiles can't spell are counted and left out" {
  list = parse(concat(["don't\ncafé\nice cream\nb2\nowl\n", [0xff]]))
  expect list.size() == 1
  expect list.skipped == 5
  expect not list.has(each("dont", "don", "caf", "ice", "b"))
}
