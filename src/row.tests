fn drawn(output: Str) -> Row { Row.new().after(output) }

test "each way of erasing leaves the same row" {
  erasure = each(
    "\x08 \x08\x08 \x08",
    "\x08\x08  \x08\x08",
    "\x1b[2D\x1b[K",
    "\x1b[D\x1b[0D\x1b[J",
    "\r    \rR#",
    "\r\x1b[C\x1b[C\x1b[0K",
    "\x1b[2K\rR#",
  )
  expect drawn("R#ab{erasure}") == drawn("R#")
}

test "a space that was typed is kept" { expect drawn("R#a ").text == "R#a " }

test "moving the cursor doesn't erase" {
  row = drawn("R#ab\x08")
  expect row.text == "R#ab" and not row.has_cursor_at_end()
  expect drawn("ab\x08\x08\x08x").text == "xb"
}

test "bells, padding and colors leave no mark" {
  expect drawn("\x1b[?2004h\x1b[1;32mR#\x1b[0ma\x07\0b") == drawn("R#ab")
}

test "a code that is unknown or unfinished spoils the row" {
  code = each("\x1b", "\x1b[1", "\x1b[A", "\x1b[1K", "\x1b[9999C", "\x1b[99999D", "\x01", "\x7f")
  expect drawn("R#a{code}").text == "R#a{code}"
}

test "any output can be drawn, and the cursor can be moved back over it" (output: List<u8>) {
  expect Row.new().after(output).after("\r\x1b[K") == Row.new()
}
