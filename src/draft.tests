fn finish(lines: [Str]) -> List<Line> {
  var draft = Draft.new()
  for line in lines { draft.add(line) }
  draft.finish()
}

test "lines are kept exactly" {
  expect finish([" a ", "", "!"]).map(line => line.utf8_lossy()) == [" a ", "", "!"]
}

test "the first line that can't be typed refuses the whole paste" {
  expect finish(["a", each("a\tb", "a\rb", "\x1a", "“a”"), "\0"]) fails :unprintable(2)
  expect finish(["x".repeat(1024), "x".repeat(1025), "\0"]) fails :too_long(2)
  expect finish([]) fails :empty
}

test "a paste may be as large as the limits, and no larger" {
  (count, size) = each((100_000, 1), (8192, 1024))
  line = "x".repeat(size)
  var draft = Draft.new()
  for _ in 0..count { draft.add(line) }
  expect draft.problem is none
  draft.add("x")
  expect draft.finish() fails :too_large
}

test "an answer with no line above, no arrow or no words refuses the whole paste" {
  expect finish(["/when a => b", "x"]) fails :answer_comes_first
  expect finish(["x", each("/when a", "/when   => b"), "\0"]) fails :malformed_answer(2)
  expect finish(["", "/when a => b", "/when a =>"]).size == 3
}
