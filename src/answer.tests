fn parts(line: Str) -> (Text, Text)? {
  when = try parse(Line(line.bytes))
  (when.words.utf8_lossy(), when.text.utf8_lossy())
}

test "the words run to the first arrow, and the text is the rest, less one space" {
  expect parts("/when Save? => no") == ("Save?", "no")
  expect parts(each("/when a =>", "/when a => ")) == ("a", "")
  expect parts("/when a =>b") == ("a", "b")
  expect parts("/when  a  =>  b ") == (" a ", " b ")
  expect parts("/when a=>b => c => d") == ("a=>b", "c => d")
}

test "an answer needs an arrow, and words before it" {
  line = each("/when ", "/when a", "/when a=> b", "/when => b", "/when   => b", "/when => a => b")
  expect is_answer(line) and parts(line) is none
}

test "any other line is a command" {
  expect not is_answer(each("", "/when", "/whenever a => b", " /when a => b"))
}
