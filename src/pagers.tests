// A pager gets one space each time it's shown, since whatever follows it may read a second.
import /demo/fake_router { log }
import ./bench { Bench, Chatter }
import ./desk { Desk }
import ./rig { Rig }
import ./samples { delete, no_prompt, pager_erasure, whole_framings }

// This many follow the first page of `show run`.
const pages = 7

test "each pager gets one space, and the pages are passed on" {
  var bench = Bench.new([("show run".size + each(0..=pages), :log_after(each(whole_framings)))])
  bench.paste(["show run", "exit"])
  expect bench.keys() == "show run\r{" ".repeat(pages)}exit\r" and bench.has_finished()
  expect bench.events.has(:heard(:output("interface Serial3".bytes)))
}

test "a pager's space that is dropped is repeated only when the paste is resumed" {
  key = "show run\r".size + each(0..pages)
  var bench = Bench.new([(key, :dropped)])
  bench.paste(["show run", "exit"])
  expect bench.router.keys.size == key + 1
  bench.resume()
  expect bench.router.entered == ["show run", "exit"]
}

test "a needless space for a slow pager doesn't get into the next line" {
  var bench = Bench.new()
  bench.start(["show run", "exit"])
  bench.run(until_keys: "show run\r".size + pages - 1)
  bench.link.latency = 21s
  bench.run(until_keys: "show run\r".size + pages)
  bench.link.now += 20s
  bench.typist.pause()
  bench.typist.resume(none, bench.now())
  bench.link.latency = 3ms
  bench.run()
  expect bench.keys().starts_with("show run\r{" ".repeat(pages + 1)}")
  expect bench.router.entered == ["show run", "exit"]
}

test "a pager after an error gets no space" {
  var bench = Bench.new()
  bench.start(["show run"])
  bench.run(until_keys: "show run\r".size)
  bench.link.print("\r\n{fake_router.error}\r\n{fake_router.pager}")
  bench.run()
  expect bench.keys() == "show run\r"
}

test "log messages don't make the relay repeat a pager's space, or keep /resume from repeating a lost one" {
  var bench = Bench.new([("show run\r   ".size, :dropped)])
  bench.link.latency = 396ms
  bench.chatter = Chatter { framing: each(whole_framings), interval: 130ms, next_at: bench.now() }
  bench.paste(["show run", "exit"])
  expect bench.keys() == "show run\r{" ".repeat(4)}"
  bench.resume()
  expect bench.keys() == "show run\r{" ".repeat(pages + 1)}exit\r"
}

const clean: [Str] = ["clean", "/when Delete => n", "vlan 10"]

// At this router, `clean` shows a pager. The next page comes 1.3 s after the space, and a confirm.
fn slow_to_page() -> Desk {
  var desk = Desk.new()
  desk.router.asks["clean"] = [delete]
  desk.link.stalls[:text(pager_erasure)] = 1.3s
  desk
}

test "a slow pager gets one space, so the confirm after it reads its own answer" {
  var desk = slow_to_page()
  desk.paste(clean)
  desk.run(until_keys: "clean\r ".size)
  if each(false, true) { expect desk.say("/pause") and desk.say("/resume") }
  desk.run()
  expect desk.keys() == "clean\r nvlan 10\r"
  expect desk.account().has("answered \"{delete}\" with \"n\"")
}

test "if a pager's space is lost, the paste stops, and /resume sends another" {
  var desk = slow_to_page()
  desk.router.mishaps["clean\r".size] = :dropped
  desk.paste(clean)
  desk.run()
  expect desk.keys() == "clean\r " and desk.stops() == [no_prompt("at line 1", fake_router.pager)]
  expect desk.say("/resume")
  desk.run()
  expect desk.keys() == "clean\r  nvlan 10\r" and desk.is_done()
}

test "the engineer's own key counts as a pager's space, even if it's sent before the pager is seen" {
  var desk = slow_to_page()
  desk.link.latency = 100ms
  desk.paste(clean)
  desk.run(until_keys: "clean\r".size)
  expect desk.say("/pause")
  if each(true, false) { desk.run() }
  desk.send("/key space")
  expect desk.say("/resume 3")
  desk.run()
  expect desk.keys() == "clean\r "
}

test "a pager that isn't erased gets a space after each page of log messages, but not after a few" {
  (messages, spaces) = each((1, 1), (2, 1), (23, 9))
  var desk = Desk.new()
  desk.router.ignored_key = ' '
  desk.paste(["clean"])
  for page in 1..9 {
    desk.run(until_keys: "clean\r".size + min(page, spaces))
    desk.link.print("\r\n{"{log}\r\n".repeat(messages)}{fake_router.pager}")
  }

  desk.run()
  expect desk.keys() == "clean\r{" ".repeat(spaces)}"
}
