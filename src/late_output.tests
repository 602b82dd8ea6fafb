// Output that comes late mustn't let a wrong line be entered.
import /demo/fake_router { Mishap, bits }
import ./bench { Bench }
import ./desk { Desk }
import ./profile { EraseKey, Profile }
import ./rig { Rig }
import ./samples { drops, ios, plain_router }
import ./setup { Letters }

test "a line isn't entered on the echo of an earlier try" {
  can_redraw = each(true, false)
  var desk = Desk.new(Profile { ..ios(), can_redraw })
  if each(true, false) {
    desk.link.latency = 1.3s
  } else {
    (desk.link.busy_until, desk.link.key_time) = (desk.now() + 1.3s, 100ms)
  }

  erasure = if can_redraw { "\x15\x15\x15\x12" } else { "\x15\x15\x15" }
  desk.router.misread[1 + erasure.size] = 'x'
  desk.paste(["!"])
  desk.run()
  expect desk.keys().starts_with("!{erasure}!")
  expect desk.router.entered == ["!"] and desk.account()[0].starts_with("line 1 ok")
}

// It's resumed before its first key is echoed. Then an erase key and the retyped key are dropped.
test "the late echo of a paused try doesn't pass for the next try's" {
  is_answer = each(false, true)
  start = if is_answer { "crypto key generate rsa\r".size } else { 0 }
  var bench = Bench.new([(start + 1, :dropped), (start + 4, :dropped)], Profile {
    ..plain_router(),
    first_gap_ms: 1,
  })

  bench.link.latency = each(103ms, 110ms, 400ms)
  lines: List<Str> = if is_answer { ["crypto key generate rsa", "/when bits => a"] } else { ["a"] }
  bench.start(lines)
  bench.run(until_keys: start + 1)
  bench.typist.pause()
  bench.resume()
  expect bench.router.entered == [lines[0]] and bench.router.answers.all(answer => answer.1 == "a")
  expect bench.has_finished()
}

// With two letters, one try's echo often looks like another's.
type Paste = List<Letters> where 1 <= it.size <= 2
type KeyNumber = Int where 0 <= it < 16
type Damage = dropped | garbled | doubled
type Damages = List<(KeyNumber, Damage)> where it.size <= 5
type Tenths = Int where 0 <= it <= 40
type KeyTime = Int where 0 <= it <= 300
type CutIn = resume | paste_again | press_first_key

data Link { latency: Tenths, busy_at_first: Tenths, key_time: KeyTime }

test "however late the output is, the router reads just the lines and answers that were pasted" (
  paste: Paste,
  is_answer: Bool,
  damages: Damages,
  link: Link,
  cut_in: (KeyNumber, CutIn)?,
  erase: EraseKey,
  can_redraw: Bool,
) {
  var desk = Desk.new(Profile { ..ios(), erase, can_redraw })
  texts = paste.map(letters => letters.map(is_a => if is_a { "a" } else { "b" }).join(""))
  lines: List<Text> = if is_answer { ["ask", "/when bits => {texts[0]}"] } else { texts }
  desk.router.asks["ask"] = [bits]
  desk.paste(lines.map(line => line[..]))
  if is_answer { desk.run(until_keys: "ask\r".size) }

  first_key = desk.router.keys.size
  for (key, damage) in damages {
    desk.router.mishaps[first_key + key] = match damage {
      :dropped => Mishap.dropped
      :garbled => :garbled
      :doubled => :doubled
    }
  }

  desk.link.latency = 100ms * link.latency
  desk.link.busy_until = desk.now() + 100ms * link.busy_at_first
  desk.link.key_time = Duration.from_ms(link.key_time)
  if cut_in is some((keys, order)) {
    desk.run(until_keys: first_key + keys)
    _ = desk.say("/pause")
    if order is :press_first_key { _ = desk.try_to_send("/key {texts[0][..1]}") }
    if order is :paste_again {
      _ = desk.try_to_send("/abort")
      desk.paste(lines.map(line => line[..]))
    } else {
      _ = desk.say("/resume")
    }
  }

  desk.run()
  expect desk.router.entered.all(line => lines.has(line))
  expect desk.router.answers.all(answer => answer.1 == texts[0])
}

test "a line whose first key was only dropped is entered as soon as its next try's echo settles" {
  (line, can_redraw) = each(("!", true), ("vlan 10", true), ("vlan 10", false))
  var desk = Desk.new(Profile { ..ios(), can_redraw })
  desk.router.mishaps = Map.of_pairs(drops(0, 1 + "\x15\x15\x15".size))
  desk.paste([line])
  desk.run_for(1.7s)
  expect desk.router.entered == [line]
}

// The first echo is so late that its key is erased. The next try's first key is doubled. A
// generated test found these times.
test "a doubled key doesn't pass for the last, at a router that is slower than its first echo showed" {
  var desk = Desk.new(Profile { ..ios(), erase: :backspace })
  desk.router.mishaps["b\x08\x08\x08\x12".size] = :doubled
  (desk.link.latency, desk.link.busy_until, desk.link.key_time) = (1.1s, desk.now() + 100ms, 273ms)
  desk.paste(["bb"])
  desk.run()
  expect desk.router.entered.all(line => line == "bb")
}

// It's paused during the erasure of a try whose echo is late, and the next try's key is garbled. A
// generated test found these times.
test "a /key isn't taken to be erased by the reply to an erasure that came before it" {
  var desk = Desk.new(Profile { ..ios(), erase: :backspace })
  desk.router.mishaps["b\x08\x08\x08b\x08\x08\x08\x08\x12".size] = :garbled
  (desk.link.latency, desk.link.key_time) = (1.1s, 87ms)
  desk.paste(["b"])
  desk.run(until_keys: "b\x08\x08\x08".size)
  expect desk.say("/pause")
  desk.send("/key b")
  expect desk.say("/resume")
  desk.run()
  expect desk.router.entered.all(line => line == "b")
}
