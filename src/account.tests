import /demo/fake_router
import ./bench { Bench }
import ./rig { Rig }

fn report_of(bench: Bench) -> List<Text> {
  var account = Account.new()
  for event in bench.events { account.record(event, bench.typist.lines.value) }
  account.report(bench.typist.lines.value).lines().map(line => "{line.trim_prefix("account ")}")
}

test "the account has each line, and the place where an error stopped the paste" {
  var bench = Bench.new([("vl".size, :dropped)])
  bench.paste(["vlan 10", "bad", "vlan 20", "enable", "exit"])
  bench.resume(3)
  expect report_of(bench) == [
    "line 1 ok after 1 retype: vlan 10",
    "line 2 failed: bad",
    "stopped at line 2: the router said \"{fake_router.error}\"",
    "line 4 unconfirmed: enable",
    "stopped at line 4: there's no prompt, and the router shows \"Password: \"",
    "line 3 not entered: vlan 20",
    "line 5 not entered: exit",
    "total: 1 ok, 1 failed, 1 unconfirmed, 2 not entered",
  ]
}

test "an error that comes after the paste has finished is in the account" {
  var bench = Bench.new()
  bench.paste(["exit"])
  bench.link.print("\r\n{fake_router.error}\r\n")
  bench.run()
  expect report_of(bench)[1] == "after the last line, the router said \"{fake_router.error}\""
}

test "retypes from before a stop aren't counted against the line that is entered after it" {
  var bench = Bench.new([(0, :dropped)])
  bench.start(["vlan 10", "exit"])
  bench.run(until_keys: 2)
  bench.typist.pause()
  bench.resume(1)
  expect bench.damage() == [:dropped] and report_of(bench)[1] == "line 2 ok: exit"
}

test "the account has each answer in order, and then those that were never given" {
  var bench = Bench.new()
  bench.router.asks["x"] = ["A [confirm]", "B [confirm]"]
  bench.paste(["x", "/when B =>", "/when C => c", "/when A => y", "bad", "x", "/when A =>"])
  expect report_of(bench) == [
    "line 1 ok: x",
    `answered "A [confirm]" with "y"`,
    `answered "B [confirm]" with ""`,
    "line 5 failed: bad",
    "stopped at line 5: the router said \"{fake_router.error}\"",
    "line 3 not used: /when C => c",
    "line 6 not entered: x",
    "line 7 not used: /when A =>",
    "total: 1 ok, 1 failed, 0 unconfirmed, 1 not entered",
  ]
}

test "an answer's retypes aren't counted against a line" {
  var bench = Bench.new([("reload in 10\rn".size, :dropped)])
  bench.paste(["reload in 10", "/when Save? => no", "/when Proceed =>", "exit"])
  expect bench.damage() == [:dropped] and not report_of(bench).any(line => line.contains("retype"))
}
