# Reviews

## 2027-01-09, of b639aaf

I ran the built relay against a scripted IOS-like router that shows `R1#`. The profile is profiles.json, unless a case says otherwise. LOG is `*Mar  1 00:04:12.345: %LINK-3-UPDOWN: Interface Serial0, changed state to up`.

These went right:
- A paste of 100,000 lines and 8.3 MB (77 s with no gap or settling) and its report, and 30,000 lines of output.
- Lines, answers and banners that look like prompts, errors, logs, pagers or questions, with `?` and CRLF.
- Wrong tokens, a second engineer, a takeover during a paste, bad profiles, and 13 idle minutes.
- 200 random pastes with damaged keys, log messages, pauses and up to 300 ms of delay. No wrong line or answer was entered.

### Bugs, worst first

**1. A one-character line is entered on the echo of an earlier try.**
- Input: all output is 1.3 s late, which is over `echo_timeout_ms`. Paste `!`. The first try arrives whole, and the router reads the second as `x`.
- Right: no Enter, since that try's echo doesn't match (SPEC.md, and rule 1 of NOTES.md). Retyping or stopping would do.
- Got: the keys `!`, three Ctrl-U, Ctrl-R, `!` and Enter, all before the erasure was echoed. The router ran `x`, and the account says `line 1 ok after 1 retype: !`. It also runs `x` if it's busy just once, for 1.3 s, and then reads a key every 100 ms.
- With that delay and no damage, a line `x` that the router rejects is `ok` too.

**2. `/type` is accepted while the router holds part of a line, and both are entered.** NOTES.md says that it's refused "while the router may be holding part of a line".
- Input: with 200 ms of delay, give `/key q` at the prompt, and `/type show clock` as soon as you're told `sent`. Got: the router ran `qshow clock`.
- Input: without `can_redraw`, pause a paste when `no vlan 7` has been typed. The router prints CRLF and LOG, with no line end. Give `/abort`, whose three Ctrl-U are lost, and 1.5 s later `/type show clock`. Got: `sent`, and the router ran `no vlan 7show clock`. The last ticket's closing note saw this one too.

**3. After a redial, a confirm is answered with an erase key.**
- Input: paste `reload`. The console drops just after Enter, dials in again, and passes on `Proceed with reload? [confirm]`. The engineer is shown that as `screen`, and gives `/abort`.
- Right: no key. NOTES.md says "`/abort` erases nothing at a confirm".
- Got: three Ctrl-U and Ctrl-R. The confirm read the first as its answer.
- Likewise, if the paste stopped with `the router asks "Proceed with reload? [confirm]"` before a silent redial, `/resume 2` sends Ctrl-R, which the confirm reads.

**4. A prompt that takes over a second after a banner stops the paste, and `/resume` can't restart it.**
- Input: paste `banner motd ^`, `Keep out`, `^` and `line con 0`. After `^` the router prints CRLF at once, and its prompt 1.5 s later. No key is damaged.
- Right: all four are entered, since `prompt_timeout_ms` is 20 s.
- Got: `l` is typed before the prompt. Then `retyping line 4: the echo was garbled, in "R1#l"`, a slower pace, and `stopped before line 4: what was typed couldn't be erased, and the router shows "R1#"`. `/resume` and `/resume 4` stop in the same way, until she gives `/erase`.
- If the router prints `% Invalid banner` after those 1.5 s, `^` is `ok`. If line 4 is blank, it has been entered by then, and is the one called `failed`.

**5. If the console is lost just after a Ctrl-V, `/resume` and `/fix` don't clear it.**
- Input: paste `description why? because`. The console drops once the router has the Ctrl-V, and dials in again, printing nothing. Give `/resume`, or `/fix 1 vlan 1`.
- Right: they "erase first, even if the row looks empty" (NOTES.md, and README.md says the same), and the paste goes on.
- Got: just Ctrl-R, which the router adds to the line. After 21 s, `stopped before line 1: there's no prompt, and the router shows "^R"`. Another `/resume` stops in the same way, until she gives `/erase`.

**6. Paging stops after five pages of log messages, if the router doesn't erase its pager.**
- Input: paste `show logging` and `vlan 10`. The output is 200 lines like LOG, 23 to a page. The router answers a space with CRLF and the next page.
- Right: every page is turned, as it is for 200 other lines from that router.
- Got: five spaces, a second apart, and 20 s later `stopped at line 1: there's no prompt, and the router shows " --More-- "`. A router that erases its pager, as IOS does, is paged to the end.

### Gaps for the owner to decide

README.md or NOTES.md names or allows each of these. I saw each happen.

A wrong line is entered, with no warning:
- The last key of `no vlan 1` is doubled, and its second echo is 80 ms late or lost. The router runs `no vlan 11`, and the line is `ok`.
- The Ctrl-V of `description why?` is lost, and the help comes 200 ms after the echo. The router runs `description why`, and the line is `ok`.
- Without `can_redraw`, and with `$` quoted, an unended LOG swallows a garbled Ctrl-V's echo. `a$b` runs as `a~$b`, and is `ok`.
- Someone has left `12` at the prompt, and a log message with a sequence number follows directly. `0 permit ip any any` runs as `120 permit ip any any`, and is `ok`.
- An Enter is lost just as the router prints a line in no declared format. `/type show clock` then runs `no vlan 1show clock`. The next pasted line is joined on too, in a banner or if a bare prompt follows that output: `Keep` and `out` become `Keepout`, and both are `ok`.

A confirm gets the wrong answer, with no warning:
- Its `n` is garbled to `y`. The account says that it was answered with `n`.
- A question times out just before its answer's Enter, which then confirms `Erase flash? [confirm]`. The pasted `n` is `not used`.
- `Backup saved`, LOG and `erase flash? [confirm]` are taken for one question, so `/when Backup => y` is used in place of `/when erase => n`. A later answer is also used if an unended LOG swallows the first one's WORDS.

The account is wrong, and the paste stops:
- Two log messages follow `vlan 10`. One ends in `%`, as IOS's CPU threshold message does, and the next is `%OSPF-4-BADLENGTH: Invalid length 34778 in OSPF packet type 244`. Neither holds an error, but they're joined into one. The line is `failed`, though it ran, and the router is quoted as saying `R1#vlan 10*Mar  1 …`.
- `show logging` is `failed` if an old message in it has an error's words, such as `Bad mask on uplink`.
- A command is `ok` before its error comes, if its output stalls for 80 ms after the `*>` of `show ip bgp`, or has `<reply>`, LOG and a pause.

Others:
- After a lost Enter, `/abort` says `aborted` and erases nothing. The whole line stays at the prompt, for whoever next presses Enter at the router. `/type` is refused.
- `show logging` with no pager, at 9,600 baud, stops the paste after 20 s with "there's no prompt", while its lines are still coming.
- An indented ` /when Save? => no` is typed and entered as a command.

## 2027-01-09, second review, of 5af708e

The code is that of the review above, so its bugs are still open, and aren't repeated here. The router, the profile and LOG are as they are there.

These went right:
- 1,480 random pastes, with both kinds of erasure, with and without `can_redraw`, and with short timeouts. Keys had a bit flipped or became editing keys, but never Enter. Log messages had nine stamps and eight framings. No wrong line was entered, and no message was taken for damage.
- 49,000 random commands amid garbage output and redials, with no panic or lost connection.
- 40 consoles pasting at once, and a shutdown in the middle. A flood of logs or noise on one console didn't disturb another's paste.
- Eight pastes of 100,000 lines, each stopped, fixed and reported, in 54 MB. Commands cut off by a disconnection, and overlong lines.

### Bugs, worst first

**7. If a key is garbled into Enter, the router runs half a line, and the engineer is never told.**
- Input: paste `no vlan 1-5` and `vlan 20`. The router reads the first try's `-` as CR, which is one flipped bit. It runs `no vlan 1`, and prints CRLF and a bare prompt.
- Right: that Enter can't be prevented, but the new prompt shows it. The paste should stop, or at least the account should say so (rule 5 of NOTES.md). It isn't among README.md's faults that can't be seen.
- Got: `retyping line 1: a character was dropped, in "R1#"`, and the paste goes on. The router ran `no vlan 1`, `no vlan 1-5` and `vlan 20`. The account has `line 1 ok after 1 retype`, and `2 ok, 0 failed`.
- In a banner, `Keep-out` likewise becomes the two lines `Keep` and `Keep-out`, and is `ok`.

**8. The relay answers a confirm with a key of its own, with no key damaged and no redial.** The paste goes on in the first two cases, and the account never says that the confirm was answered.
- Input: paste `clean`, `/when Delete => n` and `vlan 10`. The output has a pager, whose next page takes 1.3 s and ends in `Delete these files? [confirm]`.
  - Right: the confirm reads `n`. NOTES.md and README.md give a confirm just its answer's one key.
  - Got: a second space for the pager, which the confirm read. Both lines are `ok`, and the answer is `not used`. With `Delete these files? [yes/no]: ` and the answer `no`, the paste stops after 20 s with "there's no prompt", and `/answer no` is refused.
- Input: the router prints CRLF after `reload`, and `Proceed with reload? [confirm]` 2.5 s later. Give `/type reload`, and paste `vlan 20` at once. Or paste `reload` and `vlan 10`, and give `/pause` and `/resume 2` before the confirm comes.
  - Right: no key while the command runs, and then a stop at the confirm.
  - Got: two Ctrl-R, the first of which the confirm read, and then `done`. It's the same if a `write memory` that asks after 22 s has stopped the paste, and she aborts and pastes again.
- Input: paste `erase flash:` and `vlan 10`. The router asks `Erase flash? [confirm]`, and then `Are you sure? [confirm]`. Give `/key y` at the first, then `/resume`, and `/abort` when that stops at the second.
  - Right: no key, since "`/abort` erases nothing at a confirm" (NOTES.md).
  - Got: three Ctrl-U and Ctrl-R. The confirm read the first.

**9. The echo of a `/type` is taken for an error, and the line is never entered.**
- Input: `/type show logging | include %Error`, with no damage.
- Right: the line and Enter are typed "without checking its echo" (README.md). NOTES.md allows this mistake only for a damaged echo.
- Got: `error %Error`, no Enter and no `sent`. The text stays at the prompt. If a paste had finished before, its account gains `after the last line, the router said "%Error"`. `/type show logging | include Bad mask on` is cut off after `Bad mask `, though that line can be pasted.
- Likewise, paste `description Bad mask on the uplink to core`, and have the console redial silently after `the`. Each `/resume` stops with `the router said "Bad mask on the"`, until she gives `/erase`.

**10. Without `can_redraw`, two log messages leave a paste that neither `/resume` nor `/erase` can restart.**
- Input: paste `vlan 105`. Straight after the echo of `vlan 1`, the router prints `000123: `, LOG and CRLF. The line is then erased, as unchecked. Once it's gone, and before a spare erase key's bell, the router prints CRLF, LOG and CRLF. No key is damaged, and `erase` is `ctrl_u` or `backspace`.
- Right: the line is retyped, as it is without the second message. NOTES.md lets keys stay on the row "if they could be a message's first bytes, and the router was seen to erase others".
- Got: `stopped before line 1: what was typed couldn't be erased, and the router shows "R1#v"`, though it holds nothing. `/resume` stops in the same way, even after `/erase`, and `/type` is refused with "so /erase it first". `/key ctrl-c` got out of it, by a new prompt. Two of the random pastes stopped with that reason and no damage.

**11. `/status` counts skipped lines as entered.**
- Input: paste six lines, of which the first is rejected. Give `/resume 5`, and `/status` while line 5 is being typed.
- Right: one line has been entered, as the account says.
- Got: `4 of 6 lines entered`.

**12. A declared prompt can't be used if another of the profile's formats fits its beginning.**
- Input: `"prompts": ["{word}#", "{word}# "]`, as for two kinds of router, and one that shows `sw1# `. Paste `vlan 10`.
- Right: it's entered, as it is with the second format alone, or else the profile is refused. README.md asks only that a format "fit to the end of" the prompt.
- Got: four erasures, and `stopped before line 1: what was typed couldn't be erased, and the router shows "sw1# "`.

### Gaps for the owner to decide

These are the three limits in README.md that the review above didn't try:
- A banner's `## hello` loses its console after `##`, and the erasure after `/resume` is lost. The router reads `#### hello`, and the paste stops with that line `unconfirmed`.
- Without `can_redraw`, and with `backspace`: the `0` of `vlan 10` is dropped, `000123: ` and LOG follow directly, and every erase key is lost once just `v` is left. The router runs `vvlan 10`, and the line is `ok`.
- I couldn't get a wrong line from a banner's doubled first key, in 14 tries. The paste stopped, or the line was mended.

Others that I saw:
- The Enter of `erase flash:` is doubled, and so confirms `Erase flash? [confirm]`. The line is `ok`, and the pasted `n` is `not used`. README.md doesn't name this.
- With 100 ms of delay, the `-` of the answer `config-yesterday` is garbled into Enter. Its `y` is already on its way, and answers the confirm that follows, whose pasted answer was `n`. The paste stops, and the account has both answers as `not used`.
- Lost erase keys don't slow the pace. With `backspace`, at 1 ms between keys, a router begins to need 50 ms after 70 characters of a line. All five erasures go at 5 ms, and the paste stops with "couldn't be erased". So does `/resume`, at the same pace.
- A router prints a debug line in no declared format straight after a prompt, and another every 2 s. The paste neither goes on nor stops. I waited 45 s.
- A copy that prints a `#` every 300 ms is `ok` at `##`, which fits `{word}#`. A blank line after it is entered, and the copy's error is put "before line 3".
- Without `can_redraw`, a blank line after a log message in the echo stops the paste after 20 s. README.md asks for `can_redraw` only if the message's line isn't ended.
- An indented ` /end`, as in a banner, ends the paste. The lines before it are typed, and those after it are read as the engineer's commands.
