# Reviews

## 2027-01-09, of b639aaf

I ran the built relay against a scripted IOS-like router that shows `R1#`. The profile is profiles.json, unless a case says otherwise. LOG is `*Mar  1 00:04:12.345: %LINK-3-UPDOWN: Interface Serial0, changed state to up`.

These went right:
- A paste of 100,000 lines and 8.3 MB (77 s with no gap or settling) and its report, and 30,000 lines of output.
- Lines, answers and banners that look like prompts, errors, logs, pagers or questions, with `?` and CRLF.
- Wrong tokens, a second engineer, a takeover during a paste, bad profiles, and 13 idle minutes.
- 200 random pastes with damaged keys, log messages, pauses and up to 300 ms of delay. No wrong line or answer was entered.

### Bugs, worst first

**1. A one-character line is entered on the echo of an earlier try.**
- Input: all output is 1.3 s late, which is over `echo_timeout_ms`. Paste `!`. The first try arrives whole, and the router reads the second as `x`.
- Right: no Enter, since that try's echo doesn't match (SPEC.md, and rule 1 of NOTES.md). Retyping or stopping would do.
- Got: the keys `!`, three Ctrl-U, Ctrl-R, `!` and Enter, all before the erasure was echoed. The router ran `x`, and the account says `line 1 ok after 1 retype: !`. It also runs `x` if it's busy just once, for 1.3 s, and then reads a key every 100 ms.
- With that delay and no damage, a line `x` that the router rejects is `ok` too.

**2. `/type` is accepted while the router holds part of a line, and both are entered.** NOTES.md says that it's refused "while the router may be holding part of a line".
- Input: with 200 ms of delay, give `/key q` at the prompt, and `/type show clock` as soon as you're told `sent`. Got: the router ran `qshow clock`.
- Input: without `can_redraw`, pause a paste when `no vlan 7` has been typed. The router prints CRLF and LOG, with no line end. Give `/abort`, whose three Ctrl-U are lost, and 1.5 s later `/type show clock`. Got: `sent`, and the router ran `no vlan 7show clock`. The last ticket's closing note saw this one too.

**3. After a redial, a confirm is answered with an erase key.**
- Input: paste `reload`. The console drops just after Enter, dials in again, and passes on `Proceed with reload? [confirm]`. The engineer is shown that as `screen`, and gives `/abort`.
- Right: no key. NOTES.md says "`/abort` erases nothing at a confirm".
- Got: three Ctrl-U and Ctrl-R. The confirm read the first as its answer.
- Likewise, if the paste stopped with `the router asks "Proceed with reload? [confirm]"` before a silent redial, `/resume 2` sends Ctrl-R, which the confirm reads.

**4. A prompt that takes over a second after a banner stops the paste, and `/resume` can't restart it.**
- Input: paste `banner motd ^`, `Keep out`, `^` and `line con 0`. After `^` the router prints CRLF at once, and its prompt 1.5 s later. No key is damaged.
- Right: all four are entered, since `prompt_timeout_ms` is 20 s.
- Got: `l` is typed before the prompt. Then `retyping line 4: the echo was garbled, in "R1#l"`, a slower pace, and `stopped before line 4: what was typed couldn't be erased, and the router shows "R1#"`. `/resume` and `/resume 4` stop in the same way, until she gives `/erase`.
- If the router prints `% Invalid banner` after those 1.5 s, `^` is `ok`. If line 4 is blank, it has been entered by then, and is the one called `failed`.

**5. If the console is lost just after a Ctrl-V, `/resume` and `/fix` don't clear it.**
- Input: paste `description why? because`. The console drops once the router has the Ctrl-V, and dials in again, printing nothing. Give `/resume`, or `/fix 1 vlan 1`.
- Right: they "erase first, even if the row looks empty" (NOTES.md, and README.md says the same), and the paste goes on.
- Got: just Ctrl-R, which the router adds to the line. After 21 s, `stopped before line 1: there's no prompt, and the router shows "^R"`. Another `/resume` stops in the same way, until she gives `/erase`.

**6. Paging stops after five pages of log messages, if the router doesn't erase its pager.**
- Input: paste `show logging` and `vlan 10`. The output is 200 lines like LOG, 23 to a page. The router answers a space with CRLF and the next page.
- Right: every page is turned, as it is for 200 other lines from that router.
- Got: five spaces, a second apart, and 20 s later `stopped at line 1: there's no prompt, and the router shows " --More-- "`. A router that erases its pager, as IOS does, is paged to the end.

### Gaps for the owner to decide

README.md or NOTES.md names or allows each of these. I saw each happen.

A wrong line is entered, with no warning:
- The last key of `no vlan 1` is doubled, and its second echo is 80 ms late or lost. The router runs `no vlan 11`, and the line is `ok`.
- The Ctrl-V of `description why?` is lost, and the help comes 200 ms after the echo. The router runs `description why`, and the line is `ok`.
- Without `can_redraw`, and with `$` quoted, an unended LOG swallows a garbled Ctrl-V's echo. `a$b` runs as `a~$b`, and is `ok`.
- Someone has left `12` at the prompt, and a log message with a sequence number follows directly. `0 permit ip any any` runs as `120 permit ip any any`, and is `ok`.
- An Enter is lost just as the router prints a line in no declared format. `/type show clock` then runs `no vlan 1show clock`. The next pasted line is joined on too, in a banner or if a bare prompt follows that output: `Keep` and `out` become `Keepout`, and both are `ok`.

A confirm gets the wrong answer, with no warning:
- Its `n` is garbled to `y`. The account says that it was answered with `n`.
- A question times out just before its answer's Enter, which then confirms `Erase flash? [confirm]`. The pasted `n` is `not used`.
- `Backup saved`, LOG and `erase flash? [confirm]` are taken for one question, so `/when Backup => y` is used in place of `/when erase => n`. A later answer is also used if an unended LOG swallows the first one's WORDS.

The account is wrong, and the paste stops:
- Two log messages follow `vlan 10`. One ends in `%`, as IOS's CPU threshold message does, and the next is `%OSPF-4-BADLENGTH: Invalid length 34778 in OSPF packet type 244`. Neither holds an error, but they're joined into one. The line is `failed`, though it ran, and the router is quoted as saying `R1#vlan 10*Mar  1 …`.
- `show logging` is `failed` if an old message in it has an error's words, such as `Bad mask on uplink`.
- A command is `ok` before its error comes, if its output stalls for 80 ms after the `*>` of `show ip bgp`, or has `<reply>`, LOG and a pause.

Others:
- After a lost Enter, `/abort` says `aborted` and erases nothing. The whole line stays at the prompt, for whoever next presses Enter at the router. `/type` is refused.
- `show logging` with no pager, at 9,600 baud, stops the paste after 20 s with "there's no prompt", while its lines are still coming.
- An indented ` /when Save? => no` is typed and entered as a command.
