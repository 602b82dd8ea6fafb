# Notes

## Open questions about the spec
The spec gives no protocol and no router, so these were decided here.

- **What if a log message could be read as part of the echo?** If "vlan 1" is followed directly by
  "000123: %SYS…", nobody can tell whether the line's last "0" arrived. Rules 1 and 3 then pull
  apart, and rule 1 wins: the line is shown again or retyped, but no drop is counted.
- **What if a log message's last letters could be the echo of a key?** With `can_redraw`, the row is
  shown again before Enter. Without it, the router is taken to end its messages' lines, and an exact
  echo is believed. Otherwise any message that ends like the next key would cost a retype.
- **Should a log message between a banner's lines stop the paste?** It does, since its line break
  could be the answer to Enter or could hide a lost one. With `can_redraw`, the relay could ask
  with Ctrl-R and go on, but if the banner had just ended, that key might answer a question.
- **How long may a log message stall in the middle of an echo?** Five times `echo_timeout_ms`. After
  that, what has come of it is counted as garbling. Waiting longer would delay every real retype.
- **What if a line fits both a log format and an error format?** It's both. It's picked out of the
  echo, and it stops the paste.
- **Should a paste stop when the engineer's connection drops?** It goes on, since a paste may cut
  her own route, and half a configuration is worse than a whole one.
- **Should the account outlast a restart of the relay?** It doesn't. Pastes hold passwords, so
  nothing is written to disk.

## Rules that must always hold
1. Enter is never sent for a pasted line until its echo matches exactly.
2. Nothing further is sent after a recognized error without the engineer's say.
3. A log message is never mistaken for a dropped character when it fits a declared log format.
4. The router gets my lines in order, and none is skipped or entered twice unless I ask for that.
5. The account tells me what happened to each line, and where the paste stopped.
6. Only the engineer who is attached can type at a console, and the relay's own messages never
   reach the router.
7. A line that I give up after its six tries leaves no mark on the pace.

## Other rules
- The engineer's say is a `/resume`, `/fix`, `/abort`, `/type`, `/key`, `/erase` or new paste that
  reaches the relay after the error, and isn't refused. Until then, not even an erase key or a
  pager's answer is sent.
- An error that comes after its line's prompt stops the paste "before" the next line, and the
  earlier line stays `ok`. One that comes after the last line is added to the account.
- A line that is unanswered when its paste stops or is aborted still becomes `ok` or `failed` at the
  router's answer, unless the console was lost or the engineer has since typed, pasted or named a
  line.
- An error's format counts anywhere inside a log message, or after a prompt or an echo. In other
  output it has to begin the line.
- An error counts even if log messages cut it up. Since a message's line may not have been ended, any
  end of a message is tried as a piece of the error, which is then quoted with the message in it.
- Enter is never repeated, and a pasted line never answers a question such as `[confirm]`. Either
  case stops the paste after `prompt_timeout_ms`.
- Where a line ends in a run of one character, as a row of dashes does, each repeat waits for the
  echo before it and for `settle_ms`.
- A plain `/resume` is refused if the last Enter may have been lost, and she has to name a line.
  That is so if the console was lost before the answer, or if she typed or erased by hand while the
  line was still on the row.
- A line gets six tries, and is always erased whole. If it can't be erased, or the prompt changes
  between tries, the paste stops.
- Once a line's sixth try has stopped the paste, as damaged or as unchecked, leaving it by `/fix`,
  `/abort` or `/resume N` at another line puts the pace back to before its very first try. Resuming
  at that line keeps the slower pace, which stays if the line is then entered. A line that is left
  sooner keeps its mark, and a refused command changes nothing.
- An echo with a character that wasn't typed is judged after five times `echo_timeout_ms`, since it
  may be the start of a log message. That is cut to half of `prompt_timeout_ms`, but never to less
  than one `echo_timeout_ms`.
- If a log message may have swallowed some of the echo or cut into a redraw, or could begin at too
  many places to try, or the row has another prompt, the row is shown again. Failing that, a wrong
  echo is retyped, and no drop is counted. In a banner, it stops the paste if keys may be missing
  from the row.
- Without `can_redraw`, such a row can't show that its erasure is complete. Ctrl-U is believed once
  it's seen to erase anything. Any other erasure is done five times, `echo_timeout_ms` apart, before
  the line is retyped. It may leave keys on the row only if they could be a message's first bytes,
  and the router was seen to erase others.
- In a banner, whatever follows the relay's keys on the row is input, and never a prompt. So is any
  beginning of the banner's last line. A wrong echo after a log message there is shown again or
  retyped, and no drop is counted unless a redraw confirms it.
- If an error or other output ends the row in the middle of a banner's line, or a log message may have
  taken that line's keys for its own, the line isn't retyped, since a blank row no longer shows an
  erasure. The paste stops, and can go on once she has ended the banner by hand.
- A damaged echo that fits an error or log format may be taken for one, and stop the paste.
- A log message whose line doesn't end stops the paste if it hides a prompt or a pager. Any
  message may stop it if it falls in a banner's announcement or between a banner's lines.
- If log messages leave no silence of `echo_timeout_ms` while a line's last keys are unechoed, it's
  retyped after three quarters of `prompt_timeout_ms`, and no drop is counted. If they leave none of
  `settle_ms`, the paste stops.
- A paste that starts or resumes soon after a key by hand, or after an Enter that wasn't answered
  with a prompt, waits until `echo_timeout_ms` after that key. After a `/key`, it also erases
  first.
- `/type` is refused while the router may be holding part of a line. That includes a console that
  has just connected and shows no prompt, until `/erase`.
- A paste has up to 100,000 lines and 8 MiB. Each line has up to 1,024 printable ASCII characters
  and no tabs, and can't be `/end` or `/abort`. If one line breaks that, none is typed.
- A console has one paste and one engineer at a time. A newer connection of the same console or
  engineer takes over from the older one. Losing the console stops the paste.
- An engineer who falls 4 MiB behind on her news is disconnected. Log messages and output that come
  while nobody is attached aren't kept.
- The account is kept until the next paste, and any engineer who attaches can read it. The learned
  pace is kept until the relay restarts.
- A console that is refused is disconnected without a word.
