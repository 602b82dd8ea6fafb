# Notes

## Open questions about the spec
None.

## Rules that must always hold
1. Enter is never sent for a pasted line or an answer until that try's own echo matches exactly.
2. Nothing further is sent after a recognized error without the engineer's say.
3. A log message that fits a declared log format is never reported as a dropped or garbled key, and
   never slows the pace.
4. The router gets the engineer's lines in order, and none is skipped or entered twice unless she
   asks for that.
5. The account tells her what happened to each line, and where the paste stopped.
6. Only the engineer who is attached can type at a console, and the relay's own messages never
   reach the router.
7. A line that she gives up after its six tries leaves no mark on the pace.
8. A pasted answer goes only to a question that has its words and that its own line asked, at most
   once each time that line is entered. It never becomes a command, and no command becomes an answer.
9. Her news and the account give each line and answer as she wrote it, with no Ctrl-V.
10. A paste with none of the profile's `quoted` characters is sent the same keys as if the profile
    had none.
11. A confirm that her command or paste caused gets only keys that she gave.
12. If the router shows that it may have run part of a line, the paste stops, and the account says
    so.

## Other rules
These are the rules that neither SPEC.md nor README.md gives.

### Pastes and connections
- A paste has up to 100,000 lines and 8 MiB, with its answers. Each line has up to 1,024 printable
  ASCII characters and no tabs, and can't be `/end` or `/abort`. If one line breaks that, none is
  typed.
- A console has one paste and one engineer at a time. A newer connection of the same console or
  engineer takes over from the older one. Losing the console stops the paste, and losing the
  engineer's connection doesn't.
- A console that is refused is disconnected without a word.
- An engineer who falls 4 MiB behind on her news is disconnected. Log messages and output that come
  while nobody is attached aren't kept.
- The account is kept until the next paste, and any engineer who attaches can read it. The learned
  pace is kept until the relay restarts, which loses the account too. Pastes hold passwords, so
  nothing is written to disk.

### Errors
- The engineer's say is a `/resume`, `/fix`, `/abort`, `/type`, `/key`, `/erase` or new paste that
  reaches the relay after the error, and isn't refused. Until then, not even an erase key or a
  pager's space is sent.
- An error's format counts anywhere inside a log message, or after a prompt, an echo or text that
  fits a question's format. In other output it has to begin the line. A line that fits both a log
  format and an error format is picked out of the echo, and stops the paste too.
- An error counts even if log messages cut it up. Since a message's line may not have been ended, any
  end of a message is tried as a piece of the error, which is then quoted with the message in it.
- An error that comes after its line's prompt stops the paste "before" the next line, and the
  earlier line stays `ok`. One that comes after the last line is added to the account.
- A damaged echo that fits an error or log format may be taken for one, and stop the paste.

### Checking and retyping a line
- A line gets six tries, and is always erased whole. If it can't be erased, or the prompt changes
  between tries, the paste stops.
- Where a line ends in a run of one character, as a row of dashes does, each repeat waits for the
  echo before it and for `settle_ms`.
- An echo with a character that wasn't typed is judged after five times `echo_timeout_ms`, since it
  may be the start of a log message. That is cut to half of `prompt_timeout_ms`, but never to less
  than one `echo_timeout_ms`. What has come of a message that stalls for longer counts as garbling.
- If keys were erased with no reply, a later echo may be theirs. If they could account for it, as
  with a line of one character, Enter waits for `echo_timeout_ms` after that echo, and also for as
  long again after the last key as any echo took to come. That is cut to half of
  `prompt_timeout_ms`.
- Once a sixth try has stopped the paste, as damaged or as unchecked, leaving that line or answer
  puts the pace back to before its very first try. Resuming at that line keeps the slower pace, which
  stays if the line is then entered. A line that is left sooner keeps its mark.

### Log messages
- If a log message's first bytes could be keys, as when "vlan 1" is followed directly by
  "000123: %SYS…", the line is shown again or retyped, and no drop is counted unless a redraw
  shows one. Those bytes may be missing from the `log` line. With the shipped profile, that includes
  the "*" or "." before a date, beside the same key.
- If a log message's last letters could be the echo of a key, then with `can_redraw` the row is
  shown again before Enter. Without it, the router is taken to end its messages' lines, and an exact
  echo is believed.
- If a log message may have swallowed some of the echo or cut into a redraw, or could begin at too
  many places to try, or the row has another prompt, the row is shown again. Failing that, a wrong
  echo is retyped, and no drop is counted.
- Without `can_redraw`, such a row can't show that it's empty. So Ctrl-U is believed once it's seen
  to erase anything, and any other erasure is done five times, `echo_timeout_ms` apart. Keys may stay
  on the row only if they could be a message's first bytes, and the router was seen to erase others.
- A log message whose line doesn't end stops the paste if it hides a prompt, a pager or a
  question, or follows a confirm.
- A stamp that follows directly on part of a prompt or a question may take that part's last digits.
  The paste then stops if the row is shown again.
- If log messages leave no silence of `echo_timeout_ms` while a line's last keys are unechoed, it's
  retyped after three quarters of `prompt_timeout_ms`, and no drop is counted. At a question that has
  no answer, the paste stops for `/answer` after `prompt_timeout_ms`. If they leave no silence of
  `settle_ms`, the paste stops.

### Banners
- In a banner, whatever follows the relay's keys on the row is input, and never a prompt. So is any
  beginning of the banner's last line. A wrong echo after a log message there is shown again or
  retyped, and no drop is counted unless a redraw confirms it.
- A banner's line isn't retyped if an error or other output ends its row, or if a log message may
  have swallowed its keys or taken them for its own, since a blank row no longer shows an erasure.
  The paste stops, and can go on once she has ended the banner by hand.
- Any log message may stop the paste if it falls in a banner's announcement or between its lines,
  even with `can_redraw`, since Ctrl-R might answer a question there.

### Keys that the router may be holding
- Keys of a paste or of `/key` count as held until the router shows that they're gone: by a new,
  empty prompt, by echoing their erasure or by its bell. A console that has just connected and shows
  no prompt counts as holding some, until `/erase`. An erasure with no reply is believed only at such
  a console, or if the prompt stays empty for `echo_timeout_ms` after the keys. After `/abort` or
  `/erase` at a prompt, keys that could be a log message's first bytes count until a new prompt.
- A `/key` isn't held at a confirm, a pager, or a row that may ask for a password.
- A paste that starts or resumes soon after a key by hand, a key of an unfinished line or answer, or
  an Enter that brought no prompt, waits until `echo_timeout_ms` after that key. After a `/key`, it
  also erases first.

### After an Enter
- The wait after an Enter also begins at any confirm, and when output ends a question's row. No line
  is begun during it, and no redial, command or new paste ends it. The prompt that ends it has to
  stay for `settle_ms`, unless the console drops. The one that the line was typed at doesn't count,
  even if a log message has it shown again. If the Enter was sent during an earlier wait, the new one
  lasts at least `echo_timeout_ms`.
- Enter is never repeated. If it's lost, or a question fits no declared format, the paste stops after
  `prompt_timeout_ms`. A line that's still on the row by then is taken for a lost Enter, which ends
  the wait. If she types or erases by hand while it's there, she has to name a line to resume at.
- `/abort` erases nothing during the wait, and its erasure is cut short if a confirm comes.
- A line that awaits its verdict when its paste stops or is aborted still becomes `ok` or `failed` at
  the router's reply, unless the console was lost or she has since typed, pasted or named a line.

### Pagers
- A pager gets no space if she has sent it a key, or sent one ahead of its command's output.
  `/resume` sends another only once `prompt_timeout_ms` has passed since that key or space.
- A pager that comes again after just one or two log messages is the same one. After three or more,
  as in `show logging`, it's a new one, and gets its space `echo_timeout_ms` after the last.

### Part of a line
- The paste stops with `the router may have run "KEYS"` if a new prompt comes without the keys that
  this try had echoed, and the relay hadn't begun to erase them. So it does if a question, a pager or
  a bare line end comes in that prompt's place, if a bare line end cuts a banner's line, even before
  its first key, or if an answer's question is asked again.
- That's judged after a silence of `echo_timeout_ms`, or five times that for a bare line end after a
  prompt. No redraw is sent meanwhile, unless a log message may have hidden the keys. It doesn't
  slow the pace.
- It's told even if the paste has just stopped, or is being aborted. If part of a line brings an
  error, she's told both, and the error stays the reason that `/status` gives.

### Questions and answers
- A row that begins with a prompt, fits a pager or holds a log message isn't a question.
- If a log message comes between some text and the end of a question, an answer's WORDS aren't taken
  from that text if a blank line follows it, or if what follows the message begins with a capital or
  `%`. The paste may then stop for `/answer`. Otherwise the two are joined, as one question that the
  message cut in two.
- A line that begins `/when ` is an answer even in a banner, so `/fix` refuses such a text. WORDS
  keeps its spaces. A paste never stops or resumes "before" an answer.
- An answer is used once its last key is sent. One that is paused sooner is erased and typed again
  at `/resume`, and so is that of an `/answer`.
- A retyped answer is told under its own number, or the asking line's if it came by `/answer`. Its
  retypes aren't in the account.
- A question has gone away if the row is a prompt, a pager or another question, or a banner has
  begun. Keys that reached the prompt are erased before the next line. If other output ends an
  answer's row, not even a redraw is sent until the question is shown again.
- If a question was answered with one key, and only log messages come before it's shown again, that
  key may have been lost. It takes no second pasted answer, and the paste stops for `/answer`.
- `/answer` is also taken when a pasted answer was too long for a confirm. That answer stays unused.

### Quoted characters
- A quoted character has its Ctrl-V on every try, and follows it at the pace, whatever the echo shows
  by then, since a redraw or an erase key would be taken as text. It's held back only if the paste
  stops, or if other output ends an answer's row. A pager's space gets no Ctrl-V.
- If a paste stops between the two, the router is taken to hold that character, even if the row looks
  empty, so `/type` is refused.
- If a Ctrl-V is lost and the router gives help, the help is passed on as output, and the line is
  retyped as damaged.
- A try with a Ctrl-V gets one more erase key, since the first may be taken as text. If it began with
  a Ctrl-V, the next try waits for `echo_timeout_ms` after the erasure.
- With `can_redraw`, the row is shown again if a log message may have swallowed a key that a Ctrl-V
  added to the line. That is before Enter, if the message came where the echo of a quoted character
  other than `?` was due, and after the erasure of any try with a Ctrl-V, if one has come since the
  last redraw.
